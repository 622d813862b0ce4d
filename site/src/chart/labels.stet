// Draws the captions and the speed tags, in the places that captions.stet has found for them.
import ../rules/outlook { FastAscent, Visit }
import ../words
import ./captions { Placing }
import ./scale { Scale }
import ./sizes

pub view Caption(visit: Visit, placing: Placing) {
  <Shifted by={placing} class="caption" class.moved={placing.right != 0.0 or placing.down != 0.0}>
    <b>"{visit.stop.minutes} min at {visit.stop.depth} m"</b>
    <span class.over={visit.is_too_long()}>"{visit.available} min available"</span>
  </Shifted>
}

pub view SpeedTag(ascent: FastAscent, room: Scale, placing: Placing) {
  ends = ascent.starts + ascent.leg.seconds

  <Shifted
    by={placing}
    class="speed-tag"
    class.early={room.is_early(ends)}
    style.left="{room.across(ends)}%"
    style.top="{scale.down(ascent.leg.to * 100)}%"
  >
    "↑ {words.ascent_rate(ascent.leg)}"
  </Shifted>
}

view Shifted(by: Placing, children: view(), ...span) {
  <span style.translate="{by.right / sizes.rem}rem {by.down / sizes.rem}rem" ...>children()</span>
}
