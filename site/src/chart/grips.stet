// What can be dragged on the chart: each stay's subject and knob, and the end of the dive.
import icons { Icon }
import ../art { Outline, Portrait }
import ../planner
import ../rules/outlook { Visit }
import ../words
import ./captions { Placing }
import ./dragging { Grip }
import ./labels { Caption }
import ./scale { Scale }

pub view Stay(visit: Visit, room: Scale, placing: Placing) {
  stop = visit.stop
  excess = max(0, stop.minutes - visit.available)

  <div
    class="stay subject-{stop.subject.name}"
    class.waits={placing.waits}
    style.top="{scale.down(stop.depth * 100)}%"
    style.left="{room.across(visit.arrives)}%"
    style.width="{room.across(visit.leaves - visit.arrives)}%"
  >
    if excess > 0 {
      <div class="excess" style.width="{100.0 * F64(excess) / F64(stop.minutes)}%"></div>
    }
    <Grip
      handle={:subject(stop.id)}
      class="subject"
      aria-label="{stop.title()} at {stop.depth} m, reached at {words.clock(visit.arrives)}"
    >
      <span class="picture">
        <Portrait subject={stop.subject}/>
        <Outline subject={stop.subject}/>
      </span>
      <Caption visit={visit} placing={placing}/>
    </Grip>
    <Grip
      handle={:departure(stop.id)}
      class="knob"
      aria-label="Leave {stop.title()} after {stop.minutes} min, with {visit.available} available"
    >
      <Icon name={icons.chevrons_left_right}/>
    </Grip>
  </div>
}

pub view Surfacing(room: Scale) {
  time = planner.forecast.dive.duration()

  <div class="surfacing" style.left="{room.across(time)}%">
    <Grip handle={:surfacing} class="knob" aria-label="Surface at {words.clock(time)}">
      <Icon name={icons.chevrons_left_right}/>
    </Grip>
  </div>
}
