// A picture of a gauge, whose lower band is the reserve. It's in bar, whichever gauge is chosen.
import ./chart/scale { Scale }
import ./rules/dive { Reading }
import ./words

// The face runs clockwise through this many degrees, with its gap at the bottom.
const sweep = 270.0

pub view GaugeFace(reading: Reading, room: Scale) {
  <svg viewBox="-100 -100 200 200" aria-hidden="true">
    <Band class="track" percent={100.0}/>
    <Band class="gas" percent={room.up(reading.gas_bar)}/>
    <Band class="reserve" percent={room.up(reading.reserve_bar)}/>
    for bar in room.bar_ticks() {
      angle = angle_of(room.up(bar))
      <line class="tick" y1="-78" y2="-71" transform="rotate({angle})"/>
      <text class="number" transform="rotate({angle}) translate(0 -52) rotate({-angle})">
        "{bar}"
      </text>
    }
    <path
      class="needle"
      d="M-4 12L0-84L4 12Z"
      transform="rotate({angle_of(room.up(reading.gas_bar))})"
    />
    <circle class="hub" r="8"/>
    <text class="pressure" class.short={reading.gas_bar < reading.reserve_bar} y="82">
      {words.pressure(reading.gas_bar)}
    </text>
  </svg>
}

// An arc from the face's 0. A circle's outline starts on the right, so it's turned to start there.
view Band(percent: F64, ...circle) {
  <circle
    r="88"
    pathLength="360"
    stroke-dasharray="{percent * sweep / 100.0} 360"
    transform="rotate({angle_of(0.0) - 90.0})"
    ...
  />
}

// Degrees clockwise from straight up.
fn angle_of(percent: F64) -> F64 { (percent - 50.0) * sweep / 100.0 }
