// The diver on the profile, at the moment that the gauges show.
import ../cursor
import ./scale { Scale }

pub view LittleDiver(room: Scale) {
  live reading = cursor.mark.yours

  <div
    class="diver"
    style.left="{room.across(@reading.time)}%"
    style.top="{scale.down(@reading.depth)}%"
  >
    <img src="/art/diver.svg" alt=""/>
    if @reading.depth > 400 { <i></i> <i></i> <i></i> }
  </div>
}
