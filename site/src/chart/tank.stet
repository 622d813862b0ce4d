// The lower half of the chart: the gas that's left, against the reserve.
import ../planner
import ../rules/gear { Diver }
import ./curves
import ./scale { Scale }

pub view Tank(room: Scale) {
  live gas = curves.tank(planner.forecast.dive)
  live reserve = curves.reserve_steps(planner.forecast.dive)

  <div class="tank">
    <ul class="legend">
      <li class="gas">"Your gas"</li>
      <li class="reserve">"Reserve for two"</li>
      <li class="reserve way-up">"Shared ascent"</li>
      <li class="hatched">"Minutes too many"</li>
    </ul>
    <div class="plot">
      for bar in room.bar_ticks() {
        <div class="grid-line" style.bottom="{room.up(bar)}%" aria-hidden="true">
          <span>"{bar} bar"</span>
        </div>
      }
      <svg
        viewBox="0 -{room.bar} {room.seconds} {room.bar}"
        preserveAspectRatio="none"
        role="img"
        aria-label="Tank pressure and reserve over time"
      >
        // Pressure goes up the page, where an SVG's y goes down.
        <g transform="scale(1 -1)">
          <clipPath id="above-gas"><polygon points={curves.area(@gas, room.bar)}/></clipPath>
          <polygon class="gas-area" points={curves.area(@gas, 0)}/>
          <polygon class="reserve-area" points={curves.area(@reserve, 0)}/>
          <polygon
            class="short-area"
            points={curves.area(@reserve, 0)}
            clip-path="url(#above-gas)"
          />
          <polyline class="reserve-line" points={curves.line(@reserve)}/>
          <polyline class="gas-line" points={curves.line(@gas)}/>
        </g>
      </svg>
      if planner.forecast.shortfall is some(short) {
        for diver in Diver.all {
          if not short.is_short(diver) { continue }
          <div
            class="crossing {diver.name}"
            style.left="{room.across(short.reading.time)}%"
            style.bottom="{room.up(short.seen_by(diver).reserve_bar)}%"
          ></div>
        }
      }
    </div>
  </div>
}
