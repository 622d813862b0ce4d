// The lower half of the chart: the gas that's left in each tank, against its reserve.
import ../planner
import ../rules/gear { Diver }
import ./curves
import ./scale { Scale }

pub view Tank(room: Scale) {
  live gas = curves.tank(planner.forecast.dive)
  live reserve = curves.reserve_steps(planner.forecast.dive)
  live buddy_gas = curves.tank(planner.forecast.dive.seen_by(:buddy))
  live buddy_reserve = curves.reserve_steps(planner.forecast.dive.seen_by(:buddy))

  <div class="tank">
    <ul class="legend">
      <li class="gas">"Your gas"</li>
      <li class="reserve">"Your reserve"</li>
      <li class="buddy gas">"Buddy's gas"</li>
      <li class="buddy reserve">"Buddy's reserve"</li>
      <li class="reserve way-up">"Shared ascent"</li>
      <li class="hatched">"Minutes too many"</li>
    </ul>
    <div class="plot">
      for bar in room.bar_ticks() {
        <div class="grid-line" style.bottom="{room.up(bar)}%" aria-hidden="true">
          <span>"{bar} bar"</span>
        </div>
      }
      <svg
        viewBox="0 -{room.bar} {room.seconds} {room.bar}"
        preserveAspectRatio="none"
        role="img"
        aria-label="Both tanks' pressure and reserve over time"
      >
        // Pressure goes up the page, where an SVG's y goes down.
        <g transform="scale(1 -1)">
          <clipPath id="above-gas"><polygon points={curves.area(@gas, room.bar)}/></clipPath>
          <clipPath id="above-buddy-gas">
            <polygon points={curves.area(@buddy_gas, room.bar)}/>
          </clipPath>
          <polygon class="gas-area" points={curves.area(@gas, 0)}/>
          <polygon class="reserve-area" points={curves.area(@reserve, 0)}/>
          <polygon
            class="short-area"
            points={curves.area(@reserve, 0)}
            clip-path="url(#above-gas)"
          />
          <polygon
            class="buddy-short-area"
            points={curves.area(@buddy_reserve, 0)}
            clip-path="url(#above-buddy-gas)"
          />
          // Her buddy's lines are dashed and drawn over hers, so both show where they coincide.
          <polyline class="reserve-line" points={curves.line(@reserve)}/>
          <polyline class="gas-line" points={curves.line(@gas)}/>
          <DashedLine class="buddy-reserve-line" points={curves.line(@buddy_reserve)}/>
          <DashedLine class="buddy-gas-line" points={curves.line(@buddy_gas)}/>
        </g>
      </svg>
      if planner.forecast.shortfall is some(short) {
        for diver in Diver.all {
          if not short.is_short(diver) { continue }
          <div
            class="crossing {diver.name}"
            style.left="{room.across(short.time())}%"
            style.bottom="{room.up(short.reading_of(diver).reserve_bar)}%"
          ></div>
        }
      }
    </div>
  </div>
}

// Each dash has a dark edge, so it stands out from a line under it by more than its color.
view DashedLine(points: Str, ...polyline) {
  <polyline class="dash-edge" points={points}/>
  <polyline points={points} .../>
}
