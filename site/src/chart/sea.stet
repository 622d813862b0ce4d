// The upper half of the chart: the depth profile, and the subjects along it.
import browser
import ../cursor
import ../planner
import ../rules/gas
import ./captions { Layout, Plot }
import ./curves
import ./grips { Stay, Surfacing }
import ./labels { SpeedTag }
import ./little_diver { LittleDiver }
import ./ruler { Ruler }
import ./scale { Scale }

pub view Sea(room: Scale) {
  live profile = curves.profile(planner.forecast.dive)
  live layout = if ruler.plot_size is some((width, height)) {
    captions.layout(planner.forecast, Plot { width, height, room })
  } else {
    Layout()
  }

  <div class="sea">
    <p id="how-to-drag" class="hint">
      "Drag a subject to move it, or its knob to linger."
      <span class="sr-only">" The arrow keys move them too."</span>
    </p>
    <div class="plot" id="sea" on.mount={Ruler.watch(element)}>
      for meters in scale.meter_ticks() {
        <div class="grid-line" style.top="{scale.down(meters * 100)}%" aria-hidden="true">
          <span>"{meters} m"</span>
          <span class="pressure">"air × {1 + meters / 10}"</span>
        </div>
      }
      <svg
        viewBox="0 0 {room.seconds} {gas.max_meters}"
        preserveAspectRatio="none"
        role="img"
        aria-label="Depth over time"
      >
        if planner.is_dragging {
          <polyline class="former" points={curves.line(curves.profile(planner.settled.dive))}/>
        }
        <polygon class="swum" points={curves.line(@profile)}/>
        <polyline class="profile" points={curves.line(@profile)}/>
        <polyline
          class="way-up"
          points={curves.line(curves.way_up(planner.current.gear, cursor.mark.yours))}
        />
        for ascent in planner.forecast.fast_ascents key ascent.swim {
          <line
            class="too-fast"
            x1={ascent.starts}
            y1={ascent.leg.from}
            x2={ascent.starts + ascent.leg.seconds}
            y2={ascent.leg.to}
          />
        }
      </svg>
      <LittleDiver room={room}/>
      <Surfacing room={room}/>
      for visit in planner.forecast.visits key visit.stop.id {
        <Stay visit={visit} room={room} placing={@layout.placing(:caption(visit.stop.id))}/>
      }
      for ascent in planner.forecast.fast_ascents key ascent.swim {
        <SpeedTag ascent={ascent} room={room} placing={@layout.placing(:tag(ascent.swim))}/>
      }
    </div>
  </div>
}
