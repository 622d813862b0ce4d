// The upper half of the chart: the depth profile, and the subjects along it.
import browser
import icons { Icon }
import ../art { Outline, Portrait }
import ../cursor
import ../planner
import ../rules/gas
import ../rules/outlook { FastAscent, Visit }
import ../words
import ./captions { Layout, Placing, Plot }
import ./curves
import ./dragging { Grip }
import ./ruler { Ruler }
import ./scale { Scale }

pub view Sea(room: Scale) {
  live profile = curves.profile(planner.forecast.dive)
  live layout = if ruler.plot_size is some((width, height)) {
    captions.layout(planner.forecast, Plot { width, height, room })
  } else {
    Layout {}
  }

  <div class="sea">
    <p id="how-to-drag" class="hint">
      "Drag a subject to move it, or its knob to linger."
      <span class="sr-only">" The arrow keys move them too."</span>
    </p>
    <div class="plot" id="sea" on.mount={Ruler.watch(element)}>
      for meters in scale.meter_ticks() {
        <div class="grid-line" style.top="{scale.down(meters * 100)}%" aria-hidden="true">
          <span>"{meters} m"</span>
          <span class="pressure">"air × {1 + meters / 10}"</span>
        </div>
      }
      <svg
        viewBox="0 0 {room.seconds} {gas.max_meters}"
        preserveAspectRatio="none"
        role="img"
        aria-label="Depth over time"
      >
        if planner.is_dragging {
          <polyline class="former" points={curves.line(curves.profile(planner.settled.dive))}/>
        }
        <polygon class="swum" points={curves.line(@profile)}/>
        <polyline class="profile" points={curves.line(@profile)}/>
        <polyline
          class="way-up"
          points={curves.line(curves.way_up(planner.current.gear, cursor.mark.yours))}
        />
        for ascent in planner.forecast.fast_ascents key ascent.swim {
          <line
            class="too-fast"
            x1={ascent.starts}
            y1={ascent.leg.from}
            x2={ascent.starts + ascent.leg.seconds}
            y2={ascent.leg.to}
          />
        }
      </svg>
      <Diver room={room}/>
      <Surfacing room={room}/>
      for index, visit in planner.forecast.visits key visit.stop.id {
        <Stay visit={visit} room={room} placing={@layout.captions.get(index) else Placing {}}/>
      }
      for index, ascent in planner.forecast.fast_ascents key ascent.swim {
        <SpeedTag ascent={ascent} room={room} placing={@layout.tags.get(index) else Placing {}}/>
      }
    </div>
  </div>
}

view Stay(visit: Visit, room: Scale, placing: Placing) {
  stop = visit.stop
  excess = max(0, stop.minutes - visit.available)

  <div
    class="stay subject-{stop.subject.name}"
    class.waits={placing.waits}
    style.top="{scale.down(stop.depth * 100)}%"
    style.left="{room.across(visit.arrives)}%"
    style.width="{room.across(visit.leaves - visit.arrives)}%"
  >
    if excess > 0 {
      <div class="excess" style.width="{100.0 * F64(excess) / F64(stop.minutes)}%"></div>
    }
    <Grip
      handle={:subject(stop.id)}
      class="subject"
      aria-label="{stop.title()} at {stop.depth} m, reached at {words.clock(visit.arrives)}"
    >
      <span class="picture">
        <Portrait subject={stop.subject}/>
        <Outline subject={stop.subject}/>
      </span>
      <span
        class="caption"
        class.moved={placing.right != 0.0 or placing.down != 0.0}
        style.translate="{placing.right / captions.per_rem}rem {placing.down / captions.per_rem}rem"
      >
        <b>"{stop.minutes} min at {stop.depth} m"</b>
        <span class.over={visit.is_too_long()}>"{visit.available} min available"</span>
      </span>
    </Grip>
    <Grip
      handle={:departure(stop.id)}
      class="knob"
      aria-label="Leave {stop.title()} after {stop.minutes} min, with {visit.available} available"
    >
      <Icon name={icons.chevrons_left_right}/>
    </Grip>
  </div>
}

view Diver(room: Scale) {
  live reading = cursor.mark.yours

  <div
    class="diver"
    style.left="{room.across(@reading.time)}%"
    style.top="{scale.down(@reading.depth)}%"
  >
    <img src="/art/diver.svg" alt=""/>
    if @reading.depth > 400 { <i></i> <i></i> <i></i> }
  </div>
}

view Surfacing(room: Scale) {
  time = planner.forecast.dive.duration()

  <div class="surfacing" style.left="{room.across(time)}%">
    <Grip handle={:surfacing} class="knob" aria-label="Surface at {words.clock(time)}">
      <Icon name={icons.chevrons_left_right}/>
    </Grip>
  </div>
}

view SpeedTag(ascent: FastAscent, room: Scale, placing: Placing) {
  leg = ascent.leg
  place = room.across(ascent.starts + leg.seconds)

  <span
    class="speed-tag"
    class.early={room.is_early(ascent.starts + leg.seconds)}
    style.left="{place}%"
    style.top="{scale.down(leg.to * 100)}%"
    style.translate="{placing.right / captions.per_rem}rem {placing.down / captions.per_rem}rem"
  >
    "↑ {words.ascent_rate(leg)}"
  </span>
}
