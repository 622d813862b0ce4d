// Why a deep subject costs so much, in the diver's own numbers.
import ./planner
import ./rules/dive { Dive }
import ./rules/gas
import ./rules/outlook { Visit }
import ./rules/reserve
import ./words

// The depth that a deep stay is compared with.
const shallows = 5

pub view DepthLesson() {
  forecast = planner.forecast
  deepest = forecast.visits.max_by(visit => visit.stop.depth) else return

  <section class="panel lesson" aria-labelledby="lesson-title">
    <h2 id="lesson-title">"Why depth costs so much"</h2>
    <p>{on_breathing(forecast.dive, deepest)}</p>
    <ul class="rates" aria-label="Gas for one minute">
      <Rate label="Surface" depth={0} deepest={deepest.stop.depth}/>
      for visit in forecast.visits key visit.stop.id {
        stop = visit.stop
        <Rate
          class="subject-{stop.subject.name}"
          label="{stop.title()}, {stop.depth} m"
          depth={stop.depth}
          deepest={deepest.stop.depth}
        />
      }
    </ul>
    if deepest.stop.depth > shallows { <p>{against_the_shallows(forecast.dive, deepest)}</p> }
  </section>
}

// Each block of the bar is what a minute takes at the surface.
view Rate(label: Str, depth: gas.Meters, deepest: gas.Meters, ...li) {
  <li ...>
    <span class="label">{label}</span>
    <span class="track">
      <span
        class="blocks"
        style.width="{100.0 * F64(10 + depth) / F64(10 + deepest)}%"
        style.background-size="{1000.0 / F64(10 + depth)}%"
      ></span>
    </span>
    <span class="figure">
      "{words.liters(outlook.gas_per_minute(planner.forecast.dive, depth))}/min"
    </span>
  </li>
}

fn on_breathing(dive: Dive, visit: Visit) -> Text {
  times = words.tenths(10 + visit.stop.depth)
  "Every 10 m of water presses as hard as the whole atmosphere. At {visit.stop.depth} m, each "
    + "breath holds {times} times the air, so your {words.tenths(dive.gear.breathing.units)} L "
    + "a minute becomes {words.liters(visit.gas_per_minute)}."
}

fn against_the_shallows(dive: Dive, visit: Visit) -> Text {
  stop = visit.stop
  minutes = max(1, stop.minutes)
  lasts = visit.gas_per_minute * minutes / outlook.gas_per_minute(dive, shallows)
  "The air for {minutes} min with {stop.title()} would last {lasts} min at {shallows} m. "
    + "The way up is longer too, so your tank's reserve there is {reserve.bar(dive.gear, stop.depth * 100)} "
    + "bar, against {reserve.bar(dive.gear, shallows * 100)} bar at {shallows} m."
}
