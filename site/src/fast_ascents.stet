// A line for each ascent that's faster than the limit, with a button that mends it.
import icons { Icon }
import ./planner
import ./words

pub view FastAscents() {
  limit = planner.current.gear.ascent_limit

  if planner.forecast.fast_ascents.is_empty() { return }

  <ul class="fast-ascents" aria-label="Ascents that are too fast">
    for ascent in planner.forecast.fast_ascents key ascent.swim {
      leg = ascent.leg
      <li>
        <Icon name={icons.chevrons_up}/>
        <span>
          "At {words.clock(ascent.starts)} you rise from {leg.from} m to {leg.to} m "
          "at {words.ascent_rate(leg)}, and your limit is {limit}."
        </span>
        <button
          class="small"
          aria-label="Slow down the ascent at {words.clock(ascent.starts)}"
          on.click={planner.change(:slow_down(ascent.swim))}
        >
          "Slow down"
        </button>
      </li>
    }
  </ul>
}
