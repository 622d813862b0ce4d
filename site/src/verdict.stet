// What the plan comes to, in a sentence.
import icons { Icon }
import ./planner
import ./rules/outlook { Mark, Outlook }
import ./words

pub view Verdict() {
  forecast = planner.forecast
  hurried = forecast.fast_ascents.size

  <div class="verdict" class.alarming={forecast.shortfall is not none or hurried > 0} role="status">
    if forecast.shortfall is some(short) {
      <Icon name={icons.triangle_alert}/>
      if forecast.turn() is some(turn) {
        <h2>"Turn back by {words.clock(turn.time)}"</h2>
        <p>
          "Go straight up from {forecast.visits[turn.stop].stop.title()}. "
          {why_short(forecast, short)}
        </p>
      } else {
        <h2>"There's too little gas for this dive"</h2>
        <p>{why_short(forecast, short)}</p>
      }
    } else if forecast.visits.is_empty() {
      <Icon name={icons.camera}/>
      <h2>"There's no dive yet"</h2>
      <p>"Add a subject below, and it will appear here."</p>
    } else if hurried > 0 {
      <Icon name={icons.triangle_alert}/>
      <h2>"{hurried.with_noun("ascent is", "ascents are")} too fast"</h2>
      <p>"The reserve holds. {how_close(forecast)}"</p>
    } else {
      <Icon name={icons.gauge}/>
      <h2>"The reserve holds all the way"</h2>
      <p>{how_close(forecast)}</p>
    }
  </div>
}

fn why_short(forecast: Outlook, short: Mark) -> Text {
  reading = short.reading
  "As planned, at {words.clock(reading.time)} you're below the {reading.reserve_bar} bar "
    + "that two divers need, at {words.depth(reading.depth)} {words.place(forecast, short.leg)}."
}

fn how_close(forecast: Outlook) -> Text {
  tightest = forecast.tightest.reading
  end = forecast.mark_at(forecast.dive.duration()).reading
  "It's closest at {words.clock(tightest.time)}, "
    + "with {tightest.gas_bar - tightest.reserve_bar} bar to spare. "
    + "You surface at {words.clock(end.time)} with {words.gauge(end.gas_bar)}."
}
