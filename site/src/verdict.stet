// What the plan comes to, in a sentence.
import icons { Icon }
import ./planner
import ./rules/outlook { Mark, Outlook }
import ./rules/pair
import ./words

pub view Verdict() {
  forecast = planner.forecast
  hurried = forecast.fast_ascents.size

  <div class="verdict" class.alarming={forecast.shortfall is not none or hurried > 0} role="status">
    if forecast.shortfall is some(short) {
      <Icon name={icons.triangle_alert}/>
      if forecast.turn() is some(turn) {
        <h2>"Turn back by {words.clock(turn.time)}"</h2>
        <p>
          "Go straight up from {forecast.visits[turn.stop].stop.title()}. "
          {why_short(forecast, short)}
        </p>
      } else {
        <h2>"There's too little gas for this dive"</h2>
        <p>{why_short(forecast, short)}</p>
      }
    } else if forecast.visits.is_empty() {
      <Icon name={icons.camera}/>
      <h2>"There's no dive yet"</h2>
      <p>"Add a subject below, and it will appear here."</p>
    } else if hurried > 0 {
      <Icon name={icons.triangle_alert}/>
      <h2>"{hurried.with_noun("ascent is", "ascents are")} too fast"</h2>
      <p>"The reserve holds. {how_close(forecast)}"</p>
    } else {
      <Icon name={icons.gauge}/>
      <h2>"The reserve holds all the way"</h2>
      <p>{how_close(forecast)}</p>
    }
  </div>
}

fn why_short(forecast: Outlook, short: Mark) -> Text {
  "As planned, at {words.clock(short.time())} {what_is_short(short)}, "
    + "at {words.depth(short.depth())} {words.place(forecast, short.leg)}."
}

fn what_is_short(short: Mark) -> Text {
  if short.who_is_short() is :only(diver) {
    needed = short.reading_of(diver).reserve_bar
    return "{words.whose_tank(diver)} is below the {needed} bar that two divers need"
  }

  (yours, buddys) = (short.yours.reserve_bar, short.buddys.reserve_bar)
  if yours == buddys {
    return "both tanks are below the {yours} bar that two divers need"
  }

  "both tanks are below their reserves, your {yours} bar and your buddy's {buddys} bar"
}

fn how_close(forecast: Outlook) -> Text {
  tightest = forecast.tightest
  (yours, buddys) = (tightest.yours.spare_bar(), tightest.buddys.spare_bar())
  tank = if pair.who_has_less(yours, buddys) is some(diver) {
    words.whose_tank(diver)
  } else {
    "each tank"
  }

  end = forecast.mark_at(forecast.dive.duration())
  "It's closest at {words.clock(tightest.time())}, "
    + "with {min(yours, buddys)} bar to spare in {tank}. "
    + "You surface at {words.clock(end.time())} with {words.pressure(end.yours.gas_bar)}, "
    + "and your buddy with {words.pressure(end.buddys.gas_bar)}."
}
