// The tank, lying on its side and divided up by what its gas is spent on.
import ./planner
import ./rules/budget { Share }
import ./rules/gas { Amount }
import ./rules/gear { Gear }
import ./words

pub view AirBudget() {
  if planner.current.stops.is_empty() { return }

  gear = planner.current.gear
  shares = budget.shares(planner.forecast)
  whole = shares.sum(share => share.gas)

  <section class="panel lesson" aria-labelledby="budget-title">
    <h2 id="budget-title">"Where the air goes"</h2>
    <p>{summary(gear, whole)}</p>
    <div class="cylinder" aria-hidden="true">
      <div class="contents">
        for index, share in shares key index {
          <span
            class="subject-{kind_of(share)}"
            style.width="{100.0 * F64(share.gas) / F64(whole)}%"
          ></span>
        }
      </div>
    </div>
    <dl class="shares">
      for index, share in shares key index {
        <div class="subject-{kind_of(share)}">
          <dt>{label(share)}</dt>
          <dd>{amount(gear, share)}</dd>
        </div>
      }
    </dl>
  </section>
}

fn summary(gear: Gear, whole: Amount) -> Text {
  holds = "Your {words.tenths(gear.tank_liters.units)} L tank at {gear.fill_bar} bar holds "
    + "{words.liters(gear.full_tank())} of air"
  if whole > gear.full_tank() {
    "{holds}, but this plan takes {words.liters(whole)}."
  } else {
    "{holds}."
  }
}

fn kind_of(share: Share) -> Literal {
  match share.use {
    :stay(stop) => stop.subject.name
    :swimming => "swimming"
    :left_over => "none"
  }
}

fn label(share: Share) -> Text {
  match share.use {
    :stay(stop) => "{stop.title()}, {stop.minutes} min"
    :swimming => "Down, across and up"
    :left_over => "Still in the tank"
  }
}

// What's spent is rounded up, and what's left is rounded down.
fn amount(gear: Gear, share: Share) -> Text {
  if share.use is :left_over {
    "{words.tenths(share.gas * 10 / gear.gas_per_bar())} bar"
  } else {
    words.cost(gear, share.gas)
  }
}
