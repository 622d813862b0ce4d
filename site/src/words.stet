// How figures are put into words.
import ./rules/gas
import ./rules/gauge { Gauge }
import ./rules/gear { Diver, Gear, Tank }
import ./rules/leg { Leg }
import ./rules/outlook { Outlook }
import ./rules/plan

// Minutes and seconds, as a dive computer shows them. The minutes go on past 60.
pub fn clock(seconds: Int) -> Text { "{seconds / 60}:{(seconds % 60).zero_pad(2)}" }

// A number with one decimal place, which is left out if it's 0.
pub fn tenths(count: Int) -> Text {
  if count % 10 == 0 { "{count / 10}" } else { "{count / 10}.{count % 10}" }
}

pub fn depth(centimeters: Int) -> Text { "{tenths(centimeters.ceil_div(10))} m" }

pub fn tank(held: Tank) -> Text { "{tenths(held.liters.units)} L at {held.fill_bar} bar" }

pub table whose_tank(diver: Diver) -> Str {
  :you   => "your tank"
  :buddy => "your buddy's tank"
}

pub table tank_title(diver: Diver) -> Str {
  :you   => "Your tank"
  :buddy => "Buddy's tank"
}

// What's in a tank. A plan can ask for more than the tank holds, but a gauge stops at 0.
pub fn pressure(bar: Int) -> Text { "{max(0, bar)} bar" }

// A mark on a gauge, in that gauge's own unit.
pub fn on_gauge(gauge: Gauge, mark: Int) -> Text { "{mark} {gauge.unit}" }

// What something takes from the tank, rounded up to a tenth of a bar.
pub fn cost(gear: Gear, amount: gas.Amount) -> Text {
  "{tenths((amount * 10).ceil_div(gear.gas_per_bar()))} bar"
}

pub fn liters(amount: gas.Amount) -> Text { "{tenths(gas.liters_rounded_up(amount * 10))} L" }

// This is rounded up, so that an ascent that's marked never reads as being at the limit.
pub fn ascent_rate(leg: Leg) -> Text {
  require leg.seconds > 0

  "{tenths(((leg.from - leg.to) * 600).ceil_div(leg.seconds))} m/min"
}

// Where the diver is during a leg, as in "with Seahorse".
pub fn place(outlook: Outlook, leg: Int) -> Text {
  visit = outlook.visits.get(plan.stop_of(leg)) else return "on the way to the surface"
  subject = visit.stop.title()
  if plan.is_stay_leg(leg) { "with {subject}" } else { "on the way to {subject}" }
}

expect clock(0) == "0:00" and clock(3665) == "61:05"
expect depth(2800) == "28 m" and depth(1251) == "12.6 m"
expect pressure(-3) == "0 bar"
expect ascent_rate(Leg { from: 40, to: 0, seconds: 266 }) == "9.1 m/min"
expect cost(Gear { tank_liters: 12 }, 27 * gas.units_per_liter) == "2.3 bar"
