// How much time and pressure the chart has room for, and where its ticks go.
import ../rules/dive { Dive }
import ../rules/gas
import ../rules/gear { Gear }
import ../rules/reserve

pub type Span = Int where 0 <= it <= 2_000_000_000

pub data Scale { seconds: Span, bar: Span }

// There's room after the dive, so that a stay can be dragged longer.
pub fn fitting(dive: Dive) -> Scale {
  seconds = max(20 * 60, (dive.duration() * 23 / 20).ceil_div(300) * 300)
  deepest = dive.legs.map(it => it.to).max() else 0
  highest = max(highest_bar(dive.gear, deepest), highest_bar(dive.gear.seen_by(:buddy), deepest))
  Scale { seconds, bar: highest.ceil_div(50) * 50 }
}

fn highest_bar(gear: Gear, deepest: gas.Meters) -> Int {
  max(gear.fill_bar, reserve.bar(gear, deepest * 100))
}

// The same scale, made larger only if the dive wouldn't fit.
pub fn Scale.stretched_for(self, dive: Dive) -> Scale {
  // Every moment of the dive is on the chart, and so every mark is.
  claim result.seconds > dive.duration() and result.bar >= dive.gear.fill_bar
  claim result.bar >= dive.gear.tank_of(:buddy).fill_bar

  Scale { seconds: max(@seconds, dive.duration() + 60), bar: max(@bar, fitting(dive).bar) }
}

// Places are percentages of a drawing's width or height.
pub fn Scale.across(self, time: Int) -> F64 { 100.0 * F64(time) / F64(@seconds) }

// Whether a label has too little room on the left of this time.
pub fn Scale.is_early(self, time: Int) -> Bool { @across(time) < 25.0 }

pub fn Scale.up(self, bar: Int) -> F64 { 100.0 * F64(max(0, bar)) / F64(@bar) }

pub fn down(centimeters: Int) -> F64 { F64(centimeters) / F64(gas.max_meters) }

pub fn Scale.minute_ticks(self) -> List<Span> { ticks(@seconds / 60, 5, 8) }

pub fn Scale.bar_ticks(self) -> List<Span> { ticks(@bar, 50, 6) }

pub fn meter_ticks() -> List<Span> { ticks(gas.max_meters, 10, 4) }

// Multiples of `least_step` from 0 to `end`, spread out until there are at most `gaps` gaps.
fn ticks(end: Span, least_step: Int, gaps: Int) -> List<Span> {
  require least_step >= 1 and gaps >= 1
  claim terminates

  var step = least_step
  while end / step > gaps {
    decreases end - step

    step *= 2
  }

  List.filled_by(end / step + 1, index => index * step)
}

expect Scale { seconds: 3600, bar: 200 }.minute_ticks() == [0, 10, 20, 30, 40, 50, 60]
expect Scale { seconds: 3600, bar: 750 }.bar_ticks() == [0, 200, 400, 600]
