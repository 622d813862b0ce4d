// The kinds of gauge that a diver can have, and their marks. Only the slate is written in them, and
// all else is in bar.
import json { Json }
import ./gas

// There's a mark every `step` units, and a bar is `per_bar` thousandths of a unit.
pub table Gauge | step: Int | unit: Str | per_bar: Int {
  one_bar       | 1         | "bar"     | 1000
  ten_bar       | 10        | "bar"     | 1000
  hundred_psi   | 100       | "psi"     | 14_504
}

pub Gauge is Json

// The lowest mark that's at or above a pressure. The nearest might be less than the diver needs.
pub fn Gauge.mark_for(self, bar: gas.Bar) -> Int {
  claim @has_mark(result)
  claim every mark: Int {
    if @has_mark(mark) { (@whole_bar(mark) >= bar) == (mark >= result) }
  }

  (bar * @per_bar).ceil_div(@step * 1000) * @step
}

pub fn nearest_psi(bar: gas.Bar) -> Int {
  claim -500 <= result * 1000 - bar * 14_504 <= 500

  (bar * Gauge.hundred_psi.per_bar + 500).floor_div(1000)
}

// These two are what the slate is proved against, so they have their own numbers.
pub spec fn Gauge.has_mark(self, reading: Int) -> Bool {
  match self {
    :one_bar => true
    :ten_bar => reading % 10 == 0
    :hundred_psi => reading % 100 == 0
  }
}

// The whole bar that are in the tank when the needle is at this reading.
pub spec fn Gauge.whole_bar(self, reading: Int) -> Int {
  if self == :hundred_psi { (reading * 1000).floor_div(14_504) } else { reading }
}

expect [40, 41, 50].map(bar => Gauge.ten_bar.mark_for(bar)) == [40, 50, 50]

// These are 594.7, 609.2 and 2900.8 psi.
expect [41, 42, 200].map(bar => Gauge.hundred_psi.mark_for(bar)) == [600, 700, 3000]
expect nearest_psi(200) == 2901 and nearest_psi(207) == 3002
