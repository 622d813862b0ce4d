// A dive is a tank and the legs that are swum on it. This has the rules that the page is for: when
// the gas falls below the reserve, which ascents are too fast, and how long a stay can last.
// They're about one tank, and pair.stet applies them to both.
import ./gas { Centimeters }
import ./gear { Diver, Gear }
import ./leg { Leg, max_cost, max_seconds }
import ./physics
import ./reserve

// Eight stays, the swims to them, and the swim to the surface.
pub const max_legs = 17

pub data Dive { gear: Gear, legs: List<Leg> } where 1 <= legs.size <= max_legs

// The seconds since the dive began.
pub type Time = Int where 0 <= it <= max_legs * max_seconds

// A whole second of the dive, counted from the start of one of its legs.
pub data Instant { leg: Int, second: Int }

// What the diver's instruments would show. The gas is rounded down and the reserve up.
pub data Reading { time: Time, depth: Centimeters, gas_bar: gas.Bar, reserve_bar: gas.Bar }

pub fn Reading.spare_bar(self) -> Int { @gas_bar - @reserve_bar }

// The same profile, on that diver's tank and at that diver's rate.
pub fn Dive.seen_by(self, diver: Diver) -> Dive {
  claim result.legs == @legs and result.gear == @gear.seen_by(diver)

  Dive { gear: @gear.seen_by(diver), legs: @legs }
}

pub fn Dive.has(self, at: Instant) -> Bool {
  0 <= at.leg < @legs.size and 0 <= at.second <= @legs[at.leg].seconds
}

pub fn Dive.start_of(self, leg: Int) -> Time {
  require 0 <= leg <= @legs.size
  claim result == @legs[..leg].sum(it => it.seconds) and result <= leg * max_seconds
  claim never panics

  @legs[..leg].sum(it => it.seconds)
}

pub fn Dive.duration(self) -> Time {
  claim result == @legs.sum(it => it.seconds)

  @start_of(@legs.size)
}

fn Dive.gas_before(self, leg: Int) -> Int {
  require 0 <= leg <= @legs.size
  claim -leg * max_cost <= result <= @gear.full_tank()
  claim never panics

  @gear.full_tank() - @legs[..leg].sum(it => it.cost(@gear))
}

// This is negative once the plan has asked for more than the tank holds.
pub fn Dive.gas_left(self, at: Instant) -> Int {
  require @has(at)
  claim never panics

  // It's never more than she really has, and is exact except in the middle of a swim.
  spec leg = @legs[at.leg]
  spec uncounted = physics.left(self, at.leg, at.second) - result
  claim 0 <= uncounted <= physics.breathed(@gear, leg, at.second) / 2000
  claim if leg.from == leg.to or at.second == leg.seconds { uncounted == 0 }

  @gas_before(at.leg) - @legs[at.leg].gas_used(@gear, at.second)
}

// The gas that's left over and above the reserve.
pub spec fn Dive.margin(self, leg: Int, second: Int) -> Int {
  @gear.full_tank() - @legs[..leg].sum(it => it.cost(@gear)) - @legs[leg].demand(@gear, second)
}

pub fn Dive.reading(self, at: Instant) -> Reading {
  require @has(at)
  claim result.time == @start_of(at.leg) + at.second
  claim result.depth == @legs[at.leg].depth_at(at.second)
  claim result.reserve_bar == reserve.bar(@gear, result.depth)

  // The gauge never shows more than there is, and shows less than the reserve exactly when the gas
  // is short. So the figures can't disagree with the mark.
  claim 0 <= @gas_left(at) - result.gas_bar * @gear.gas_per_bar() < @gear.gas_per_bar()
  claim (result.gas_bar < result.reserve_bar) == (@margin(at.leg, at.second) < 0)

  // Wherever the gas isn't short, what's on the gauge would get two divers to the surface.
  claim if @margin(at.leg, at.second) >= 0 {
    reserve.is_enough(@gear, result.depth, result.gas_bar)
  }

  depth = @legs[at.leg].depth_at(at.second)
  Reading {
    time: @start_of(at.leg) + at.second,
    depth,
    gas_bar: @gas_left(at).floor_div(@gear.gas_per_bar()),
    reserve_bar: reserve.bar(@gear, depth),
  }
}

// Whether the gas is at or above the reserve at every second of the first `count` legs.
pub spec fn Dive.keeps_reserve(self, count: Int) -> Bool {
  every leg in 0..count {
    every second in 0..=@legs[leg].seconds { @margin(leg, second) >= 0 }
  }
}

// The harm to rule out. Wherever the gas isn't counted as short, what she really has would get two
// divers to the surface, and she hasn't touched what she meant to keep.
pub proof fn nobody_runs_out(dive: Dive, at: Instant) {
  require dive.has(at) and dive.margin(at.leg, at.second) >= 0

  spec left = physics.left(dive, at.leg, at.second)
  spec depth = dive.legs[at.leg].depth_at(at.second)
  claim reserve.is_enough(dive.gear, depth, left / physics.held(dive.gear, 1))
  claim left >= physics.held(dive.gear, dive.gear.kept_bar)

  spec shown = dive.reading(at).gas_bar
  prove left / physics.held(dive.gear, 1) >= shown
}

// The first second at which the gas is below the reserve.
pub fn Dive.first_shortfall(self) -> Instant? {
  claim (result is none) == @keeps_reserve(@legs.size)
  claim if result is some(at) {
    @has(at)
      and @margin(at.leg, at.second) < 0
      and @keeps_reserve(at.leg)
      and every second in 0..at.second { @margin(at.leg, second) >= 0 }
  }

  for index, leg in @legs {
    invariant @keeps_reserve(index)

    if @tightest_on(index).1 >= 0 { continue }

    supply = @gas_before(index)
    for second in 0..=leg.seconds {
      invariant every earlier in 0..second { @margin(index, earlier) >= 0 }

      if leg.demand(@gear, second) > supply { return Instant { leg: index, second } }
    }
  }

  none
}

// The instant, from the start of leg `first` on, at which the gas comes closest to the reserve,
// and its margin there.
pub fn Dive.tightest_from(self, first: Int) -> (Instant, Int) {
  require 0 <= first < @legs.size
  claim @has(result.0) and result.0.leg >= first
  claim result.1 == @margin(result.0.leg, result.0.second)
  claim every leg in first..@legs.size {
    every second in 0..=@legs[leg].seconds { @margin(leg, second) >= result.1 }
  }

  // A tie goes to the earlier instant.
  claim result.0.second == @legs[result.0.leg].tightest_second(@gear)
  claim every leg in first..result.0.leg {
    every second in 0..=@legs[leg].seconds { @margin(leg, second) > result.1 }
  }

  var tightest = @tightest_on(first)
  for index in first + 1..@legs.size {
    // The tightest so far is a real instant.
    invariant @has(tightest.0) and tightest.0.leg >= first

    // The margin that's kept is that instant's.
    invariant tightest.1 == @margin(tightest.0.leg, tightest.0.second)
    invariant every leg in first..index {
      every second in 0..=@legs[leg].seconds { @margin(leg, second) >= tightest.1 }
    }

    invariant tightest.0.leg < index
    invariant tightest.0.second == @legs[tightest.0.leg].tightest_second(@gear)

    here = @tightest_on(index)
    if here.1 < tightest.1 { tightest = here }
  }

  tightest
}

fn Dive.tightest_on(self, leg: Int) -> (Instant, Int) {
  require 0 <= leg < @legs.size
  claim @has(result.0) and result.0.leg == leg and result.1 == @margin(leg, result.0.second)
  claim every second in 0..=@legs[leg].seconds { @margin(leg, second) >= result.1 }

  second = @legs[leg].tightest_second(@gear)
  (Instant { leg, second }, @gas_before(leg) - @legs[leg].demand(@gear, second))
}

// The positions of the legs that rise faster than the limit.
pub fn Dive.fast_ascents(self) -> List<Int> {
  claim every index in result { 0 <= index < @legs.size }
  claim every later in 1..result.size { result[later - 1] < result[later] }
  claim every index, leg in @legs {
    result.has(index) == ((leg.from - leg.to) * 60 > @gear.ascent_limit * leg.seconds)
  }

  var found = List<Int>()
  for index, leg in @legs {
    if leg.is_too_fast(@gear) { found.push(index) }
  }

  found
}

// Whether `other` is this dive as far as leg `stay`, however long that lasts, and then rises to the
// surface in the fewest seconds that keep to the limit.
pub spec fn Dive.goes_straight_up_as(self, other: Dive, stay: Int) -> Bool {
  if other.gear != @gear or other.legs.size != stay + 2 { return false }
  (here, up) = (other.legs[stay], other.legs[stay + 1])
  (every index in 0..stay { other.legs[index] == @legs[index] })
    and here.from == @legs[stay].from
    and here.to == @legs[stay].to
    and up.from == here.to
    and up.to == 0
    and @gear.ascent_limit * (up.seconds - 1) < up.from * 60 <= @gear.ascent_limit * up.seconds
}

// The dive that she'd make if she went up at the end of leg `stay`.
pub fn Dive.straight_up_from(self, stay: Int) -> Dive {
  require 0 <= stay < @legs.size - 1
  claim @goes_straight_up_as(result, stay) and result.legs[stay] == @legs[stay]

  depth = @legs[stay].to
  way_up = Leg { from: depth, to: 0, seconds: @gear.seconds_to_rise(depth * 100) }
  Dive { gear: @gear, legs: @legs[..=stay] + [way_up] }
}
