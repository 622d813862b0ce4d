// A leg is one straight piece of the depth profile: a swim between two depths, or a stay at one.
import ./gas { Centimeters, Meters }
import ./gear { Gear }
import ./physics
import ./reserve

part leg_proof

// No tank that can be entered lasts this long, even at the surface.
pub const max_seconds = 200_000

pub type Seconds = Int where 0 <= it <= max_seconds

// No leg takes more gas than this, which is the longest one at 40 m and 60 liters a minute.
pub const max_cost = 300 * gas.units_per_liter / 60 * max_seconds

pub type Cost = Int where 0 <= it <= max_cost

pub data Leg { from: Meters, to: Meters, seconds: Seconds }

pub fn Leg.is_level(self) -> Bool { @from == @to }

// The depth is rounded to the deeper centimeter, which errs toward using more gas.
pub fn Leg.depth_at(self, second: Int) -> Centimeters {
  require 0 <= second <= @seconds
  claim @seconds == 0 or 0 <= result * @seconds - physics.depth(self, second) < @seconds
  claim if second == @seconds { result == @to * 100 }

  if second == @seconds { return @to * 100 }
  @from * 100 + ((@to - @from) * 100 * second).ceil_div(@seconds)
}

// The gas that the diver has breathed since this leg began.
pub fn Leg.gas_used(self, gear: Gear, second: Int) -> Cost {
  require 0 <= second <= @seconds

  // It's never less than she really breathes. Rounding the depth adds at most one part in 2000.
  spec really = physics.breathed(gear, self, second)
  claim really <= result <= really + really / 2000
  claim if @from == @to or second == @seconds { result == really }

  proof follows_the_physics(gear, self, second, @depth_at(second))
  gas.breathed(gear.breathing.units, @from * 100, @depth_at(second), second)
}

pub fn Leg.cost(self, gear: Gear) -> Cost {
  claim result == physics.breathed(gear, self, @seconds)
  claim result == @gas_used(gear, @seconds)
  claim never panics

  gas.breathed(gear.breathing.units, @from * 100, @to * 100, @seconds)
}

// The gas that she needs at the start of this leg, to still have the reserve at that second.
pub fn Leg.demand(self, gear: Gear, second: Int) -> Int {
  require 0 <= second <= @seconds
  claim result - @gas_used(gear, second) == physics.held(gear, reserve.bar(gear, @depth_at(second)))
  claim never panics

  @gas_used(gear, second) + reserve.bar(gear, @depth_at(second)) * gear.gas_per_bar()
}

// The second at which the gas comes closest to the reserve. On the way up both of them fall, so it
// can be anywhere.
pub fn Leg.tightest_second(self, gear: Gear) -> Int {
  claim 0 <= result <= @seconds
  claim every second in 0..=@seconds { @demand(gear, second) <= @demand(gear, result) }

  // A tie goes to the earlier second.
  claim every second in 0..result { @demand(gear, second) < @demand(gear, result) }

  if @is_level() { return @seconds }

  var tightest = 0, most = @demand(gear, 0)
  for second in 1..=@seconds {
    invariant 0 <= tightest <= @seconds and most == @demand(gear, tightest)

    // No second so far asks for more, and none before the tightest asks for as much.
    invariant every earlier in 0..second { @demand(gear, earlier) <= most }
    invariant every earlier in 0..tightest { @demand(gear, earlier) < most }

    demand = @demand(gear, second)
    if demand > most { (tightest, most) = (second, demand) }
  }

  tightest
}

pub fn Leg.is_too_fast(self, gear: Gear) -> Bool {
  // Meters risen over minutes taken is more than the limit.
  claim result == ((@from - @to) * 60 > gear.ascent_limit * @seconds)

  @from > @to and @seconds < gear.seconds_to_rise((@from - @to) * 100)
}
