// The gas that she has and breathes, written from the physics. The rules are proved against this,
// so it calls none of their functions, and has its own numbers.
//
// Gas is in liters times 1,200,000: that's 10 for a rate in tenths of a liter, 60 for the seconds
// in a minute, and 2000 for a pressure in halves of a millibar.
import ./dive { Dive }
import ./gear { Gear }
import ./leg { Leg }

// A tank holds its own volume once for each bar.
pub spec fn held(gear: Gear, bar: Int) -> Int { gear.tank_liters.units * bar * 120_000 }

// Her depth on the straight line between a leg's ends. It's in centimeters times the leg's seconds,
// so that nothing has to be divided.
pub spec fn depth(leg: Leg, second: Int) -> Int {
  100 * (leg.from * (leg.seconds - second) + leg.to * second)
}

// Each centimeter of seawater adds a millibar to the 1000 at the surface, and a second's pressure
// is the mean of those at its start and its end. This too is times the leg's seconds.
spec fn pressure_during(leg: Leg, second: Int) -> Int {
  2000 * leg.seconds + depth(leg, second) + depth(leg, second + 1)
}

// The pressures of a leg's first seconds, added up one by one.
pub spec fn exposure(leg: Leg, seconds: Int) -> Int {
  // The pressure changes evenly, so they come to the mean of the first and the last.
  claim if seconds >= 0 {
    result == seconds * (2000 * leg.seconds + depth(leg, 0) + depth(leg, seconds))
  }

  if seconds <= 0 { return 0 }
  exposure(leg, seconds - 1) + pressure_during(leg, seconds - 1)
}

// In each second she breathes her surface rate times the pressure. The total is rounded up to a
// unit, which is less than a millionth of a liter.
pub spec fn breathed(gear: Gear, leg: Leg, seconds: Int) -> Int {
  opaque

  if leg.seconds == 0 { return 0 }
  (gear.breathing.units * exposure(leg, seconds)).ceil_div(leg.seconds)
}

// What's in the tank at a second of one of the dive's legs.
pub spec fn left(dive: Dive, leg: Int, second: Int) -> Int {
  held(dive.gear, dive.gear.fill_bar)
    - dive.legs[..leg].sum(it => breathed(dive.gear, it, it.seconds))
    - breathed(dive.gear, dive.legs[leg], second)
}
