// The reserve is the gas that gets two divers to the surface on one tank. They stay where they are
// to sort things out, rise at the ascent limit, and make a safety stop on the way.
import ./gas { Centimeters }
import ./gear { Gear }
import ./leg { Seconds }

pub const safety_stop_depth = 500

// One stage of the shared ascent, and the gas that both divers breathe during it.
pub data Stage { seconds: Seconds, gas: gas.Amount }

pub data SharedAscent { sorting: Stage, rising: Stage, stopping: Stage }

fn stage(gear: Gear, from: Centimeters, to: Centimeters, seconds: Seconds) -> Stage {
  // This is in hundredths of a liter a minute, where `breathed` takes tenths.
  rate = (gear.breathing.units + gear.buddy_breathing.units) * gear.stress.units
  Stage { seconds, gas: gas.breathed(rate, from, to, seconds).ceil_div(10) }
}

pub fn shared_ascent(gear: Gear, depth: Centimeters) -> SharedAscent {
  sorting_minutes = if depth > 0 { gear.sorting_minutes } else { 0 }
  stop_minutes = if depth >= safety_stop_depth { gear.safety_stop_minutes } else { 0 }
  SharedAscent {
    sorting: stage(gear, depth, depth, sorting_minutes * 60),
    rising: stage(gear, depth, 0, gear.seconds_to_rise(depth)),
    stopping: stage(gear, safety_stop_depth, safety_stop_depth, stop_minutes * 60),
  }
}

// The reserve as the gauge would show it, rounded up to a whole bar.
pub fn bar(gear: Gear, depth: Centimeters) -> Int {
  claim is_enough(gear, depth, result)
  claim not is_enough(gear, depth, result - 1)

  ascent = shared_ascent(gear, depth)
  needed = ascent.sorting.gas + ascent.rising.gas + ascent.stopping.gas
  needed.ceil_div(gear.gas_per_bar()) + gear.kept_bar
}

// Whether two divers who start up from `depth` with this pressure surface with what they meant to
// keep. It's written from the physics, apart from the code above, and has no rounding of gas.
pub spec fn is_enough(gear: Gear, depth: Centimeters, pressure: Int) -> Bool {
  sorting = if depth == 0 { 0 } else { gear.sorting_minutes * 60 }
  stopping = if depth < 500 { 0 } else { gear.safety_stop_minutes * 60 }
  rising = gear.seconds_to_rise(depth)

  // Each stage's seconds are weighed by its mean pressure, in halves of a millibar.
  exposure = (2000 + 2 * depth) * sorting + (2000 + depth) * rising + 3000 * stopping
  rate = (gear.breathing.units + gear.buddy_breathing.units) * gear.stress.units

  // Both sides are in liters, times 100 for the rate, 2000 for the pressure and 60 for the seconds.
  (pressure - gear.kept_bar) * gear.tank_liters.units * 1_200_000 >= rate * exposure
}
