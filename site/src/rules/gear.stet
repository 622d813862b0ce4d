// What the diver enters about her tank, her breathing and the ascent that she plans for.
import json { Json }
import ./gas { Tenths }
import ./physics

pub type TankSize = Tenths where 3 <= it <= 40
pub type Fill = Int where 60 <= it <= 300
pub type Breathing = Tenths where 5 <= it <= 60
pub type AscentLimit = Int where 3 <= it <= 18
pub type Stress = Tenths where 1 <= it <= 4
pub type Pause = Int where 0 <= it <= 5
pub type Kept = Int where 0 <= it <= 50

pub data Gear {
  tank_liters: TankSize = 12,
  fill_bar: Fill = 200,
  breathing: Breathing = 18,
  buddy_breathing: Breathing = 18,
  ascent_limit: AscentLimit = 9,
  // How many times faster both divers breathe once they have to share.
  stress: Stress = 1.5,
  sorting_minutes: Pause = 1,
  safety_stop_minutes: Pause = 3,
  // What should still be in the tank when the two of them reach the surface.
  kept_bar: Kept = 10,
}

pub Gear is Json

// The gas that moves the gauge by one bar.
pub fn Gear.gas_per_bar(self) -> Int {
  claim result == physics.held(self, 1)

  @tank_liters.units * (gas.units_per_liter / 10)
}

pub fn Gear.full_tank(self) -> Int {
  claim result == physics.held(self, @fill_bar)

  @fill_bar * @gas_per_bar()
}

// The fewest whole seconds in which a diver can rise by `height` without passing the limit.
pub fn Gear.seconds_to_rise(self, height: gas.Centimeters) -> Int {
  claim height * 60 <= @ascent_limit * 100 * result
  claim height * 60 > @ascent_limit * 100 * (result - 1)

  (height * 60).ceil_div(@ascent_limit * 100)
}

expect Gear {}.full_tank() == 2400 * gas.units_per_liter
expect Gear {}.seconds_to_rise(900) == 60 and Gear {}.seconds_to_rise(901) == 61
