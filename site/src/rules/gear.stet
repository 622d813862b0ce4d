// What the diver enters about both tanks and gauges, their breathing and the ascent they plan for.
import json { Json }
import ./gas { Tenths }
import ./gauge { Gauge }
import ./physics

pub type TankSize = Tenths where 3 <= it <= 40
pub type Fill = Int where 60 <= it <= 300
pub type Breathing = Tenths where 5 <= it <= 60
pub type AscentLimit = Int where 3 <= it <= 18
pub type Stress = Tenths where 1 <= it <= 4
pub type Pause = Int where 0 <= it <= 5
pub type Kept = Int where 0 <= it <= 50

// Wherever both divers have a figure, the pair is `yours` and `buddys`. A method such as `tank_of`
// picks one diver's, and `seen_by` changes places, so that a rule for her tank suits her buddy's.
pub type Diver = you | buddy

pub data Tank { liters: TankSize, fill_bar: Fill }

// The fields' names are in saves and links. The tank and the breathing with no prefix are hers.
pub data Gear {
  tank_liters: TankSize = 12,
  fill_bar: Fill = 200,
  breathing: Breathing = 18,
  buddy_breathing: Breathing = 18,
  ascent_limit: AscentLimit = 9,
  // How many times faster both divers breathe once they have to share.
  stress: Stress = 1.5,
  sorting_minutes: Pause = 1,
  safety_stop_minutes: Pause = 3,
  // What should still be in the tank when the two of them reach the surface.
  kept_bar: Kept = 10,
  // This is none while her buddy's tank is the same as hers.
  buddy_tank: Tank? = none,
  your_gauge: Gauge = :one_bar,
  buddy_gauge: Gauge = :one_bar,
}

pub Tank is Json
pub Gear is Json

// The tank that a diver dives with. Her buddy's is like hers unless another has been entered.
pub fn Gear.tank_of(self, diver: Diver) -> Tank {
  yours = Tank { liters: @tank_liters, fill_bar: @fill_bar }
  if diver == :you { yours } else { @buddy_tank else yours }
}

// Ticks or unticks "Buddy's tank is the same as mine".
pub fn Gear.with_same_tanks(self, are_same: Bool) -> Gear {
  claim (result.buddy_tank is none) == are_same
  claim result.tank_of(:buddy) == if are_same { @tank_of(:you) } else { @tank_of(:buddy) }
  claim Gear { ..result, buddy_tank: @buddy_tank } == self

  Gear { ..self, buddy_tank: if are_same { none } else { @tank_of(:buddy) } }
}

pub fn Gear.gauge_of(self, diver: Diver) -> Gauge {
  if diver == :you { @your_gauge } else { @buddy_gauge }
}

pub fn Gear.with_gauge(self, diver: Diver, gauge: Gauge) -> Gear {
  claim every other: Diver {
    result.gauge_of(other) == if other == diver { gauge } else { @gauge_of(other) }
  }

  claim Gear { ..result, your_gauge: @your_gauge, buddy_gauge: @buddy_gauge } == self

  if diver == :you {
    Gear { ..self, your_gauge: gauge }
  } else {
    Gear { ..self, buddy_gauge: gauge }
  }
}

// The gear as that diver would have entered it. The rules for one tank are about `tank_liters`,
// `fill_bar` and `breathing`, so this is how they're applied to her buddy's. None of those rules
// reads the gauges, which aren't swapped.
pub fn Gear.seen_by(self, diver: Diver) -> Gear {
  claim if diver == :you {
    result == self
  } else {
    result.tank_of(:you) == @tank_of(:buddy)
      and result.tank_of(:buddy) == @tank_of(:you)
      and (result.breathing, result.buddy_breathing) == (@buddy_breathing, @breathing)
  }

  // They share one ascent.
  claim (result.ascent_limit, result.stress, result.kept_bar) == (@ascent_limit, @stress, @kept_bar)
  claim result.sorting_minutes == @sorting_minutes
  claim result.safety_stop_minutes == @safety_stop_minutes

  if diver == :you { return self }
  Gear {
    ..self,
    tank_liters: @tank_of(:buddy).liters,
    fill_bar: @tank_of(:buddy).fill_bar,
    breathing: @buddy_breathing,
    buddy_breathing: @breathing,
    buddy_tank: if @buddy_tank is none { none } else { @tank_of(:you) },
  }
}

// The gas that moves the gauge by one bar.
pub fn Gear.gas_per_bar(self) -> Int {
  claim result == physics.held(self, 1)

  @tank_liters.units * (gas.units_per_liter / 10)
}

pub fn Gear.full_tank(self) -> Int {
  claim result == physics.held(self, @fill_bar)

  @fill_bar * @gas_per_bar()
}

// The fewest whole seconds in which a diver can rise by `height` without passing the limit.
pub fn Gear.seconds_to_rise(self, height: gas.Centimeters) -> Int {
  claim height * 60 <= @ascent_limit * 100 * result
  claim height * 60 > @ascent_limit * 100 * (result - 1)

  (height * 60).ceil_div(@ascent_limit * 100)
}

expect Gear {}.full_tank() == 2400 * gas.units_per_liter
expect Gear {}.seconds_to_rise(900) == 60 and Gear {}.seconds_to_rise(901) == 61
