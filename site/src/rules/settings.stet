// The gear, as a row of numbers for a form to show.
import ./field_numbers { in_tenths }
import ./gas { Tenths }
import ./gear { Gear, Tank }

pub table Setting | label: Str               | unit: Str | low: Int | high: Int | step: Tenths {
  tank            | "Tank size"              | "L"       | 3        | 40        | 0.1
  fill            | "Filled to"              | "bar"     | 60       | 300       | 1
  buddy_tank      | "Buddy's tank size"      | "L"       | 3        | 40        | 0.1
  buddy_fill      | "Buddy's tank filled to" | "bar"     | 60       | 300       | 1
  breathing       | "Your surface breathing" | "L/min"   | 5        | 60        | 0.1
  buddy_breathing | "Your buddy's"           | "L/min"   | 5        | 60        | 0.1
  ascent_limit    | "Ascent limit"           | "m/min"   | 3        | 18        | 1
  stress          | "Faster breathing"       | "times"   | 1        | 4         | 0.1
  sorting         | "Sorting it out"         | "min"     | 0        | 5         | 1
  safety_stop     | "Safety stop at 5 m"     | "min"     | 0        | 5         | 1
  kept            | "Left at the surface"    | "bar"     | 0        | 50        | 1
}

pub fn Setting.read(self, gear: Gear) -> Tenths {
  match self {
    :tank => gear.tank_liters
    :fill => in_tenths(gear.fill_bar)
    :buddy_tank => gear.tank_of(:buddy).liters
    :buddy_fill => in_tenths(gear.tank_of(:buddy).fill_bar)
    :breathing => gear.breathing
    :buddy_breathing => gear.buddy_breathing
    :ascent_limit => in_tenths(gear.ascent_limit)
    :stress => gear.stress
    :sorting => in_tenths(gear.sorting_minutes)
    :safety_stop => in_tenths(gear.safety_stop_minutes)
    :kept => in_tenths(gear.kept_bar)
  }
}

pub fn Setting.allows(self, value: Tenths) -> Bool { @low * 10 <= value.units <= @high * 10 }

pub fn Setting.written(self, gear: Gear, value: Tenths) -> Gear {
  require @allows(value)

  // Every value that the table lets a field accept is one that Gear can hold.
  claim never panics
  claim if value.units % @step.units == 0 { @read(result) == value }

  // No other setting changes, except that a buddy's tank that's the same as hers stays the same.
  claim self is :buddy_tank | :buddy_fill or result.buddy_tank == gear.buddy_tank
  claim (result.your_gauge, result.buddy_gauge) == (gear.your_gauge, gear.buddy_gauge)
  claim every other: Setting {
    follows =
      gear.buddy_tank is none and (self, other) is (:tank, :buddy_tank) | (:fill, :buddy_fill)
    other == self or other.read(result) == if follows { @read(result) } else { other.read(gear) }
  }

  whole = value.units / 10
  match self {
    :tank => Gear { ..gear, tank_liters: value }
    :fill => Gear { ..gear, fill_bar: whole }
    :buddy_tank => Gear { ..gear, buddy_tank: Tank { ..gear.tank_of(:buddy), liters: value } }
    :buddy_fill => Gear { ..gear, buddy_tank: Tank { ..gear.tank_of(:buddy), fill_bar: whole } }
    :breathing => Gear { ..gear, breathing: value }
    :buddy_breathing => Gear { ..gear, buddy_breathing: value }
    :ascent_limit => Gear { ..gear, ascent_limit: whole }
    :stress => Gear { ..gear, stress: value }
    :sorting => Gear { ..gear, sorting_minutes: whole }
    :safety_stop => Gear { ..gear, safety_stop_minutes: whole }
    :kept => Gear { ..gear, kept_bar: whole }
  }
}
