part of available

// A longer stay takes the same extra gas from the start of every later leg.
proof fn supply_shifts(dive: Dive, changed: Dive, stay: Int, leg: Int) {
  require 0 <= stay < dive.legs.size and dive.legs[stay].is_level()
  require differs_only_at(dive, changed, stay) and 0 <= leg <= dive.legs.size

  spec shift = if leg > stay { extra_gas(dive, stay, changed.legs[stay].seconds) } else { 0 }
  claim changed.legs[..leg].sum(it => it.cost(changed.gear))
    == dive.legs[..leg].sum(it => it.cost(dive.gear)) + shift

  if leg > 0 { supply_shifts(dive, changed, stay, leg - 1) }
}

proof fn margin_shifts(dive: Dive, changed: Dive, stay: Int, leg: Int, second: Int) {
  require 0 <= stay < dive.legs.size and dive.legs[stay].is_level()
  require differs_only_at(dive, changed, stay)
  require 0 <= leg < dive.legs.size and leg != stay and 0 <= second <= dive.legs[leg].seconds

  spec shift = if leg > stay { extra_gas(dive, stay, changed.legs[stay].seconds) } else { 0 }
  claim changed.margin(leg, second) == dive.margin(leg, second) - shift

  supply_shifts(dive, changed, stay, leg)
}

// The reserve doesn't change during a stay, so the margin is least at its end.
proof fn stay_ends_tightest(dive: Dive, stay: Int) {
  require 0 <= stay < dive.legs.size and dive.legs[stay].is_level()

  claim every second in 0..=dive.legs[stay].seconds {
    dive.margin(stay, second) >= dive.margin(stay, dive.legs[stay].seconds)
  }
}

proof fn end_of_stay_shifts(dive: Dive, changed: Dive, stay: Int) {
  require 0 <= stay < dive.legs.size and dive.legs[stay].is_level()
  require differs_only_at(dive, changed, stay)

  spec seconds = changed.legs[stay].seconds
  claim changed.margin(stay, seconds)
    == dive.margin(stay, dive.legs[stay].seconds) - extra_gas(dive, stay, seconds)

  // Both dives reach the stay with the same gas.
  supply_shifts(dive, changed, stay, stay)
}

proof fn keeps_reserve_if_it_can_last(dive: Dive, changed: Dive, stay: Int) {
  require 0 <= stay < dive.legs.size and dive.legs[stay].is_level()
  require differs_only_at(dive, changed, stay)

  spec seconds = changed.legs[stay].seconds
  claim changed.keeps_reserve(changed.legs.size) == can_last(dive, stay, seconds)

  stay_ends_tightest(dive, stay)
  stay_ends_tightest(changed, stay)
  end_of_stay_shifts(dive, changed, stay)
  prove every leg in 0..dive.legs.size {
    every second in 0..=dive.legs[leg].seconds {
      if leg != stay {
        changed.margin(leg, second)
          == dive.margin(leg, second)
            - (if leg > stay { extra_gas(dive, stay, seconds) } else { 0 })
      }
    }
  } by {
    if leg != stay { margin_shifts(dive, changed, stay, leg, second) }
  }
}
