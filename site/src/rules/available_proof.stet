part of available

// A longer stay takes the same extra gas from the start of every later leg.
proof fn supply_shifts(dive: Dive, changed: Dive, stay: Int, leg: Int) {
  require 0 <= stay < dive.legs.size and dive.legs[stay].is_level()
  require differs_only_at(dive, changed, stay) and 0 <= leg <= dive.legs.size

  spec shift = if leg > stay { extra_gas(dive, stay, changed.legs[stay].seconds) } else { 0 }
  claim changed.legs[..leg].sum(it => it.cost(changed.gear))
    == dive.legs[..leg].sum(it => it.cost(dive.gear)) + shift

  if leg > 0 { supply_shifts(dive, changed, stay, leg - 1) }
}

proof fn margin_shifts(dive: Dive, changed: Dive, stay: Int, leg: Int, second: Int) {
  require 0 <= stay < dive.legs.size and dive.legs[stay].is_level()
  require differs_only_at(dive, changed, stay)
  require 0 <= leg < dive.legs.size and leg != stay and 0 <= second <= dive.legs[leg].seconds

  spec shift = if leg > stay { extra_gas(dive, stay, changed.legs[stay].seconds) } else { 0 }
  claim changed.margin(leg, second) == dive.margin(leg, second) - shift

  supply_shifts(dive, changed, stay, leg)
}

// The reserve doesn't change during a stay, so the margin is least at its end.
proof fn stay_ends_tightest(dive: Dive, stay: Int) {
  require 0 <= stay < dive.legs.size and dive.legs[stay].is_level()

  claim every second in 0..=dive.legs[stay].seconds {
    dive.margin(stay, second) >= dive.margin(stay, dive.legs[stay].seconds)
  }
}

proof fn end_of_stay_shifts(dive: Dive, changed: Dive, stay: Int) {
  require 0 <= stay < dive.legs.size and dive.legs[stay].is_level()
  require differs_only_at(dive, changed, stay)

  spec seconds = changed.legs[stay].seconds
  claim changed.margin(stay, seconds)
    == dive.margin(stay, dive.legs[stay].seconds) - extra_gas(dive, stay, seconds)

  // Both dives reach the stay with the same gas.
  supply_shifts(dive, changed, stay, stay)
}

proof fn keeps_reserve_if_it_can_last(dive: Dive, changed: Dive, stay: Int) {
  require 0 <= stay < dive.legs.size and dive.legs[stay].is_level()
  require differs_only_at(dive, changed, stay)

  spec seconds = changed.legs[stay].seconds
  claim changed.keeps_reserve(changed.legs.size) == can_last(dive, stay, seconds)

  stay_ends_tightest(dive, stay)
  stay_ends_tightest(changed, stay)
  end_of_stay_shifts(dive, changed, stay)
  prove every leg in 0..dive.legs.size {
    every second in 0..=dive.legs[leg].seconds {
      if leg != stay {
        changed.margin(leg, second)
          == dive.margin(leg, second)
            - (if leg > stay { extra_gas(dive, stay, seconds) } else { 0 })
      }
    }
  } by {
    // Outside the stay, the margin moves only as the supply does.
    if leg != stay { margin_shifts(dive, changed, stay, leg, second) }
  }
}

proof fn longer_takes_more(dive: Dive, stay: Int, shorter: Int, longer: Int) {
  require 0 <= stay < dive.legs.size
  claim if shorter <= longer and can_last(dive, stay, longer) { can_last(dive, stay, shorter) }
}

proof fn tightest_decides(dive: Dive, stay: Int, spare: Int, per_minute: Int) {
  require 0 <= stay < dive.legs.size and dive.legs[stay].is_level() and dive.keeps_reserve(stay)
  require spare == dive.tightest_from(stay).1
  require per_minute == dive.gear.breathing.units * (2000 + dive.legs[stay].from * 200) * 60

  spec leg = dive.legs[stay]
  spec most = (spare + leg.cost(dive.gear)).floor_div(per_minute)
  claim every count: Int { (count <= most) == can_last(dive, stay, count * 60) }

  // The fullest tank holds 2400 of the cheapest minutes.
  claim most <= 2400

  prove every count: Int { (count <= most) == can_last(dive, stay, count * 60) } by {
    prove extra_gas(dive, stay, count * 60) == count * per_minute - leg.cost(dive.gear)
    prove (count <= most) == (extra_gas(dive, stay, count * 60) <= spare)
  }

  prove dive.legs[..stay].sum(it => it.cost(dive.gear)) >= 0
  prove leg.demand(dive.gear, leg.seconds) >= leg.cost(dive.gear)

  // She can't have more to spare than the tank held.
  prove spare + leg.cost(dive.gear) <= dive.gear.full_tank() <= 2400 * per_minute
}
