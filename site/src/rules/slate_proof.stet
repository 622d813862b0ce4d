part of slate

// What the legs from `first` up to `leg` take is the difference of two running totals.
proof fn costs_split(dive: Dive, first: Int, leg: Int) {
  require 0 <= first <= leg <= dive.legs.size
  claim dive.legs[..leg].sum(it => it.cost(dive.gear))
    == dive.legs[..first].sum(it => it.cost(dive.gear))
      + dive.legs[first..leg].sum(it => it.cost(dive.gear))

  if first < leg { costs_split(dive, first, leg - 1) }
}

proof fn tightest_decides(dive: Dive, first: Int, needed: Int) {
  require 0 <= first < dive.legs.size
  require needed
    == dive.gear.full_tank()
      - dive.legs[..first].sum(it => it.cost(dive.gear))
      - dive.tightest_from(first).1
  claim every bar: Int {
    can_leave_with(dive, first, bar) == (physics.held(dive.gear, bar) >= needed)
  }

  at = dive.tightest_from(first).0
  costs_split(dive, first, at.leg)
  prove dive.legs[first..at.leg].sum(it => it.cost(dive.gear))
      + dive.legs[at.leg].demand(dive.gear, at.second)
    == needed
  prove every leg in first..dive.legs.size {
    every second in 0..=dive.legs[leg].seconds {
      dive.legs[first..leg].sum(it => it.cost(dive.gear)) + dive.legs[leg].demand(dive.gear, second)
        <= needed
    }
  } by {
    costs_split(dive, first, leg)
    prove dive.margin(leg, second) >= dive.tightest_from(first).1
  }
}
