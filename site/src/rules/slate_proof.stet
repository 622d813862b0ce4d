part of slate

// What she has now, less what's spare at the tightest moment to come, is just enough.
proof fn tightest_decides(dive: Dive, first: Int, needed: Int) {
  require 0 <= first < dive.legs.size
  require needed
    == dive.gear.full_tank()
      - dive.legs[..first].sum(it => it.cost(dive.gear))
      - dive.tightest_from(first).1
  claim every bar: Int {
    can_leave_with(dive, first, bar) == (physics.held(dive.gear, bar) >= needed)
  }

  // No dive needs more than 17 of the costliest legs before its tightest, and two for that one.
  claim 0 <= needed <= 19 * leg.max_cost

  spec at = dive.tightest_from(first).0
  prove dive.legs[at.leg].demand(dive.gear, at.second) <= 2 * leg.max_cost
}
