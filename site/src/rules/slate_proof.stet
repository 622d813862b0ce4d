part of slate

// What she has now, less what's spare at the tightest moment to come, is just enough.
proof fn tightest_decides(dive: Dive, first: Int, needed: Int) {
  require 0 <= first < dive.legs.size
  require needed
    == dive.gear.full_tank()
      - dive.legs[..first].sum(it => it.cost(dive.gear))
      - dive.tightest_from(first).1
  claim every bar: Int {
    can_leave_with(dive, first, bar) == (physics.held(dive.gear, bar) >= needed)
  }
}
