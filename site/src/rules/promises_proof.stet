part of promises

proof fn legs_come_in_order(dive: Dive, first: Int, second: Int) {
  require 0 <= first < dive.legs.size and 0 <= second < dive.legs.size
  claim if first < second {
    dive.start_of(first) + dive.legs[first].seconds <= dive.start_of(second)
  }

  if first + 1 < second { legs_come_in_order(dive, first, second - 1) }
}

proof fn leaves_from_its_depth(planned: Plan, dive: Dive, stop: Int) {
  require planned.is_dived_as(dive) and 0 <= stop < planned.stops.size
  claim dive.legs[swim_after(stop)].depth_at(0) == planned.stops[stop].depth * 100
}

// The rest is for the promises about choosing a gauge. Two dives that differ only in their gauges
// are alike, and get the same answer from each rule.
spec fn is_same_gear(a: Gear, b: Gear) -> Bool {
  Gear { ..a, your_gauge: b.your_gauge, buddy_gauge: b.buddy_gauge } == b
}

spec fn are_alike(a: Dive, b: Dive) -> Bool { a.legs == b.legs and is_same_gear(a.gear, b.gear) }

proof fn same_reading(a: Dive, b: Dive, at: Instant) {
  require are_alike(a, b) and a.has(at)
  claim a.gas_left(at) == b.gas_left(at) and a.reading(at) == b.reading(at)
}

proof fn same_first_shortfall(a: Dive, b: Dive) {
  require are_alike(a, b)
  claim a.first_shortfall() == b.first_shortfall()
}

proof fn same_tightest(a: Dive, b: Dive, first: Int) {
  require are_alike(a, b) and 0 <= first < a.legs.size
  claim a.tightest_from(first) == b.tightest_from(first)
}

proof fn same_minutes(a: Dive, b: Dive, stay: Int) {
  require are_alike(a, b) and 0 <= stay < a.legs.size and a.legs[stay].is_level()
  claim pair.minutes(a, stay) == pair.minutes(b, stay)
}

proof fn same_marks(a: Dive, b: Dive) {
  require are_alike(a, b)
  claim pair.first_shortfall(a) == pair.first_shortfall(b)
  claim pair.tightest(a) == pair.tightest(b)

  (buddy_a, buddy_b) = (a.seen_by(:buddy), b.seen_by(:buddy))
  same_first_shortfall(a, b)
  same_first_shortfall(buddy_a, buddy_b)
  same_tightest(a, b, 0)
  same_tightest(buddy_a, buddy_b, 0)
  same_reading(a, b, a.tightest_from(0).0)
  same_reading(buddy_a, buddy_b, buddy_a.tightest_from(0).0)
}

proof fn same_leaving_bar(a: Dive, b: Dive, first: Int) {
  require are_alike(a, b) and 0 <= first < a.legs.size
  claim slate.leaving_bar(a, first) == slate.leaving_bar(b, first)
}

proof fn same_readings(a: Dive, b: Dive, at: Instant) {
  require are_alike(a, b) and a.has(at)
  claim a.reading(at) == b.reading(at)
  claim a.seen_by(:buddy).reading(at) == b.seen_by(:buddy).reading(at)
}

proof fn same_visit(a: Dive, b: Dive, stay: Int, in_a: Visit, in_b: Visit) {
  require are_alike(a, b) and 0 <= stay < a.legs.size - 1 and a.legs[stay].is_level()
  require in_a.is_stay(a, stay) and in_b.is_stay(b, stay) and in_a.stop == in_b.stop
  claim in_a == in_b

  same_minutes(a.straight_up_from(stay), b.straight_up_from(stay), stay)
}
