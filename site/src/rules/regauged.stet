// Two dives that differ only in their gauges get the same answer from each rule.
import ./available
import ./dive { Dive, Instant }
import ./gear { Gear }
import ./leg { Leg }
import ./pair
import ./slate

spec fn is_same_gear(a: Gear, b: Gear) -> Bool {
  Gear { ..a, your_gauge: b.your_gauge, buddy_gauge: b.buddy_gauge } == b
}

pub spec fn are_alike(a: Dive, b: Dive) -> Bool {
  a.legs == b.legs and is_same_gear(a.gear, b.gear)
}

proof fn same_demand(leg: Leg, a: Gear, b: Gear, second: Int) {
  require is_same_gear(a, b) and 0 <= second <= leg.seconds
  claim leg.demand(a, second) == leg.demand(b, second)
}

proof fn same_cost(a: Dive, b: Dive, count: Int) {
  require are_alike(a, b) and 0 <= count <= a.legs.size
  claim a.legs[..count].sum(it => it.cost(a.gear)) == b.legs[..count].sum(it => it.cost(b.gear))

  if count > 0 { same_cost(a, b, count - 1) }
}

proof fn same_margin(a: Dive, b: Dive, leg: Int, second: Int) {
  require are_alike(a, b) and 0 <= leg < a.legs.size and 0 <= second <= a.legs[leg].seconds
  claim a.margin(leg, second) == b.margin(leg, second)

  same_cost(a, b, leg)
  same_demand(a.legs[leg], a.gear, b.gear, second)
}

pub proof fn same_reading(a: Dive, b: Dive, at: Instant) {
  require are_alike(a, b) and a.has(at)
  claim a.gas_left(at) == b.gas_left(at) and a.reading(at) == b.reading(at)

  same_cost(a, b, at.leg)
}

proof fn same_first_shortfall(a: Dive, b: Dive) {
  require are_alike(a, b)
  claim a.first_shortfall() == b.first_shortfall()

  if a.first_shortfall() is some(at) { same_margin(a, b, at.leg, at.second) }
  if b.first_shortfall() is some(at) { same_margin(a, b, at.leg, at.second) }
}

proof fn same_tightest_second(leg: Leg, a: Gear, b: Gear) {
  require is_same_gear(a, b)
  claim leg.tightest_second(a) == leg.tightest_second(b)

  same_demand(leg, a, b, leg.tightest_second(a))
  same_demand(leg, a, b, leg.tightest_second(b))
}

proof fn same_tightest(a: Dive, b: Dive, first: Int) {
  require are_alike(a, b) and 0 <= first < a.legs.size
  claim a.tightest_from(first) == b.tightest_from(first)

  (in_a, in_b) = (a.tightest_from(first).0, b.tightest_from(first).0)
  same_margin(a, b, in_a.leg, in_a.second)
  same_margin(a, b, in_b.leg, in_b.second)
  same_tightest_second(a.legs[in_a.leg], a.gear, b.gear)
}

proof fn same_minutes_for_one(a: Dive, b: Dive, stay: Int) {
  require are_alike(a, b) and 0 <= stay < a.legs.size and a.legs[stay].is_level()
  claim available.minutes(a, stay) == available.minutes(b, stay)

  same_first_shortfall(a, b)
  same_tightest(a, b, stay)
}

pub proof fn same_minutes(a: Dive, b: Dive, stay: Int) {
  require are_alike(a, b) and 0 <= stay < a.legs.size and a.legs[stay].is_level()
  claim pair.minutes(a, stay) == pair.minutes(b, stay)

  same_minutes_for_one(a, b, stay)
  same_minutes_for_one(a.seen_by(:buddy), b.seen_by(:buddy), stay)
}

pub proof fn same_marks(a: Dive, b: Dive) {
  require are_alike(a, b)
  claim pair.first_shortfall(a) == pair.first_shortfall(b)
  claim pair.tightest(a) == pair.tightest(b)

  (buddy_a, buddy_b) = (a.seen_by(:buddy), b.seen_by(:buddy))
  same_first_shortfall(a, b)
  same_first_shortfall(buddy_a, buddy_b)
  same_tightest(a, b, 0)
  same_tightest(buddy_a, buddy_b, 0)
  same_reading(a, b, a.tightest_from(0).0)
  same_reading(buddy_a, buddy_b, buddy_a.tightest_from(0).0)
}

pub proof fn same_leaving_bar(a: Dive, b: Dive, first: Int) {
  require are_alike(a, b) and 0 <= first < a.legs.size
  claim slate.leaving_bar(a, first) == slate.leaving_bar(b, first)

  same_tightest(a, b, first)
  same_reading(a, b, Instant { leg: first, second: 0 })
}
