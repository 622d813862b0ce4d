part of promises

proof fn legs_come_in_order(dive: Dive, first: Int, second: Int) {
  require 0 <= first < dive.legs.size and 0 <= second < dive.legs.size
  claim if first < second {
    dive.start_of(first) + dive.legs[first].seconds <= dive.start_of(second)
  }

  if first + 1 < second { legs_come_in_order(dive, first, second - 1) }
}

proof fn same_readings(a: Dive, b: Dive, at: Instant) {
  require regauged.are_alike(a, b) and a.has(at)
  claim a.reading(at) == b.reading(at)
  claim a.seen_by(:buddy).reading(at) == b.seen_by(:buddy).reading(at)
}

proof fn same_visit(a: Dive, b: Dive, stay: Int, in_a: Visit, in_b: Visit) {
  require regauged.are_alike(a, b) and 0 <= stay < a.legs.size - 1 and a.legs[stay].is_level()
  require in_a.is_stay(a, stay) and in_b.is_stay(b, stay) and in_a.stop == in_b.stop
  claim in_a == in_b

  regauged.same_minutes(a.straight_up_from(stay), b.straight_up_from(stay), stay)
}
