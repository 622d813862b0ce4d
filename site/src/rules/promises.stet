// What the diver can rely on, from her side: in the times on the clock and the stops of her plan.
import ./available { differs_only_at }
import ./dive { Dive }
import ./outlook { Turn }
import ./plan { Plan }

part promises_proof

// Wherever she looks before the mark, the gauge is at or above the reserve, and at the mark it's
// below. If there's no mark, that holds for the whole dive.
pub proof fn the_first_short_moment_is_marked(planned: Plan, time: Int) {
  require time >= 0

  spec found = outlook.of(planned)
  spec shown = found.mark_at(time).reading
  claim if found.shortfall is some(short) {
    short.reading.gas_bar < short.reading.reserve_bar
      and (time >= short.reading.time or shown.gas_bar >= shown.reserve_bar)
  } else {
    shown.gas_bar >= shown.reserve_bar
  }

  leg = found.mark_at(time).leg
  if found.dive.first_shortfall() is some(at) { legs_come_in_order(found.dive, at.leg, leg) }
}

// A swim is marked if it rises faster than the limit that she entered, and only then.
pub proof fn every_fast_ascent_is_marked(planned: Plan, swim: Int) {
  require 0 <= swim <= planned.stops.size

  spec stops = planned.stops
  spec from = if swim == 0 { 0 } else { stops[swim - 1].depth }
  spec to = if swim == stops.size { 0 } else { stops[swim].depth }
  spec seconds = if swim == stops.size { planned.last_swim } else { stops[swim].swim }
  spec is_marked = any ascent in outlook.of(planned).fast_ascents { ascent.swim == swim }
  claim is_marked == ((from - to) * 60 > planned.gear.ascent_limit * seconds)

  found = outlook.of(planned)
  prove found.dive.fast_ascents().has(2 * swim)
    == ((from - to) * 60 > planned.gear.ascent_limit * seconds)
}

// "N min available": with the rest of the plan unchanged, any stay up to N minutes keeps the
// reserve for the whole dive, and none that's a minute longer does.
pub proof fn the_available_minutes_are_safe(planned: Plan, stop: Int, changed: Dive) {
  require 0 <= stop < planned.stops.size
  require differs_only_at(outlook.of(planned).dive, changed, 2 * stop + 1)

  spec most = outlook.of(planned).visits[stop].available
  spec seconds = changed.legs[2 * stop + 1].seconds
  claim if most >= 1 and seconds <= most * 60 { changed.keeps_reserve(changed.legs.size) }
  claim if seconds >= (most + 1) * 60 { not changed.keeps_reserve(changed.legs.size) }

  available.covers_every_length(outlook.of(planned).dive, 2 * stop + 1, changed)
}

// "Or N min, if you go straight up from here": the same, for a dive that ends with that subject.
pub proof fn going_straight_up_is_safe(planned: Plan, stop: Int, changed: Dive) {
  require 0 <= stop < planned.stops.size
  require outlook.of(planned).dive.goes_straight_up_as(changed, 2 * stop + 1)

  spec most = outlook.of(planned).visits[stop].available_if_last
  spec seconds = changed.legs[2 * stop + 1].seconds
  claim if most >= 1 and seconds <= most * 60 { changed.keeps_reserve(changed.legs.size) }
  claim if seconds >= (most + 1) * 60 { not changed.keeps_reserve(changed.legs.size) }

  shortened = outlook.of(planned).dive.straight_up_from(2 * stop + 1)
  available.covers_every_length(shortened, 2 * stop + 1, changed)
}

// "Turn back by", for a plan that holds: leaving the last subject at any second up to that time
// keeps the reserve all the way to the surface, and leaving a minute or more after it doesn't.
pub proof fn turning_back_in_time_is_safe(planned: Plan, turn: Int, changed: Dive) {
  require outlook.of(planned).shortfall is none and outlook.of(planned).turn()?.time == turn
  require differs_only_at(outlook.of(planned).dive, changed, 2 * planned.stops.size - 1)

  spec stay = 2 * planned.stops.size - 1
  spec leaves = outlook.of(planned).dive.start_of(stay) + changed.legs[stay].seconds
  claim if leaves <= turn { changed.keeps_reserve(changed.legs.size) }
  claim if leaves >= turn + 60 { not changed.keeps_reserve(changed.legs.size) }

  // The plan itself leaves in time.
  claim outlook.of(planned).dive.start_of(stay + 1) <= turn

  found = outlook.of(planned)
  last = found.visits[planned.stops.size - 1]
  prove last.is_stay(found.dive, stay)
  prove turn == found.dive.start_of(stay) + last.available * 60
  available.covers_every_length(found.dive, stay, found.dive)
  available.covers_every_length(found.dive, stay, changed)

  // With no minutes available she turns as she arrives, which is what the plan does already.
  prove if last.available == 0 and leaves <= turn { changed == found.dive }
}

// "Turn back by", for a plan that runs short: she's with that subject then, and going straight up
// at any second of the stay until then keeps the reserve all the way to the surface.
pub proof fn turning_back_early_is_safe(planned: Plan, turn: Turn, changed: Dive) {
  require outlook.of(planned).shortfall is not none and outlook.of(planned).turn() == turn

  spec found = outlook.of(planned)
  spec visit = found.visits[turn.stop]
  spec stay = 2 * turn.stop + 1
  claim visit.arrives <= turn.time <= visit.leaves
  claim if found.dive.goes_straight_up_as(changed, stay)
      and visit.arrives + changed.legs[stay].seconds <= turn.time {
    changed.keeps_reserve(changed.legs.size)
  }

  // If that subject has minutes available, so does going on from there as planned.
  claim if visit.available > 0
      and differs_only_at(found.dive, changed, stay)
      and visit.arrives + changed.legs[stay].seconds <= turn.time {
    changed.keeps_reserve(changed.legs.size)
  }

  // No later subject has a minute to give.
  claim every later in turn.stop + 1..found.visits.size {
    found.visits[later].available_if_last == 0
  }

  the_warnings_agree_with_the_mark(planned, turn.stop)
  if found.dive.goes_straight_up_as(changed, stay) {
    going_straight_up_is_safe(planned, turn.stop, changed)
  }

  if differs_only_at(found.dive, changed, stay) {
    the_available_minutes_are_safe(planned, turn.stop, changed)
  }
}

// A plan that runs short warns of every subject. One that holds warns only of those with no
// minutes.
pub proof fn the_warnings_agree_with_the_mark(planned: Plan, stop: Int) {
  require 0 <= stop < planned.stops.size

  spec found = outlook.of(planned)
  spec visit = found.visits[stop]
  claim visit.is_too_long() == (found.shortfall is not none or visit.available == 0)

  available.covers_every_length(found.dive, 2 * stop + 1, found.dive)
}
