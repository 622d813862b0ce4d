// What the diver can rely on, from her side: in the times on the clock and the stops of her plan.
import ./available { differs_only_at }
import ./dive { Dive, Instant }
import ./gas { Centimeters }
import ./gear { Diver, Gear }
import ./numbering { last_stay, stay_at, swim_after, swim_to, swim_up }
import ./outlook { Turn, Visit }
import ./pair { keeps_both_reserves }
import ./physics
import ./plan { Plan }
import ./reserve
import ./slate

part promises_proof

// Wherever they look before the mark, each gauge is at or above its reserve, and at the mark one of
// them is below. If there's no mark, that holds for the whole dive.
pub proof fn the_first_short_moment_is_marked(planned: Plan, time: Int, diver: Diver) {
  require time >= 0

  spec found = outlook.of(planned)
  spec shown = found.mark_at(time).reading_of(diver)
  claim if found.shortfall is some(short) {
    (short.yours.gas_bar < short.yours.reserve_bar
        or short.buddys.gas_bar < short.buddys.reserve_bar)
      and (time >= short.time() or shown.gas_bar >= shown.reserve_bar)
  } else {
    shown.gas_bar >= shown.reserve_bar
  }

  leg = found.mark_at(time).leg
  if pair.first_shortfall(found.dive) is some(at) { legs_come_in_order(found.dive, at.leg, leg) }
}

// "With N bar to spare": neither gauge is ever closer to its reserve than that.
pub proof fn the_closest_margin_is_the_smallest(planned: Plan, time: Int, diver: Diver) {
  spec found = outlook.of(planned)
  spec shown = found.mark_at(time).reading_of(diver)
  claim shown.gas_bar - shown.reserve_bar
    >= min(found.tightest.yours.spare_bar(), found.tightest.buddys.spare_bar())

  mark = found.mark_at(time)
  at = Instant { leg: mark.leg, second: mark.time() - found.dive.start_of(mark.leg) }

  // Each tank has its own tightest second, and the closer of the two is the one that's shown.
  pair.tightest_spares_least(found.dive, at)
  pair.tightest_spares_least(found.dive.seen_by(:buddy), at)
}

// Her buddy's reserve is for the same shared ascent, so it's what hers would be in a tank that
// size.
pub proof fn they_share_one_ascent(gear: Gear, depth: Centimeters) {
  claim reserve.bar(gear.seen_by(:buddy), depth)
    == reserve.bar(Gear { ..gear, tank_liters: gear.tank_of(:buddy).liters }, depth)
}

// With the same tank, fill and breathing rate, every figure is the one for her tank alone.
pub proof fn a_matching_buddy_changes_nothing(planned: Plan) {
  require planned.gear.tank_of(:buddy) == planned.gear.tank_of(:you)
  require planned.gear.buddy_breathing == planned.gear.breathing

  spec found = outlook.of(planned)
  spec hers = found.dive
  claim hers.seen_by(:buddy) == hers
  claim found.shortfall?.yours == hers.first_shortfall().map(at => hers.reading(at))
  claim found.tightest.yours == hers.reading(hers.tightest_from(0).0)
  claim every index, visit in found.visits {
    stay = stay_at(index)
    visit.available == available.minutes(hers, stay)
      and visit.available_if_last == available.minutes(hers.straight_up_from(stay), stay)
      and visit.limited_by is none
  }
}

// A swim is marked if it rises faster than the limit that she entered, and only then.
pub proof fn every_fast_ascent_is_marked(planned: Plan, swim: Int) {
  require 0 <= swim <= planned.stops.size

  spec stops = planned.stops
  spec from = if swim == 0 { 0 } else { stops[swim - 1].depth }
  spec to = if swim == stops.size { 0 } else { stops[swim].depth }
  spec seconds = if swim == stops.size { planned.last_swim } else { stops[swim].swim }
  spec is_marked = any ascent in outlook.of(planned).fast_ascents { ascent.swim == swim }
  claim is_marked == ((from - to) * 60 > planned.gear.ascent_limit * seconds)

  found = outlook.of(planned)
  prove found.dive.fast_ascents().has(swim_to(swim))
    == ((from - to) * 60 > planned.gear.ascent_limit * seconds)
}

// "N min available": with the rest of the plan unchanged, any stay up to N minutes keeps both
// reserves for the whole dive, and none that's a minute longer does.
pub proof fn the_available_minutes_are_safe(planned: Plan, stop: Int, changed: Dive) {
  require 0 <= stop < planned.stops.size
  require differs_only_at(outlook.of(planned).dive, changed, stay_at(stop))

  spec most = outlook.of(planned).visits[stop].available
  spec seconds = changed.legs[stay_at(stop)].seconds
  claim if most >= 1 and seconds <= most * 60 { keeps_both_reserves(changed) }
  claim if seconds >= (most + 1) * 60 { not keeps_both_reserves(changed) }

  pair.covers_every_length(outlook.of(planned).dive, stay_at(stop), changed)
}

// "Or N min, if you go straight up from here": the same, for a dive that ends with that subject.
pub proof fn going_straight_up_is_safe(planned: Plan, stop: Int, changed: Dive) {
  require 0 <= stop < planned.stops.size
  require outlook.of(planned).dive.goes_straight_up_as(changed, stay_at(stop))

  spec most = outlook.of(planned).visits[stop].available_if_last
  spec seconds = changed.legs[stay_at(stop)].seconds
  claim if most >= 1 and seconds <= most * 60 { keeps_both_reserves(changed) }
  claim if seconds >= (most + 1) * 60 { not keeps_both_reserves(changed) }

  shortened = outlook.of(planned).dive.straight_up_from(stay_at(stop))
  pair.covers_every_length(shortened, stay_at(stop), changed)
}

// "Turn back by", for a plan that holds: leaving the last subject at any second up to that time
// keeps both reserves all the way to the surface, and leaving a minute or more after it doesn't.
pub proof fn turning_back_in_time_is_safe(planned: Plan, turn: Int, changed: Dive) {
  require outlook.of(planned).shortfall is none and outlook.of(planned).turn()?.time == turn
  require differs_only_at(outlook.of(planned).dive, changed, last_stay(planned))

  spec stay = last_stay(planned)
  spec leaves = outlook.of(planned).dive.start_of(stay) + changed.legs[stay].seconds
  claim if leaves <= turn { keeps_both_reserves(changed) }
  claim if leaves >= turn + 60 { not keeps_both_reserves(changed) }

  // The plan itself leaves in time.
  claim outlook.of(planned).dive.start_of(swim_up(planned)) <= turn

  found = outlook.of(planned)
  last = found.visits[planned.stops.size - 1]
  prove last.is_stay(found.dive, stay)
  prove turn == found.dive.start_of(stay) + last.available * 60
  pair.covers_every_length(found.dive, stay, found.dive)
  pair.covers_every_length(found.dive, stay, changed)

  // With no minutes available she turns as she arrives, which is what the plan does already.
  prove if last.available == 0 and leaves <= turn { changed == found.dive }
}

// "Turn back by", for a plan that runs short: she's with that subject then, and going straight up
// at any second of the stay until then keeps both reserves all the way to the surface.
pub proof fn turning_back_early_is_safe(planned: Plan, turn: Turn, changed: Dive) {
  require outlook.of(planned).shortfall is not none and outlook.of(planned).turn() == turn

  spec found = outlook.of(planned)
  spec visit = found.visits[turn.stop]
  spec stay = stay_at(turn.stop)
  claim visit.arrives <= turn.time <= visit.leaves
  claim if found.dive.goes_straight_up_as(changed, stay)
      and visit.arrives + changed.legs[stay].seconds <= turn.time {
    keeps_both_reserves(changed)
  }

  // If that subject has minutes available, so does going on from there as planned.
  claim if visit.available > 0
      and differs_only_at(found.dive, changed, stay)
      and visit.arrives + changed.legs[stay].seconds <= turn.time {
    keeps_both_reserves(changed)
  }

  // No later subject has a minute to give.
  claim every later in turn.stop + 1..found.visits.size {
    found.visits[later].available_if_last == 0
  }

  the_warnings_agree_with_the_mark(planned, turn.stop)
  if found.dive.goes_straight_up_as(changed, stay) {
    going_straight_up_is_safe(planned, turn.stop, changed)
  }

  if differs_only_at(found.dive, changed, stay) {
    the_available_minutes_are_safe(planned, turn.stop, changed)
  }
}

// A plan that runs short warns of every subject. One that holds warns only of those with no
// minutes.
pub proof fn the_warnings_agree_with_the_mark(planned: Plan, stop: Int) {
  require 0 <= stop < planned.stops.size

  spec found = outlook.of(planned)
  spec visit = found.visits[stop]
  claim visit.is_too_long() == (found.shortfall is not none or visit.available == 0)

  pair.covers_every_length(found.dive, stay_at(stop), found.dive)
}

// There's a slate exactly when the plan has a subject, keeps both reserves and has no fast ascent.
pub proof fn only_a_sound_plan_gets_a_slate(planned: Plan) {
  spec found = outlook.of(planned)
  spec is_hurried = any leg in found.dive.legs {
    (leg.from - leg.to) * 60 > planned.gear.ascent_limit * leg.seconds
  }

  claim (slate.rows(found) is not none)
    == (planned.stops.size > 0 and keeps_both_reserves(found.dive) and not is_hurried)

  fast = found.dive.fast_ascents()
  prove if fast.size > 0 { fast.has(fast[0]) and is_hurried }
}

// Both of a diver's pressures are marks on that diver's gauge. A diver who leaves a subject with
// the needle at the slate's pressure or above, and dives the rest as planned, is never below the
// reserve from then on. One who leaves with the whole bar of a lower mark is.
pub proof fn the_leaving_pressures_are_safe(
  planned: Plan,
  rows: List<slate.Row>,
  stop: Int,
  diver: Diver,
  needle: Int,
) {
  require slate.rows(outlook.of(planned)) == rows and 0 <= stop < planned.stops.size

  spec found = outlook.of(planned)
  claim rows.size == planned.stops.size and rows[stop].visit == found.visits[stop]

  spec own = found.dive.seen_by(diver)
  spec shown = rows[stop].pressures_of(diver)
  spec gauge = if diver == :you { planned.gear.your_gauge } else { planned.gear.buddy_gauge }
  claim shown.gauge == gauge and gauge.has_mark(shown.leaving) and gauge.has_mark(shown.reserve)

  spec bar = gauge.whole_bar(needle)
  claim if needle >= shown.leaving or gauge.has_mark(needle) {
    slate.can_leave_with(own, swim_after(stop), bar) == (needle >= shown.leaving)
  }

  // The reserve is the lowest mark that covers it. On a gauge of 1 bar, that's the reserve itself.
  spec reserve_bar = reserve.bar(own.gear, planned.stops[stop].depth * 100)
  claim if gauge.has_mark(needle) { (bar >= reserve_bar) == (needle >= shown.reserve) }

  // A gauge that's falling during the stay comes to the leaving pressure no later than the reserve.
  claim shown.leaving >= shown.reserve

  spec least = slate.leaving_bar(own, swim_after(stop))
  prove shown.leaving == gauge.mark_for(least)
  prove slate.can_leave_with(own, swim_after(stop), least)
  leaves_from_its_depth(planned, found.dive, stop)
  prove physics.held(own.gear, least) >= own.legs[swim_after(stop)].demand(own.gear, 0)
  prove least >= reserve_bar and gauge.whole_bar(shown.leaving) >= least
}

// Choosing a gauge changes none of the figures that the page is given, at any second of the dive.
pub proof fn a_gauge_changes_no_figure(before: Plan, after: Plan, diver: Diver, at: Instant) {
  require has_only_another_gauge(before, after, diver)

  spec was = outlook.of(before)
  spec now = outlook.of(after)
  claim now.dive.legs == was.dive.legs and now.fast_ascents == was.fast_ascents
  claim now.visits == was.visits
  claim now.shortfall == was.shortfall and now.tightest == was.tightest
  claim if was.dive.has(at) {
    every whose: Diver {
      now.dive.seen_by(whose).reading(at) == was.dive.seen_by(whose).reading(at)
    }
  }

  prove are_alike(was.dive, now.dive)
  prove every index, visit in now.visits { visit == was.visits[index] } by {
    same_visit(was.dive, now.dive, stay_at(index), was.visits[index], visit)
  }

  same_marks(was.dive, now.dive)
  if pair.first_shortfall(was.dive) is some(short) { same_readings(was.dive, now.dive, short) }
}

// Nor does it make or take away a slate, or change its times or the other diver's pressures.
pub proof fn a_gauge_changes_only_its_own_pressures(
  before: Plan,
  after: Plan,
  diver: Diver,
  stop: Int,
) {
  require has_only_another_gauge(before, after, diver) and 0 <= stop < before.stops.size

  spec other = if diver == :you { Diver.buddy } else { Diver.you }
  spec was = slate.rows(outlook.of(before))
  spec now = slate.rows(outlook.of(after))
  claim (now is none) == (was is none)
  claim if (was, now) is (some(old_rows), some(rows)) {
    rows[stop].visit == old_rows[stop].visit
      and rows[stop].pressures_of(other) == old_rows[stop].pressures_of(other)
  }

  a_gauge_changes_no_figure(before, after, diver, Instant { leg: 0, second: 0 })
  (a, b) = (outlook.of(before).dive.seen_by(other), outlook.of(after).dive.seen_by(other))
  same_leaving_bar(a, b, swim_after(stop))
}

spec fn has_only_another_gauge(before: Plan, after: Plan, diver: Diver) -> Bool {
  after.gear == before.gear.with_gauge(diver, after.gear.gauge_of(diver))
    and after.stops == before.stops
    and after.last_swim == before.last_swim
}
