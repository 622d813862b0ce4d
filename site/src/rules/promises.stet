// What the diver can rely on, from her side: in the times on the clock and the stops of her plan.
import ./dive { Dive }
import ./outlook
import ./plan { Plan }

part promises_proof

// Wherever she looks before the mark, the gauge is at or above the reserve, and at the mark it's
// below. If there's no mark, that holds for the whole dive.
pub proof fn the_first_short_moment_is_marked(planned: Plan, time: Int) {
  require time >= 0

  spec found = outlook.of(planned)
  spec shown = found.mark_at(time).reading
  claim if found.shortfall is some(short) {
    short.reading.gas_bar < short.reading.reserve_bar
      and (time >= short.reading.time or shown.gas_bar >= shown.reserve_bar)
  } else {
    shown.gas_bar >= shown.reserve_bar
  }

  leg = found.mark_at(time).leg
  second = shown.time - found.dive.start_of(leg)
  prove 0 <= leg < found.dive.legs.size and 0 <= second <= found.dive.legs[leg].seconds
  prove (shown.gas_bar < shown.reserve_bar) == (found.dive.margin(leg, second) < 0)
  if found.dive.first_shortfall() is some(at) {
    legs_come_in_order(found.dive, at.leg, leg)
    prove time >= found.dive.start_of(at.leg) + at.second or found.dive.margin(leg, second) >= 0
  } else {
    prove found.dive.keeps_reserve(found.dive.legs.size)
    prove found.dive.margin(leg, second) >= 0
  }
}

// A swim is marked if it rises faster than the limit that she entered, and only then.
pub proof fn every_fast_ascent_is_marked(planned: Plan, swim: Int) {
  require 0 <= swim <= planned.stops.size

  spec stops = planned.stops
  spec from = if swim == 0 { 0 } else { stops[swim - 1].depth }
  spec to = if swim == stops.size { 0 } else { stops[swim].depth }
  spec seconds = if swim == stops.size { planned.last_swim } else { stops[swim].swim }
  spec is_marked = any ascent in outlook.of(planned).fast_ascents { ascent.swim == swim }
  claim is_marked == ((from - to) * 60 > planned.gear.ascent_limit * seconds)

  found = outlook.of(planned)
  leg = found.dive.legs[2 * swim]
  prove swim == 0 or found.dive.legs[2 * (swim - 1) + 1].to == from
  prove swim == stops.size or found.dive.legs[2 * swim + 1].from == to
  prove leg.from == from and leg.to == to and leg.seconds == seconds
  prove found.dive.fast_ascents().has(2 * swim)
    == ((from - to) * 60 > planned.gear.ascent_limit * seconds)
  if found.dive.fast_ascents().find(2 * swim) is some(index) {
    prove found.fast_ascents[index].swim == swim
  }
}
