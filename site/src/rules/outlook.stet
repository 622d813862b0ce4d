// Everything that the page says about a plan, worked out once each time that the plan changes.
import ./available { Minutes }
import ./dive { Dive, Instant, Reading, Time }
import ./gas
import ./gear { Diver }
import ./leg { Cost, Leg }
import ./numbering { stay_at, swim_to }
import ./pair
import ./physics
import ./plan { Plan, Stop }

// A stop, with its place in the dive. Times are in seconds from the start.
pub data Visit {
  stop: Stop,
  arrives: Time,
  leaves: Time,
  // What a minute takes from her own tank.
  gas_per_minute: Cost,
  // The minutes that fit in both tanks, with the rest of the plan as it is.
  available: Minutes,
  // Whose tank allows fewer of those than the other does.
  limited_by: Diver?,
  // The minutes that would fit if they went up from here, at the ascent limit.
  available_if_last: Minutes,
}

pub data FastAscent { swim: Int, starts: Time, leg: Leg } where leg.seconds > 0

// Her reading and her buddy's at one second, and the leg that they're taken on.
pub data Mark { leg: Int, yours: Reading, buddys: Reading }

// The two divers are together, so their readings have the same time and depth.
pub fn Mark.time(self) -> Time { @yours.time }

pub fn Mark.depth(self) -> gas.Centimeters { @yours.depth }

pub fn Mark.reading_of(self, diver: Diver) -> Reading {
  if diver == :you { @yours } else { @buddys }
}

pub fn Mark.is_short(self, diver: Diver) -> Bool { @reading_of(diver).spare_bar() < 0 }

pub type WhoIsShort = only(Diver) | both

// Whose gas is below the reserve, if this mark is a shortfall.
pub fn Mark.who_is_short(self) -> WhoIsShort {
  claim if @is_short(:you) or @is_short(:buddy) {
    every diver: Diver {
      @is_short(diver) == (result == :both or result == :only(diver))
    }
  }

  if not @is_short(:buddy) { return :only(:you) }
  if not @is_short(:you) { return :only(:buddy) }
  :both
}

// Whether a mark has the figures of this second of the dive.
pub spec fn Mark.is_at(self, dive: Dive, at: Instant) -> Bool {
  dive.has(at)
    and @leg == at.leg
    and @yours == dive.reading(at)
    and @buddys == dive.seen_by(:buddy).reading(at)
}

pub data Outlook {
  dive: Dive,
  visits: List<Visit>,
  fast_ascents: List<FastAscent>,
  shortfall: Mark?,
  tightest: Mark,
} where visits.size <= plan.max_stops and dive.legs.size == plan.leg_count(visits.size)

pub fn of(planned: Plan) -> Outlook {
  // Every plan gets an answer, whether it was entered, saved or linked.
  claim never panics
  claim terminates

  // The dive that's checked is the planned one, with the gear that was entered.
  spec checked = result.dive
  claim planned.is_dived_as(checked)

  // The shortfall is marked if there is one, on its own leg and with the figures of that second.
  claim (result.shortfall is none) == pair.keeps_both_reserves(checked)
  claim if pair.first_shortfall(checked) is some(at) {
    result.shortfall is some(short) and short.is_at(checked, at)
  }

  claim result.tightest.is_at(checked, pair.tightest(checked))

  // Each fast ascent is marked once, from its start, and names the swim that would slow it down.
  claim result.fast_ascents.size == checked.fast_ascents().size
  claim every index, leg in checked.fast_ascents() {
    result.fast_ascents[index].leg == checked.legs[leg]
      and result.fast_ascents[index].starts == checked.start_of(leg)
      and swim_to(result.fast_ascents[index].swim) == leg
  }

  claim result.visits.size == planned.stops.size
  claim every index, found in result.visits {
    found.stop == planned.stops[index] and found.is_stay(checked, stay_at(index))
  }

  dive = planned.dive()
  Outlook {
    dive,
    visits: List.filled_by(
      planned.stops.size,
      index => visit(dive, plan.stay_leg(index), planned.stops[index]),
    ),
    fast_ascents: dive.fast_ascents().map(leg => fast_ascent(dive, leg)),
    shortfall: pair.first_shortfall(dive).map(at => mark(dive, at)),
    tightest: mark(dive, pair.tightest(dive)),
  }
}

// Whether a visit has the times, the gas and the minutes of the level leg `stay`.
pub spec fn Visit.is_stay(self, dive: Dive, stay: Int) -> Bool {
  depth = dive.legs[stay].from
  @arrives == dive.start_of(stay)
    and @leaves == dive.start_of(stay + 1)
    and @gas_per_minute
      == physics.breathed(dive.gear, Leg { from: depth, to: depth, seconds: 60 }, 60)
    and (@available, @limited_by) == pair.minutes(dive, stay)
    and @available_if_last == pair.minutes(dive.straight_up_from(stay), stay).0
}

fn visit(dive: Dive, stay: Int, stop: Stop) -> Visit {
  require 0 <= stay < dive.legs.size - 1 and dive.legs[stay].is_level()

  (minutes, limited_by) = pair.minutes(dive, stay)
  Visit {
    stop,
    arrives: dive.start_of(stay),
    leaves: dive.start_of(stay + 1),
    gas_per_minute: gas_per_minute(dive, stop.depth),
    available: minutes,
    limited_by,
    available_if_last: pair.minutes(dive.straight_up_from(stay), stay).0,
  }
}

pub fn gas_per_minute(dive: Dive, depth: gas.Meters) -> Cost {
  Leg { from: depth, to: depth, seconds: 60 }.cost(dive.gear)
}

fn fast_ascent(dive: Dive, leg: Int) -> FastAscent {
  FastAscent { swim: plan.stop_of(leg), starts: dive.start_of(leg), leg: dive.legs[leg] }
}

fn mark(dive: Dive, at: Instant) -> Mark {
  Mark { leg: at.leg, yours: dive.reading(at), buddys: dive.seen_by(:buddy).reading(at) }
}

// A subject with no minutes to give counts too, even if none are planned.
pub fn Visit.is_too_long(self) -> Bool { @stop.minutes > @available or @available == 0 }

pub fn Visit.gas(self) -> gas.Amount { @gas_per_minute * @stop.minutes }

// When she has to start up, and the position of the stop that she's at then.
pub data Turn { stop: Int, time: Int }

// If the plan holds, that's the end of the last subject's available minutes. If it runs short, she
// goes straight up from the last subject that she can spend a minute with, if there is one.
pub fn Outlook.turn(self) -> Turn? {
  claim never panics
  claim (result is none) == @visits.all(it => @shortfall is not none and it.available_if_last == 0)
  claim if result is some(turn) { 0 <= turn.stop < @visits.size }

  if @shortfall is none {
    last = try @visits.last()
    return Turn { stop: @visits.size - 1, time: last.arrives + last.available * 60 }
  }

  stop = try @visits.find_last_where(it => it.available_if_last > 0)
  last = @visits[stop]

  // If a shorter stay would mend the plan, the time suits the planned way up as well.
  minutes = if last.available > 0 { last.available } else { last.stop.minutes }
  Turn { stop, time: last.arrives + min(minutes, last.available_if_last) * 60 }
}

// The time that the chart marks: the first second below either reserve, or else the turn.
pub fn Outlook.marked_time(self) -> Int? {
  claim never panics
  claim result == if @shortfall is some(short) { some(short.time()) } else { @turn()?.time }

  if @shortfall is some(short) { return short.time() }
  @turn()?.time
}

// The mark for a time in the dive. A time outside the dive gives its start or its end.
pub fn Outlook.mark_at(self, time: Int) -> Mark {
  claim never panics
  claim terminates

  claim result.time() == time.clamp(0, @dive.duration())
  claim 0 <= result.leg < @dive.legs.size

  // It has the figures of that second.
  spec at = Instant { leg: result.leg, second: result.time() - @dive.start_of(result.leg) }
  claim result.is_at(@dive, at)

  var leg = 0, second = max(0, time)
  while leg + 1 < @dive.legs.size and second > @dive.legs[leg].seconds {
    invariant @dive.start_of(leg) + second == max(0, time)

    second -= @dive.legs[leg].seconds
    leg += 1
  }

  mark(@dive, Instant { leg, second: min(second, @dive.legs[leg].seconds) })
}
