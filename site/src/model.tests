// A slow, plain dive for the page to be compared with. It follows the rules in README.md one second
// at a time, and calls none of the page's functions.
import ./rules/gas { Tenths }
import ./rules/gauge { Gauge }
import ./rules/gear { Gear, Tank }
import ./rules/plan { Plan, Stop, Swim }
import ./rules/samples { ShortStop, ShortStop, plan_of }

// One diver's tank and breathing, both in tenths, with the gear that the two of them plan by.
pub data Supply { liters: Int, fill: Int, rate: Int, gauge: Gauge, gear: Gear }

// Hers, and then her buddy's.
pub fn supplies(gear: Gear) -> [Supply; 2] {
  hers = Supply {
    liters: gear.tank_liters.units,
    fill: gear.fill_bar,
    rate: gear.breathing.units,
    gauge: gear.your_gauge,
    gear,
  }

  var buddys = Supply { ..hers, rate: gear.buddy_breathing.units, gauge: gear.buddy_gauge }
  if gear.buddy_tank is some(tank) {
    (buddys.liters, buddys.fill) = (tank.liters.units, tank.fill_bar)
  }

  [hers, buddys]
}

// A piece of the profile, in meters and seconds.
pub data Stretch { from: Int, to: Int, seconds: Int, place: Text }

// The depth is in centimeters, and the rest in bar. `shown` is the gas, rounded down.
pub data Second { depth: Int, gas: F64, shown: Int, reserve: Int, place: Text }

pub fn stretches(planned: Plan) -> List<Stretch> {
  var found = List<Stretch>(), from = 0
  for stop in planned.stops {
    to = stop.depth
    found.push(Stretch { from, to, seconds: stop.swim, place: "on the way to {stop.name}" })
    found.push(Stretch { from: to, to, seconds: stop.minutes * 60, place: "with {stop.name}" })
    from = to
  }

  found + [Stretch { from, to: 0, seconds: planned.last_swim, place: "on the way to the surface" }]
}

// Pressures are in halves of a millibar, so that the mean of two depths is whole.
pub fn reserve_at(supply: Supply, depth: Int) -> Int {
  gear = supply.gear
  var exposure = (depth * 60).ceil_div(gear.ascent_limit * 100) * (2000 + depth)
  if depth > 0 { exposure += gear.sorting_minutes * 60 * (2000 + 2 * depth) }
  if depth >= 500 { exposure += gear.safety_stop_minutes * 60 * 3000 }
  rate = (gear.breathing.units + gear.buddy_breathing.units) * gear.stress.units
  gear.kept_bar + (rate * exposure).ceil_div(supply.liters * 10 * 2000 * 60)
}

// Every second of the dive, from 0 to its end.
pub fn seconds(supply: Supply, profile: [Stretch]) -> List<Second> {
  per_bar = supply.liters * 2000 * 60
  var found = List<Second>(), left = supply.fill * per_bar
  for piece in profile {
    at_start = left
    for second in (if found.is_empty() { 0 } else { 1 })..=piece.seconds {
      depth = piece.from * 100 + ((piece.to - piece.from) * 100 * second).ceil_div(piece.seconds)
      left = at_start - supply.rate * (2000 + piece.from * 100 + depth) * second
      found.push(Second {
        depth,
        gas: F64(left) / F64(per_bar),
        shown: left.floor_div(per_bar),
        reserve: reserve_at(supply, depth),
        place: piece.place,
      })
    }
  }

  found
}

pub fn first_short(supply: Supply, profile: [Stretch]) -> Int? {
  seconds(supply, profile).find_where(it => it.shown < it.reserve)
}

// The most minutes at a stop that keep all of these tanks' reserves, found by trying them.
pub fn most_minutes(tanks: [Supply], profile: [Stretch], stop: Int) -> Int {
  var tried: List<Stretch> = profile, safe = 0, step = 1
  while step > 0 {
    tried[2 * stop + 1].seconds = (safe + step) * 60
    if tanks.all(supply => first_short(supply, tried) is none) {
      (safe, step) = (safe + step, step * 2)
    } else {
      step /= 2
    }
  }

  safe
}

// The fewest bar with which a diver can leave a stop and keep the reserve, found by trying them.
pub fn least_to_leave(supply: Supply, profile: [Stretch], stop: Int) -> Int {
  var short = -1, step = 512
  while step > 0 {
    tried = Supply { ..supply, fill: short + step }
    if first_short(tried, profile[2 * stop + 2..]) is not none { short += step }
    step /= 2
  }

  short + 1
}

// The first mark that isn't under this pressure, found by counting up the gauge.
pub fn written(gauge: Gauge, bar: Int) -> Text {
  (step, unit, wanted) = match gauge {
    :one_bar => (1, "bar", F64(bar))
    :ten_bar => (10, "bar", F64(bar))
    :hundred_psi => (100, "psi", F64(bar) * 14.504)
  }

  var mark = 0
  while F64(mark) < wanted { mark += step }
  "{mark} {unit}"
}

pub fn straight_up(gear: Gear, profile: [Stretch], stop: Int) -> List<Stretch> {
  from = profile[2 * stop + 1].to
  up = Stretch { from, to: 0, seconds: (from * 60).ceil_div(gear.ascent_limit), place: "" }
  profile[..2 * stop + 2] + [up]
}

pub fn clock(time: Int) -> Text { "{time / 60}:{(time % 60).zero_pad(2)}" }

type LikelyRate = Tenths where 12 <= it <= 24
type LikelySize = Tenths where 10 <= it <= 18
type LikelyFill = Int where 180 <= it <= 232

// What a test draws to make a plan from. Most drawn gear runs short within seconds, so half of the
// plans take only its ascent limit and gauges, and have a buddy who's much like her.
pub data Sketch {
  gear: Gear,
  has_usual_tank: Bool,
  likely_buddy: (LikelyRate, (LikelySize, LikelyFill)?)?,
  first: ShortStop,
  later: List<ShortStop>,
  last_swim: Swim,
} where later.size <= 3

// Every subject is a manta ray, named for its position, as the checks expect.
pub fn as_rays(planned: Plan) -> Plan {
  stops = planned.stops.map(it => Stop { ..it, subject: :manta, name: "Ray {it.id}" })
  Plan(planned.gear, stops, planned.last_swim)
}

pub fn Sketch.plan(self) -> Plan {
  var usual = Gear {
    ascent_limit: @gear.ascent_limit,
    your_gauge: @gear.your_gauge,
    buddy_gauge: @gear.buddy_gauge,
  }

  if @likely_buddy is some((rate, tank)) {
    usual.buddy_breathing = rate
    usual.buddy_tank = tank.map(((liters, fill_bar)) => Tank { liters, fill_bar })
  }

  gear = if @has_usual_tank { usual } else { @gear }
  as_rays(plan_of(gear, [@first.row()] + @later.map(it => it.row()), @last_swim))
}
