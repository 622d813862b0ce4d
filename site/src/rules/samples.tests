// The gear and the plans that the tests share. Nothing here needs a browser.
import ./examples { Example }
import ./gear { Gear, Tank }
import ./plan { Plan, Stay, Stop, StopDepth, StopId, Subject, Swim }

// Two divers share 200 bar in 10 liters at (20 + 20) × 1.5 = 60 liters a minute. So the reserve is
// 106 bar at 30 m, 58 bar at 10 m and 50 bar at 5 m.
pub const round_gear = Gear {
  tank_liters: 10,
  breathing: 20,
  buddy_breathing: 20,
  ascent_limit: 10,
}

// Most of the tests' figures are worked out by hand from this plan. The swims take 10, 12 and 4
// bar. A minute takes 8 bar with the seahorse, and 4 bar with the turtle.
pub fn round_plan(seahorse: Stay, turtle: Stay, last_swim: Swim = 80) -> Plan {
  stops: List<Stop> = [
    Stop { id: 0, subject: :seahorse, depth: 30, swim: 120, minutes: seahorse },
    Stop { id: 1, subject: :turtle, depth: 10, swim: 120, minutes: turtle },
  ]

  Plan(round_gear, stops, last_swim)
}

// Each row is a stop's swim, stay and depth. The subjects are a seahorse, a wreck, an octopus and
// so on, in the order of their table.
pub fn plan_of(gear: Gear, rows: [(Int, Int, Int)], last_swim: Swim) -> Plan {
  var stops = List<Stop>()
  for id, (swim, minutes, depth) in rows {
    stops.push(Stop {
      id: StopId(id),
      subject: Subject.all[id],
      depth: StopDepth(depth),
      swim: Swim(swim),
      minutes: Stay(minutes),
    })
  }

  Plan(gear, stops, last_swim)
}

// A generated stay is this short, so that the dive is quick to check.
type ShortStay = Int where 0 <= it <= 20
pub data ShortStop { swim: Swim, minutes: ShortStay, depth: StopDepth }

pub fn ShortStop.row(self) -> (Int, Int, Int) { (@swim, @minutes, @depth) }

pub fn first_plan() -> Plan { Example.deep_seahorse.plan(Gear {}) }

// Her buddy breathes more than she does, and has a bigger tank to make up for it.
pub fn reef_with_a_big_tank() -> Plan {
  gear = Gear { buddy_breathing: 24, buddy_tank: Tank { liters: 15, fill_bar: 200 } }
  plan_of(gear, [(180, 8, 28), (180, 10, 16), (180, 8, 5)], 60)
}

// Her buddy breathes less than she does, from a smaller tank.
pub fn deep_subject_last() -> Plan {
  gear = Gear { buddy_breathing: 14, buddy_tank: Tank { liters: 10, fill_bar: 200 } }
  plan_of(gear, [(60, 10, 10), (120, 5, 30)], 200)
}

// The seconds of each swim, with the one to the surface last.
pub fn swims_of(planned: Plan) -> List<Int> {
  planned.stops.map(it => Int(it.swim)) + [Int(planned.last_swim)]
}
