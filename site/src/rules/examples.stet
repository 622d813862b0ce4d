// Dives to start from.
import ./gear { Gear }
import ./plan { Plan, Stop }

pub table Example | title: Str {
  deep_seahorse   | "The deep seahorse"
  shallow_reef    | "A long, shallow reef"
  hurried_wreck   | "A wreck, in a hurry"
}

// The example's profile, dived with the diver's own gear.
pub fn Example.plan(self, gear: Gear) -> Plan {
  claim result.gear == gear

  match self {
    :deep_seahorse => Plan(gear, deep_seahorse, 60)
    :shallow_reef => Plan(gear, shallow_reef, 60)
    :hurried_wreck => Plan(gear, hurried_wreck, 15)
  }
}

// With the usual gear this runs a little short, so that a first visit has something to mend.
const deep_seahorse: List<Stop> = [
  Stop { id: 0, subject: :seahorse, depth: 28, swim: 180, minutes: 10 },
  Stop { id: 1, subject: :turtle, depth: 16, swim: 180, minutes: 12 },
  Stop { id: 2, subject: :clownfish, depth: 5, swim: 180, minutes: 14 },
]

const shallow_reef: List<Stop> = [
  Stop { id: 0, subject: :octopus, depth: 14, swim: 120, minutes: 10 },
  Stop { id: 1, subject: :nudibranch, depth: 10, swim: 180, minutes: 12 },
  Stop { id: 2, subject: :clownfish, depth: 7, swim: 180, minutes: 12 },
  Stop { id: 3, subject: :jellyfish, depth: 5, swim: 120, minutes: 8 },
]

const hurried_wreck: List<Stop> = [
  Stop { id: 0, subject: :wreck, depth: 32, swim: 120, minutes: 9 },
  Stop { id: 1, subject: :manta, depth: 15, swim: 60, minutes: 10 },
  Stop { id: 2, subject: :jellyfish, depth: 5, swim: 120, minutes: 5 },
]
