// The slate is the plan as the divers take it under water, where they go by their gauges.
import ./dive { Dive, Instant }
import ./gear { Diver }
import ./outlook { Outlook, Visit }
import ./plan
import ./reserve

// One diver's figures at one subject.
pub data Pressures { leaving_bar: Int, reserve_bar: Int }

pub data Row { visit: Visit, yours: Pressures, buddys: Pressures }

pub fn Row.seen_by(self, diver: Diver) -> Pressures {
  if diver == :you { @yours } else { @buddys }
}

// A row for each subject, or none if the plan isn't fit to dive by.
pub fn rows(found: Outlook) -> List<Row>? {
  if found.shortfall is not none or not found.fast_ascents.is_empty() or found.visits.is_empty() {
    return none
  }

  List.filled_by(found.visits.size, index => Row {
    visit: found.visits[index],
    yours: pressures(found.dive, plan.stay_leg(index)),
    buddys: pressures(found.dive.seen_by(:buddy), plan.stay_leg(index)),
  })
}

fn pressures(dive: Dive, stay: Int) -> Pressures {
  require 0 <= stay < dive.legs.size - 1

  Pressures {
    leaving_bar: leaving_bar(dive, stay + 1),
    reserve_bar: reserve.bar(dive.gear, dive.legs[stay].to * 100),
  }
}

// The fewest whole bar with which a diver can start leg `first`, dive the rest, and never be below
// the reserve.
pub fn leaving_bar(dive: Dive, first: Int) -> Int {
  require 0 <= first < dive.legs.size

  // Less gas now is that much less at every later moment, so the tightest of those decides.
  (_, spare) = dive.tightest_from(first)
  (dive.gas_left(Instant { leg: first, second: 0 }) - spare).ceil_div(dive.gear.gas_per_bar())
}
