// The slate is the plan as the divers take it under water, where they go by their gauges.
import ./dive { Dive, Instant }
import ./gas
import ./gauge { Gauge }
import ./gear { Diver }
import ./leg
import ./outlook { Outlook, Visit }
import ./physics
import ./plan
import ./reserve

part slate_proof

// One diver's figures at one subject, as marks on that diver's gauge and in its unit.
pub data Pressures { gauge: Gauge, leaving: Int, reserve: Int }

pub data Row { visit: Visit, yours: Pressures, buddys: Pressures }

pub fn Row.pressures_of(self, diver: Diver) -> Pressures {
  if diver == :you { @yours } else { @buddys }
}

// A row for each subject, or none if the plan isn't fit to dive by.
pub fn rows(found: Outlook) -> List<Row>? {
  claim never panics
  claim terminates

  if found.shortfall is not none or not found.fast_ascents.is_empty() or found.visits.is_empty() {
    return none
  }

  List.filled_by(found.visits.size, index => Row {
    visit: found.visits[index],
    yours: pressures(found.dive, :you, index),
    buddys: pressures(found.dive, :buddy, index),
  })
}

fn pressures(dive: Dive, diver: Diver, stop: Int) -> Pressures {
  require 0 <= stop < plan.max_stops and plan.swim_leg(stop + 1) < dive.legs.size

  (stay, next_swim) = (plan.stay_leg(stop), plan.swim_leg(stop + 1))
  (own, gauge) = (dive.seen_by(diver), dive.gear.gauge_of(diver))
  Pressures {
    gauge,
    leaving: gauge.mark_for(leaving_bar(own, next_swim)),
    reserve: gauge.mark_for(reserve.bar(own.gear, own.legs[stay].to * 100)),
  }
}

// Whether a diver who starts leg `first` with this pressure has the reserve at every second from
// then to the surface. What came before plays no part.
pub spec fn can_leave_with(dive: Dive, first: Int, bar: Int) -> Bool {
  every leg in first..dive.legs.size {
    every second in 0..=dive.legs[leg].seconds {
      physics.held(dive.gear, bar) - dive.legs[first..leg].sum(it => it.cost(dive.gear))
        >= dive.legs[leg].demand(dive.gear, second)
    }
  }
}

// The fewest whole bar with which a diver can start leg `first`, dive the rest, and never be below
// the reserve.
pub fn leaving_bar(dive: Dive, first: Int) -> gas.Bar {
  require 0 <= first < dive.legs.size
  claim every bar: Int { can_leave_with(dive, first, bar) == (bar >= result) }

  // Less gas now is that much less at every later moment, so the tightest of those decides.
  (_, spare) = dive.tightest_from(first)
  needed = dive.gas_left(Instant { leg: first, second: 0 }) - spare
  proof tightest_decides(dive, first, needed)
  needed.ceil_div(dive.gear.gas_per_bar())
}

// The harm to rule out. At any second after leaving with the slate's pressure, on any gauge, what
// the diver really has would get two of them to the surface.
pub proof fn nobody_who_leaves_in_time_runs_out(dive: Dive, gauge: Gauge, first: Int, at: Instant) {
  require dive.has(at) and 0 <= first <= at.leg

  spec bar = gauge.whole_bar(gauge.mark_for(leaving_bar(dive, first)))
  spec left = physics.held(dive.gear, bar)
    - dive.legs[first..at.leg].sum(it => physics.breathed(dive.gear, it, it.seconds))
    - physics.breathed(dive.gear, dive.legs[at.leg], at.second)
  spec depth = dive.legs[at.leg].depth_at(at.second)
  claim reserve.is_enough(dive.gear, depth, left / physics.held(dive.gear, 1))

  prove can_leave_with(dive, first, bar)
  prove dive.legs[first..at.leg].sum(it => it.cost(dive.gear))
    == dive.legs[first..at.leg].sum(it => physics.breathed(dive.gear, it, it.seconds))
  prove left / physics.held(dive.gear, 1) >= reserve.bar(dive.gear, depth)
}
