import ./gear { Gear }
import ./samples { plan_of, round_gear, round_plan }

test "each visit has its times, and its minutes with and without the rest of the plan" {
  visits = of(round_plan(10, 15, last_swim: 45)).visits
  expect visits.map(it => (it.arrives, it.leaves)) == [(120, 720), (840, 1740)]
  expect visits.map(it => (it.available, it.available_if_last)) == [(7, 10), (9, 9)]
  expect visits.map(it => gas.liters_rounded_up(it.gas())) == [800, 600]
}

test "the shortfall and the fast ascent are placed in the dive's time" {
  found = of(round_plan(10, 15, last_swim: 45))

  // She reaches the turtle with 98 bar, which is 10 minutes above the reserve of 58.
  reading = Reading { time: 840 + 601, depth: 1000, gas_bar: 57, reserve_bar: 58 }
  expect found.shortfall == Mark { leg: 3, yours: reading, buddys: reading }
  expect found.fast_ascents.map(it => (it.swim, it.starts)) == [(2, 1740)]
}

test "lingering deep brings the turn forward, until the plan runs into it" {
  var planned = round_plan(10, 15, last_swim: 45)
  planned.apply(:minutes(0, 5))
  expect of(planned).shortfall is none and of(planned).marked_time() == 540 + 19 * 60
  planned.apply(:minutes(0, 10))
  expect of(planned).marked_time() == 840 + 601
  expect of(Plan(round_gear, [], 60)).marked_time() is none
}

test "a plan that holds with no minute for its last subject turns back as she arrives" {
  // She reaches the turtle at 35:30 with 60 bar. The reserve is 58, and a minute takes 4.
  stops: List<Stop> = [
    Stop { id: 0, subject: :seahorse, depth: 10, swim: 120, minutes: 33 },
    Stop { id: 1, subject: :turtle, depth: 10, swim: 30, minutes: 0 },
  ]

  found = of(Plan(round_gear, stops, 60))
  expect found.shortfall is none and found.visits[1].available == 0
  expect found.marked_time() == 120 + 33 * 60 + 30
}

test "a time outside the dive gives its start or its end" {
  found = of(round_plan(10, 15, last_swim: 45))
  expect found.mark_at(-5).time() == 0 and found.mark_at(9999).time() == 1785
}

type BriefStay = Int where 0 <= it <= 25
type BriefSwim = Int where 15 <= it <= 120
data BriefStop { swim: BriefSwim, minutes: BriefStay, depth: plan.StopDepth }

fn BriefStop.row(self) -> (Int, Int, Int) { (@swim, @minutes, @depth) }

test "the shortfall is the first time that either reading shows less gas than reserve" (
  gear: Gear,
  stops: [BriefStop; 2],
  last: BriefSwim,
) {
  found = of(plan_of(gear, stops.map(it => it.row()), last))
  var first: Int? = none
  for time in 0..=found.dive.duration() {
    shown = found.mark_at(time)
    expect shown.time() == time
    if [shown.yours, shown.buddys].any(it => it.gas_bar < it.reserve_bar) {
      first = time
      break
    }
  }

  expect found.shortfall?.time() == first
}

test "a visit's available minutes keep both reserves, and one more doesn't" (
  gear: Gear,
  stops: [BriefStop; 3],
  last: BriefSwim,
) {
  planned = plan_of(gear, stops.map(it => it.row()), last)
  for visit in of(planned).visits {
    for minutes in max(1, visit.available)..=min(visit.available + 1, plan.max_stay) {
      var changed = copy planned
      changed.apply(:minutes(visit.stop.id, minutes))
      holds = Diver.all.all(diver => changed.dive().seen_by(diver).first_shortfall() is none)
      expect holds == (minutes == visit.available)
    }
  }
}

test "the gear that lasts longest, and the gear that runs out soonest, both get an answer" {
  stops: List<Stop> = [Stop { id: 0, subject: :jellyfish, depth: 1, swim: 15, minutes: 90 }]

  // She arrives with 11,998.7 of 12,000 liters, and keeps 1 bar, or 40. A minute takes 5.5.
  lasting = Gear {
    tank_liters: 40,
    fill_bar: 300,
    breathing: 5,
    buddy_breathing: 5,
    stress: 1,
    sorting_minutes: 0,
    kept_bar: 0,
  }

  expect of(Plan(lasting, stops, 15)).visits[0].available == 2174

  // She has 30 liters over what she keeps, and sorting it out would take 2,400.
  brief = Gear {
    tank_liters: 3,
    fill_bar: 60,
    breathing: 60,
    buddy_breathing: 60,
    stress: 4,
    sorting_minutes: 5,
    kept_bar: 50,
  }

  expect of(Plan(brief, stops, 15)).shortfall?.time() == 1
}
