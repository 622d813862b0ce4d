import ./samples { round_gear }

// The swims take 10, 12 and 4 bar. A minute takes 8 bar at 30 m, and 4 bar at 10 m.
fn two_stays(deep_minutes: u8, shallow_minutes: u8) -> Dive {
  Dive {
    gear: round_gear,
    legs: [
      Leg { from: 0, to: 30, seconds: 120 },
      Leg { from: 30, to: 30, seconds: Int(deep_minutes) * 60 },
      Leg { from: 30, to: 10, seconds: 120 },
      Leg { from: 10, to: 10, seconds: Int(shallow_minutes) * 60 },
      Leg { from: 10, to: 0, seconds: 80 },
    ],
  }
}

test "a part of a minute is rounded down" {
  // The 190 bar on arrival reach the reserve of 106 in 10.5 minutes.
  expect minutes(two_stays(5, 1), 1) == 10
}

test "a stay may end exactly on the reserve, unless the swim after it would dip below" {
  // The 138 bar on arrival reach the reserve of 58 in 20 minutes.
  dive = two_stays(5, 1)
  expect minutes(Dive { ..dive, legs: dive.legs[..4] }, 3) == 20

  // A second into the ascent the reserve still rounds up to 58, and the gas is under that.
  expect minutes(dive, 3) == 19
}

test "the stays that come later take minutes from an earlier one" {
  // 200 - 10 - 12 - 15 × 4 - 58 leaves 60 bar, which is 7.5 minutes.
  expect minutes(two_stays(5, 15), 1) == 7
}

test "the minutes available don't depend on how many are planned" (planned: u8) {
  expect minutes(two_stays(planned, 15), 1) == 7
}

test "no minutes are available after a shortfall, even if the gas has recovered its margin" {
  expect minutes(two_stays(11, 1), 3) == 0
}

test "no minutes are available when the rest of the plan is too long by itself" {
  expect minutes(two_stays(5, 60), 1) == 0
}
