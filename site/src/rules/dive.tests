import ./samples { round_gear }

// The descent takes 10 bar, and each minute at the bottom 8.
fn square_dive(minutes: u8) -> Dive {
  Dive {
    gear: round_gear,
    legs: [
      Leg { from: 0, to: 30, seconds: 120 },
      Leg { from: 30, to: 30, seconds: Int(minutes) * 60 },
      Leg { from: 30, to: 0, seconds: 180 },
    ],
  }
}

test "the gauge falls faster at depth" {
  dive = square_dive(10)
  expect dive.reading(Instant { leg: 0, second: 60 })
    == Reading { time: 60, depth: 1500, gas_bar: 196, reserve_bar: 68 }
  expect dive.reading(Instant { leg: 1, second: 600 })
    == Reading { time: 720, depth: 3000, gas_bar: 110, reserve_bar: 106 }
  expect dive.reading(Instant { leg: 2, second: 180 })
    == Reading { time: 900, depth: 0, gas_bar: 95, reserve_bar: 10 }
}

test "having exactly the reserve isn't short, and a second later is" {
  expect square_dive(10).first_shortfall() is none

  // The 84 bar above the reserve last for 10.5 minutes.
  expect square_dive(11).first_shortfall() == Instant { leg: 1, second: 631 }
}

test "a shortfall in the middle of a slow ascent is found, though both of its ends are fine" {
  legs: List<Leg> = [
    Leg { from: 0, to: 4, seconds: 60 },
    Leg { from: 4, to: 4, seconds: 60 * 60 },
    Leg { from: 4, to: 0, seconds: 450 },
  ]

  dive = Dive { gear: round_gear, legs }
  for second in [0, 450] {
    reading = dive.reading(Instant { leg: 2, second })
    expect reading.gas_bar >= reading.reserve_bar
  }

  expect dive.first_shortfall()?.leg == 2
}

test "an ascent at the limit isn't too fast, and nor is any descent" {
  legs: List<Leg> = [
    Leg { from: 0, to: 40, seconds: 15 },
    Leg { from: 40, to: 30, seconds: 60 },
    Leg { from: 30, to: 20, seconds: 59 },
    Leg { from: 20, to: 20, seconds: 0 },
    Leg { from: 20, to: 0, seconds: 119 },
  ]

  expect Dive { gear: round_gear, legs }.fast_ascents() == [2, 4]
}

type ShortTime = Int where 1 <= it <= 240

// This model adds up liters second by second, in floats, and shares no code with the rules.
test "the gas that's left agrees with a plain model" (
  gear: Gear,
  turns: [(gas.Meters, ShortTime); 4],
) {
  rate = F64(gear.breathing.units) / 10.0
  var legs = List<Leg>(), depth = 0, used = 0.0
  for (to, seconds) in turns {
    legs.push(Leg { from: gas.Meters(depth), to, seconds })
    dive = Dive { gear, legs }
    for second in 1..=seconds {
      midway = F64(depth) + F64(to - depth) * (F64(second) - 0.5) / F64(seconds)
      used += rate * (1.0 + midway / 10.0) / 60.0

      // Rounding a depth to the centimeter may cost a little more gas, but never less.
      left = dive.gas_left(Instant { leg: dive.legs.size - 1, second })
      counted = F64(gear.fill_bar * gear.tank_liters.units) / 10.0 - F64(left) / 1_200_000.0
      expect used - 0.000001 <= counted <= used * 1.0005 + 0.000001
    }

    depth = to
  }
}

test "going straight up drops the later legs, and rounds the time to rise up" {
  dive = Dive { ..square_dive(10), gear: Gear { ascent_limit: 7 } }

  // 30 m at 7 m a minute take 257.1 seconds.
  expect dive.straight_up_from(1).legs == dive.legs[..2] + [Leg { from: 30, to: 0, seconds: 258 }]
}
