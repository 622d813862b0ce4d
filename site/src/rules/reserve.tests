import ./samples { round_gear }

test "from 30 m, the stages take 240, 450 and 270 liters" {
  ascent = shared_ascent(round_gear, 3000)
  stages = [ascent.sorting, ascent.rising, ascent.stopping]
  expect stages.map(it => it.seconds) == [60, 180, 180]
  expect stages.map(it => gas.liters_rounded_up(it.gas)) == [240, 450, 270]
  expect bar(round_gear, 3000) == 96 + 10
}

test "a part of a bar is rounded up" {
  // 126 + 102.3 + 270 liters is 49.83 bar, and 132 + 115.2 + 270 liters is 51.72.
  expect bar(round_gear, 1100) == 50 + 10
  expect bar(round_gear, 1200) == 52 + 10

  // 138 + 128.7 + 270 liters is 53.67 bar, and 144 + 142.8 + 270 liters is 55.68.
  expect bar(round_gear, 1300) == 54 + 10

  // 90 + 37.5 + 270 liters in a 12-liter tank is 33.125 bar, which is nearer to 33.
  expect bar(Gear { ..round_gear, tank_liters: 12 }, 500) == 34 + 10
}

test "above the safety stop there's no stop to make, and at the surface no ascent" {
  expect bar(round_gear, 400) == 12 + 10  // 84 + 28.8 liters
  expect bar(round_gear, 0) == 10
}

test "the buddy's own breathing counts" {
  expect bar(Gear { ..round_gear, buddy_breathing: 40 }, 3000) == 144 + 10
}

test "going deeper never lowers the reserve" (gear: Gear, a: Centimeters, b: Centimeters) {
  expect bar(gear, min(a, b)) <= bar(gear, max(a, b))
}
