import ./outlook

test "with the usual gear, one example runs short, one is fine and one rises too fast" {
  found = Example.all.map(example => outlook.of(example.plan(Gear {})))
  expect found.map(it => it.shortfall is not none) == [true, false, false]
  expect found.map(it => it.fast_ascents.size) == [0, 0, 2]
}
