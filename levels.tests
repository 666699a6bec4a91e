const radio: List<Level> = [
  Level { holding: 10, restart: 0 },
  Level { holding: 4, restart: 30 },
  Level { holding: 0, restart: 130 },
]

test "a longer spell favors a deeper level" {
  expect cheapest(radio, 0) == 0
  expect cheapest(radio, 6) == 1
  expect cheapest(radio, 26) == 2
}

test "a tie goes to the level that's cheaper to restart, wherever it's listed" {
  expect cheapest(radio, 5) == 0
  expect cheapest(radio, 25) == 1
  expect cheapest([radio[0], radio[2], radio[1]], 25) == 2
}

test "of two identical levels, the first is used" {
  expect cheapest([radio[0], radio[1], radio[1]], 6) == 1
}

test "the largest costs are compared exactly" {
  most = Int.max_value()
  levels = [Level { holding: most, restart: 0 }, Level { holding: most - 1, restart: most }]
  expect cheapest(levels, u64(most)) == 0
  expect cheapest(levels, u64(most) + 1) == 1
}
