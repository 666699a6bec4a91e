import ./helpers { levels_of, radio }

test "a longer spell favors a deeper level" {
  expect cheapest(radio(), 0) == 0
  expect cheapest(radio(), 6) == 1
  expect cheapest(radio(), 26) == 2
}

test "a tie goes to the level that's cheaper to restart, wherever it's listed" {
  expect cheapest(radio(), 5) == 0
  expect cheapest(radio(), 25) == 1
  expect cheapest(levels_of([(10, 0), (0, 130), (4, 30)]), 25) == 2
}

test "of two identical levels, the first is used" {
  expect cheapest(levels_of([(10, 0), (4, 30), (4, 30)]), 6) == 1
}

test "the largest costs are compared exactly" {
  most = Int.max_value()
  levels = levels_of([(most, 0), (most - 1, most)])
  expect cheapest(levels, u64(most)) == 0
  expect cheapest(levels, u64(most) + 1) == 1
}
