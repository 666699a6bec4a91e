import ./helpers { Modest, SmallLevels, levels_of, plain_planner_cost, radio }

test "a longer spell favors a deeper level" {
  expect cheapest(radio(), 0) == 0
  expect cheapest(radio(), 6) == 1
  expect cheapest(radio(), 26) == 2
}

test "a tie goes to the level that's cheaper to restart, wherever it's listed" {
  expect cheapest(radio(), 5) == 0
  expect cheapest(radio(), 25) == 1
  expect cheapest(levels_of([(10, 0), (0, 130), (4, 30)]), 25) == 2
}

test "of two identical levels, the first is used" {
  expect cheapest(levels_of([(10, 0), (4, 30), (4, 30)]), 6) == 1
}

test "the largest costs are compared exactly" {
  most = Int.max_value()
  levels = levels_of([(most, 0), (most - 1, most)])
  expect cheapest(levels, u64(most)) == 0
  expect cheapest(levels, u64(most) + 1) == 1
}

test "the planner pays for the cheapest level" {
  expect [0, 5, 10, 25, 1000].map(length => planner_cost(radio(), length)) == [0, 50, 70, 130, 130]
}

test "the planner matches a search of all plans" (small: SmallLevels, length: Modest) {
  expect planner_cost(small.list(), length) == plain_planner_cost(small.list(), length)
}
