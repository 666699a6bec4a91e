import ./helpers { Modest, SmallLevels, levels_of, plain_level, plain_planner_cost, radio }

fn steps_of(pairs: [(Int, Int)]) -> List<(Int, Int)> {
  Policy.new(levels_of(pairs)).steps.map(step => (Int(step.after), Int(step.level)))
}

test "a step comes where two levels cost the same" {
  expect Policy.new(radio()).steps == [Step { after: 5, level: 1 }, Step { after: 25, level: 2 }]
}

test "a threshold is rounded down, even to 0" {
  expect steps_of([(100, 0), (0, 199)]) == [(1, 1)]
  expect steps_of([(100, 0), (0, 1)]) == [(0, 1)]
}

test "sleep levels can be listed in any order" {
  expect steps_of([(10, 0), (0, 130), (4, 30)]) == [(5, 2), (25, 1)]
}

test "a level that's never cheapest is left out" {
  // It costs more to hold than the ready level, or just as much.
  expect steps_of([(10, 0), (11, 0), (10, 0), (10, 5)]) == []

  // The deepest level overtakes the ready one first.
  expect steps_of([(10, 0), (9, 50), (0, 100)]) == [(10, 2)]

  // It only ties, at 10 ticks.
  expect steps_of([(10, 0), (5, 50), (0, 100)]) == [(10, 2)]

  // It's the cheapest only from 10.2 to 10.8 ticks.
  expect steps_of([(10, 0), (5, 51), (0, 105)]) == [(10, 2)]
}

test "a level that only ties is used if it's the cheaper one to restart" {
  // At 11 ticks, both sleep levels cost 106.
  expect steps_of([(10, 0), (5, 51), (0, 106)]) == [(10, 1), (11, 2)]
}

test "a level that's free to restart is entered at once" {
  expect steps_of([(10, 0), (3, 0), (0, 9)]) == [(0, 1), (3, 2)]
}

test "the largest costs give exact thresholds" {
  most = Int.max_value()
  expect steps_of([(1, 0), (0, most)]) == [(most, 1)]
  expect steps_of([(most, 0), (1, most - 2), (0, most)]) == [(0, 1), (2, 2)]
}

test "there has to be a ready level that restarts for free" {
  expect Policy.new([]) fails :no_levels
  expect Policy.new(levels_of([(10, 1), (0, 0)])) fails :ready_level_not_free
}

fn refusal_of(pairs: [(Int, Int)]) -> Text? {
  _ = Policy.new(levels_of(pairs)) catch refusal { return "{refusal}" }
  none
}

test "a refusal says what's wrong with the levels" {
  expect refusal_of([]) == "a policy needs at least one level"
  expect refusal_of([(10, 1)]) == "the first level is the ready one, so its restart cost must be 0"
}

test "advice names a level and the time of the next step" {
  policy = Policy.new(radio())
  expect policy.advise(each(0, 4)) == Advice { level: 0, ask_again_at: 5 }
  expect policy.advise(each(5, 24)) == Advice { level: 1, ask_again_at: 25 }
  expect policy.advise(each(25, Int.max_value())) == Advice { level: 2, ask_again_at: none }
}

test "advice agrees with trying every level at every tick" (small: SmallLevels) {
  levels = small.list()
  policy = Policy.new(levels)

  // No threshold is later than the largest restart cost, which is 60.
  expected = List.filled_by(63, tick => plain_level(levels, tick))
  for tick, level in expected {
    advice = policy.advise(tick)
    expect advice.level == level
    expect advice.ask_again_at == expected[tick..].find_where(it => it != level).map(n => tick + n)
  }
}

test "the planner pays for the cheapest level" {
  policy = Policy.new(radio())
  expect [0, 5, 10, 25, 1000].map(length => policy.planner_cost(u64(length)))
    == [0, 50, 70, 130, 130]
}

test "the planner matches a search of all plans" (small: SmallLevels, length: Modest) {
  levels = small.list()
  expect Policy.new(levels).planner_cost(u64(length)) == plain_planner_cost(levels, length)
}
