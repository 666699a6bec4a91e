// The example in README.md.
test "a radio powers down between packets" {
  policy = Policy.new([
    Level { holding: 10, restart: 0 },   // 0: listening. The first level is the ready one.
    Level { holding: 4, restart: 30 },   // 1: standby
    Level { holding: 0, restart: 130 },  // 2: off
  ])

  var radio = Resource.new(policy)
  expect radio.release(100) == Advice { level: 0, ask_again_at: 105 }
  expect radio.advise(105) == Advice { level: 1, ask_again_at: 125 }
  expect radio.advise(125) == Advice { level: 2, ask_again_at: none }
  expect radio.arrive(200) == 2  // The level to restart from.
  expect radio.costs.total() == 260 and radio.costs.planner == 130
}
