// The examples in README.md.

test "a radio powers down between packets" {
  policy = Policy.new([
    Level { holding: 10, restart: 0 },   // 0: listening. The first level is the ready one.
    Level { holding: 4, restart: 30 },   // 1: standby
    Level { holding: 0, restart: 130 },  // 2: off
  ])

  var radio = Resource.new(policy)
  expect radio.release(100) == Advice { level: 0, ask_again_at: 105 }
  expect radio.advise(105) == Advice { level: 1, ask_again_at: 125 }
  expect radio.advise(125) == Advice { level: 2, ask_again_at: none }
  expect radio.arrive(200) == 2  // The level to restart from.
  expect radio.costs.total() == 260 and radio.costs.planner == 130
}

fn radio_policy() -> Policy {
  Policy.new([
    Level { holding: 10, restart: 0 },
    Level { holding: 4, restart: 30 },
    Level { holding: 0, restart: 130 },
  ])
}

test "a forecast lets the radio power down sooner" {
  var radio = Resource.new(radio_policy())
  _ = radio.release(0)
  expect radio.forecast(0, 100) == Advice { level: 0, ask_again_at: 2 }  // It would have been 5.
  expect radio.advise(2) == Advice { level: 1, ask_again_at: 19 }
  expect radio.advise(19) == Advice { level: 2, ask_again_at: none }
  _ = radio.arrive(100)
  expect radio.costs.total() == 218  // It would have been 260.
}

test "a radio learns that packets come every 100 ticks" {
  var radio = Resource.learning(radio_policy()), totals = List<i128>()
  for packet in [100, 200, 300, 400, 500, 600] {
    var advice = radio.release(packet - 100)
    while advice.ask_again_at is some(now) and now < packet { advice = radio.advise(now) }
    _ = radio.arrive(packet)
    totals.push(radio.costs.total())
  }

  // The spells cost 260, 260, 260, 218, 150 and 130, which is what the planner pays.
  expect totals == [260, 520, 780, 998, 1148, 1278]
}

test "a wrong forecast costs more than none" {
  var radio = Resource.new(radio_policy())
  _ = radio.release(0)
  _ = radio.forecast(0, 100)
  _ = radio.advise(2)
  _ = radio.arrive(3)
  expect radio.costs.total() == 54 and radio.costs.planner == 30  // It would have been 30.
}

test "a straggler finds a lingering radio ready" {
  var radio = Resource.new(radio_policy(), linger: 3)
  for packet in [100, 200, 300] {
    _ = radio.release(packet - 100)
    var advice = radio.forecast(packet - 100, packet)
    while advice.ask_again_at is some(now) and now < packet { advice = radio.advise(now) }
    _ = radio.arrive(packet)
  }

  expect radio.costs.total() == 584  // It would have been 498.

  _ = radio.release(300)
  expect radio.forecast(300, 400) == Advice { level: 0, ask_again_at: 303 }  // It would be 300.
  expect radio.arrive(302) == 0  // The straggler would have found it off, and paid 130.
  expect radio.costs.total() == 584 + 20
  expect radio.release(302).ask_again_at == 305  // Work is still expected at 400.
}

test "a refused release is made again at the latest time" {
  var radio = Resource.new(radio_policy())
  _ = radio.release(0)
  _ = radio.advise(5)
  expect radio.arrive(4) == 1  // It counts as coming at 5.

  advice = radio.release(4) catch refusal { radio.release(refusal.latest) }
  expect advice == Advice { level: 0, ask_again_at: 10 }
}
