import ./helpers { has_no_slips, levels_of, new_radio, resource_of }

test "each idle spell steps down from its own start" {
  var radio = new_radio()
  expect radio.release(100) == Advice { level: 0, ask_again_at: 105 }
  expect radio.advise(105) == Advice { level: 1, ask_again_at: 125 }
  expect radio.advise(125) == Advice { level: 2, ask_again_at: none }
  expect radio.arrive(200) == 2 and radio.level() == 0
  expect radio.release(203) == Advice { level: 0, ask_again_at: 208 }
}

test "a timer from an earlier spell does no harm" {
  var radio = new_radio()
  _ = radio.release(0)
  _ = radio.arrive(3)
  expect radio.advise(5) == Advice { level: 0, ask_again_at: none }
  _ = radio.release(24)
  expect radio.advise(25) == Advice { level: 0, ask_again_at: 29 }
}

test "a caller who asks late skips the levels that it missed" {
  var radio = new_radio()
  _ = radio.release(0)
  expect radio.advise(30) == Advice { level: 2, ask_again_at: none }
}

test "releasing twice neither wakes the resource nor starts the spell again" {
  var radio = new_radio()
  _ = radio.release(0)
  _ = radio.advise(5)
  expect radio.release(9) == Advice { level: 1, ask_again_at: 25 }
}

test "a step that's due at once waits to be asked for" {
  var lamp = resource_of(levels_of([(100, 0), (0, 1)]))
  expect lamp.release(7) == Advice { level: 0, ask_again_at: 7 }
  expect lamp.advise(7) == Advice { level: 1, ask_again_at: none }
}

test "releasing again when a step is due says to ask at once, and not in the past" {
  var radio = new_radio()
  _ = radio.release(0)
  now = each(5, 6, 30)
  expect radio.release(now) == Advice { level: 0, ask_again_at: now }
  expect radio.advise(now).level == if now < 25 { 1 } else { 2 }

  // The delay still counts from when the step first fell due.
  _ = radio.arrive(40)
  expect radio.costs.late_ticks == now - 5 + if now < 25 { 15 } else { 0 }
}

test "a step after the end of time is never due" {
  end = Int.max_value()
  var radio = new_radio()
  expect radio.release(end - 5).ask_again_at == end
  expect radio.advise(end) == Advice { level: 1, ask_again_at: none }
}

test "a radio powers down between packets" {
  var radio = new_radio()
  expect radio.release(100) == Advice { level: 0, ask_again_at: 105 }
  expect radio.advise(105) == Advice { level: 1, ask_again_at: 125 }
  expect radio.advise(125) == Advice { level: 2, ask_again_at: none }
  expect radio.arrive(200) == 2  // The level to restart from.
  expect radio.costs.total() == 260 and radio.costs.planner == 130
}

test "the clock is the latest time, and a spell keeps its start until an arrival" {
  var radio = new_radio()
  expect radio.clock == 0 and radio.idle_since() is none
  _ = radio.release(10)
  _ = radio.advise(15)
  _ = radio.release(18)
  expect radio.clock == 18 and radio.idle_since() == 10
  expect radio.arrive(13) == 1
  expect radio.clock == 18 and radio.idle_since() is none
  expect radio.costs.spells == 1 and radio.costs.idle_ticks == 8
  expect radio.costs.total() == 92 and radio.costs.planner == 62 and has_no_slips(radio.costs)
}
