// What a straggler finds, and what its spell leaves of forecasts and learning.
import ./doze { Advice }
import ./helpers {
  Outcome, expectant_radio, has_no_slips, idle, idle_through, new_radio, radio_with_savings,
  trained_radio,
}

test "a straggler after each packet undoes neither forecasts nor learning" {
  learns = each(false, true)
  var radio = new_radio(linger: 3, learns: learns)
  for packet in 0..10_000 by 100 {
    _ = idle(edit radio, packet, packet + 2, if learns { none } else { packet + 100 })
    _ = idle(edit radio, packet + 2, packet + 100, none)
  }

  expect radio.costs.total() == if learns { 18_304 } else { 18_048 }
  expect radio.costs.spells == 200 and radio.costs.planner == 15_000 and has_no_slips(radio.costs)
}

test "a forecast is kept through any number of stragglers" {
  var radio = expectant_radio(3)
  for now in [2, 4, 4, 5] {
    _ = radio.arrive(now)
    expect radio.release(now).ask_again_at == now + 3
  }
}

test "a spell that's as long as the linger time ends a forecast" {
  linger = each(0, 3)
  var radio = expectant_radio(linger)
  _ = radio.arrive(linger)
  expect radio.release(linger).ask_again_at == linger + 5
}

test "an arrival during use ends a forecast that was kept" {
  var radio = expectant_radio(3)
  _ = radio.arrive(2)
  _ = radio.arrive(2)
  expect radio.release(2).ask_again_at == 7
}

test "a straggler doesn't bring back a forecast that was withdrawn" {
  var radio = expectant_radio(3)
  _ = radio.forecast(1, 1)
  _ = radio.arrive(2)
  expect radio.release(2).ask_again_at == 7
}

test "a forecast that was kept takes the place of learning, even if its time comes during use" {
  var radio = trained_radio([100, 100, 100], linger: 3)
  expected_at = each(302, 303)
  _ = radio.forecast(300, expected_at)
  _ = idle(edit radio, 300, 302, none)
  expect radio.release(310).ask_again_at == if expected_at == 303 { 315 } else { 313 }
}

test "a learned time isn't carried past a straggler, so the next spell gets the whole length" {
  var radio = trained_radio([100, 100, 100], linger: 3)
  _ = idle(edit radio, 300, 302, none)
  expect idle(edit radio, 399, 499, none).moves == [(402, 1), (414, 2)]
}

test "a straggler's spell isn't one of the first three" {
  var radio = trained_radio([100, 2, 100], linger: 3)
  expect radio.release(202) == Advice { level: 0, ask_again_at: 207 }
  _ = idle(edit radio, 202, 302, none)
  expect radio.costs.total() == 800 and radio.costs.planner == 410
  expect radio.release(302) == Advice { level: 0, ask_again_at: 305 }
}

test "it's the latest forecast that a straggler keeps" {
  var radio = expectant_radio(3)
  is_replaced = each(false, true)
  if is_replaced { _ = radio.forecast(1, 20) }
  _ = radio.arrive(2)
  expect radio.release(2) == Advice { level: 0, ask_again_at: 5 }
  expect radio.advise(5) == Advice { level: 1, ask_again_at: if is_replaced { 27 } else { 17 } }
}

test "a straggler finds the resource ready, unless it has no linger time" {
  var lingering = radio_with_savings(3, spells: 3), hasty = radio_with_savings(0, spells: 3)
  expect idle(edit lingering, 300, 302, 400) == Outcome { moves: [], paid: 20 }
  expect idle(edit hasty, 300, 302, 400) == Outcome { moves: [(300, 2)], paid: 130 }
}

test "a learning resource lingers, and learns from whole spells, but not a straggler's" {
  var radio = new_radio(linger: 3, learns: true)
  paid = idle_through(edit radio, [100, 100, 100, 100, 100, 100, 2, 100])
  expect paid == [260, 260, 260, 228, 196, 160, 20, 160]
  expect radio.costs.total() == 1544 and radio.costs.planner == 930 and has_no_slips(radio.costs)
}

test "a spell that's as long as the linger time is learned from" {
  var radio = new_radio(linger: 3, learns: true)
  paid = idle_through(edit radio, [100, 100, 100, 100, 100, 100, 3, 100])
  expect paid == [260, 260, 260, 228, 196, 160, 30, 260]
}

test "a straggler finds a lingering radio ready" {
  var radio = new_radio(linger: 3)
  for packet in [100, 200, 300] {
    _ = radio.release(packet - 100)
    var advice = radio.forecast(packet - 100, packet)
    while advice.ask_again_at is some(now) and now < packet { advice = radio.advise(now) }
    _ = radio.arrive(packet)
  }

  expect radio.costs.total() == 584  // It would have been 498.

  _ = radio.release(300)
  expect radio.forecast(300, 400) == Advice { level: 0, ask_again_at: 303 }  // It would be 300.
  expect radio.arrive(302) == 0  // The straggler would have found it off, and paid 130.
  expect radio.costs.total() == 584 + 20
  expect radio.release(302).ask_again_at == 305  // Work is still expected at 400.
}
