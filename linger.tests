// Lingering, as a user of the package meets it.
import ./doze { Advice }
import ./helpers {
  Outcome, has_no_slips, idle, levels_of, new_radio, radio_with_savings, resource_of, switch,
  trained_radio,
}

test "right forecasts wait out the linger time, and may then go straight to a deep level" {
  var radio = new_radio(linger: 3)
  expect idle(edit radio, 0, 100, 100) == Outcome { moves: [(3, 1), (20, 2)], paid: 228 }
  expect idle(edit radio, 100, 200, 200) == Outcome { moves: [(103, 1), (112, 2)], paid: 196 }
  expect idle(edit radio, 200, 300, 300) == Outcome { moves: [(203, 2)], paid: 160 }
  expect radio.costs.total() == 584 and radio.costs.planner == 390 and has_no_slips(radio.costs)
}

test "the step comes no sooner than it's affordable" {
  var switch = resource_of(switch(), linger: 70)
  for index, wait in [99, 98, 96, 92, 84, 70, 70, 70] {
    start = 1000 * index
    expect idle(edit switch, start, start + 1000, start + 1000).moves == [(start + wait, 1)]
  }

  expect switch.costs.total() == 1479 and switch.costs.planner == 800
}

test "calls while it lingers neither move it nor start the time again" {
  var radio = new_radio(linger: 4)
  _ = radio.forecast(0, 110)
  lingering = Advice { level: 0, ask_again_at: 14 }
  expect radio.release(10) == lingering
  expect radio.advise(12) == lingering
  expect radio.release(13) == lingering
  expect radio.forecast(13, 110) == lingering
  expect radio.advise(14) == Advice { level: 1, ask_again_at: 32 }
  _ = radio.arrive(20)
  expect radio.costs.total() == 94 and radio.costs.planner == 70 and has_no_slips(radio.costs)
}

test "the caller isn't woken at the end of the linger time if nothing is due" {
  var radio = new_radio(linger: 3)
  expect radio.release(0) == Advice { level: 0, ask_again_at: 5 }
  expect radio.forecast(0, 100) == Advice { level: 0, ask_again_at: 3 }
  expect radio.forecast(1, 1) == Advice { level: 0, ask_again_at: 5 }
}

// Staying ready for even 6 ticks would cost 266, which is more than double.
test "a linger time never delays a usual step, so the bound survives" {
  var radio = new_radio(linger: each(5, 6, 25, 1000, Int.max_value()))
  expect idle(edit radio, 0, 100, none) == Outcome { moves: [(5, 1), (25, 2)], paid: 260 }
  expect radio.costs.planner == 130 and has_no_slips(radio.costs)
}

test "a usual step that's due at once isn't delayed either" {
  var lamp = resource_of(levels_of([(100, 0), (0, 1)]), linger: 3)
  expect idle(edit lamp, 7, 9, none) == Outcome { moves: [(7, 1)], paid: 1 }
}

test "after a usual step, a forecast's steps still wait for the linger time" {
  var radio = radio_with_savings(8, spells: 10)
  expect idle(edit radio, 1000, 1100, 1100) == Outcome { moves: [(1005, 1), (1008, 2)], paid: 192 }
}

test "a linger time that ends after the last tick is never over" {
  end = Int.max_value()
  var radio = trained_radio([100, 100, 100], linger: 3)
  expect radio.release(end - 2) == Advice { level: 0, ask_again_at: none }
  expect radio.advise(end) == Advice { level: 0, ask_again_at: none }
}
