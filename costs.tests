import ./helpers { idle, levels_of, new_radio, resource_of }

test "costs cover the spells that have ended, and not the time in use" {
  var radio = new_radio()
  _ = radio.release(100)
  _ = radio.advise(105)
  expect radio.costs == Costs {}
  _ = radio.arrive(110)
  _ = radio.arrive(150)
  _ = radio.release(200)
  _ = radio.arrive(203)
  expect radio.costs == Costs { spells: 2, idle_ticks: 13, holding: 100, restart: 30, planner: 100 }
  expect radio.costs.total() == 130
}

test "an arrival at a threshold is in time to prevent the step" {
  var radio = new_radio()
  _ = radio.release(0)
  expect radio.arrive(5) == 0
  expect radio.costs == Costs { spells: 1, idle_ticks: 5, holding: 50, planner: 50 }
}

test "the largest prices for the longest time are added up exactly" {
  most = Int.max_value()
  var furnace = resource_of(levels_of([(most, 0), (most - 1, most - 1)]))
  _ = furnace.release(0)
  _ = furnace.advise(most - 1)
  _ = furnace.arrive(most)
  expect furnace.costs.holding == i128(most) * most - 1
  expect furnace.costs.restart == most - 1
  expect furnace.costs.planner == i128(most) * most - 1
}

test "a bound that wouldn't fit in an i128 doesn't overflow" {
  most = Int.max_value()
  var furnace = resource_of(levels_of([(most, 0), (most - 1, 0), (most - 2, 5)]))

  // Each late tick adds the largest price to the bound.
  _ = furnace.release(0)
  _ = furnace.arrive(most - 10)
  expect furnace.costs.early_steps == 0 and furnace.costs.late_ticks == most - 10
  expect furnace.costs.slip_allowance > i128.max_value() - 2 * furnace.costs.planner
  expect idle(edit furnace, most - 10, most, most).moves == [(most - 10, 2)]
}
