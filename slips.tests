// What late ticks and early steps add to the bound, as a user of the package meets it.
import ./doze { Advice, Costs, Level, Resource }
import ./helpers { idle, levels_of, new_radio, radio, resource_of, switch }

// Takes a resource through a spell from time 0, and asks at just these times.
fn ask_at(edit resource: Resource, times: [Int], arrival: Int) {
  _ = resource.release(0)
  for now in times { _ = resource.advise(now) }
  _ = resource.arrive(arrival)
}

test "a late tick is allowed the holding cost of the level that it was spent in" {
  var radio = new_radio()
  ask_at(edit radio, [7, 30], arrival: 100)
  expect radio.costs.total() == 292 and radio.costs.planner == 130
  expect radio.costs.late_ticks == 7 and radio.costs.slip_allowance == 2 * 10 + 5 * 4
}

test "an early step is allowed a tick of staying ready, or its restart if that's less" {
  restart = each(0, 99, 100, 101, 150)
  var lamp = resource_of(levels_of([(100, 0), (0, restart)]))
  ask_at(edit lamp, [restart / 100], arrival: restart / 100)
  expect lamp.costs.early_steps == 1 and lamp.costs.slip_allowance == min(restart, 100)
}

test "early steps that restart for free are counted, but add no allowance" {
  most = Int.max_value()
  var furnace = resource_of(levels_of([(most, 0), (most - 1, 0), (most - 2, 5)]))
  for _ in 0..100 { ask_at(edit furnace, [0], arrival: 0) }
  expect furnace.costs.early_steps == 100 and furnace.costs.slip_allowance == 0
}

test "the largest allowances are exact, even past the largest Total" {
  most = Int.max_value()
  early_steps = each(0, 5)
  var furnace = resource_of(levels_of([(most, 0), (0, most - 1)]))
  for _ in 0..early_steps { ask_at(edit furnace, [0], arrival: 0) }
  ask_at(edit furnace, [], arrival: most)
  expect furnace.costs.slip_allowance == i128(most) * most + i128(most - 1) * early_steps
}

test "a caller who never asks, at the largest price, is allowed all that it paid" {
  most = Int.max_value()
  var furnace = resource_of(levels_of([(most, 0), (0, 1)]))
  ask_at(edit furnace, [], arrival: most)
  expect furnace.costs.total() == i128(most) * most and furnace.costs.planner == 1
  expect furnace.costs.late_ticks == most and furnace.costs.slip_allowance == i128(most) * most
}

test "a forecast can spend only what the late ticks cost" {
  var radio = new_radio()
  ask_at(edit radio, [7, 30], arrival: 100)
  _ = radio.release(100)
  expect radio.forecast(100, 200).ask_again_at == 102
}

test "a cheap late step doesn't let wrong forecasts waste more" {
  late = each(0, 1000)
  var server = resource_of(levels_of([(1000, 0), (1, 10_000), (0, 100_000)]))
  ask_at(edit server, [10, 90_000 + late], arrival: 100_000)
  for start in 100_000..100_010 { _ = idle(edit server, start, start + 1, start + 100_000) }
  expect server.costs.total() == 218_991 + late and server.costs.planner == 110_000
  expect server.costs.late_ticks == late and server.costs.slip_allowance == late
}

test "a cheap early step doesn't let a wrong forecast waste more" {
  var server = resource_of(levels_of([(1000, 0), (1, 10), (0, 500)]))
  ask_at(edit server, [0], arrival: 0)
  expect server.costs.total() == 10 and server.costs.planner == 0
  expect server.costs.early_steps == 1 and server.costs.slip_allowance == 10
  _ = server.release(0)
  _ = server.forecast(0, 1000)
  expect server.advise(0) == Advice { level: 1, ask_again_at: 478 }
  _ = server.arrive(1)
  expect server.costs.total() == 21 and server.costs.planner == 11
}

test "a step just ahead of an arrival in the same tick is charged, and counted as early" {
  var lamp = resource_of(levels_of([(100, 0), (0, 150)]))
  _ = lamp.release(0)
  _ = lamp.advise(1)
  expect lamp.arrive(1) == 1
  expect lamp.costs.total() == 250 and lamp.costs.planner == 100 and lamp.costs.early_steps == 1
}

// On a real clock, a timer fires as its tick begins, and work may arrive later in that tick.
fn costs_if_timer_comes_first(levels: [Level], length: Int) -> Costs {
  var resource = resource_of(levels)
  var advice = resource.release(0)
  while advice.ask_again_at is some(next) and next <= length { advice = resource.advise(next) }
  _ = resource.arrive(length)
  resource.costs
}

test "with whole thresholds, a step just ahead of an arrival keeps the bound" {
  length = each(0..30)
  costs = costs_if_timer_comes_first(radio(), length)
  expect costs.early_steps == if length is 5 | 25 { 1 } else { 0 }
  expect costs.total() <= 2 * costs.planner
}

test "if a restart costs less than a tick of holding, an early step needs its slip allowance" {
  costs = costs_if_timer_comes_first(levels_of([(100, 0), (0, 99)]), 0)
  expect costs == Costs { spells: 1, restart: 99, planner: 0, early_steps: 1, slip_allowance: 99 }
}

test "work in the tick of a forecast's step makes it an early step" {
  var switch = resource_of(switch())
  _ = switch.release(0)
  expect switch.forecast(0, 1000) == Advice { level: 0, ask_again_at: 99 }
  _ = switch.advise(99)
  _ = switch.arrive(99)
  expect switch.costs.total() == 199 and switch.costs.planner == 99
  expect switch.costs.early_steps == 1 and switch.costs.late_ticks == 0
}

test "ticks are late from a forecast's step on, and add to what's affordable" {
  var switch = resource_of(switch())
  _ = switch.release(0)
  _ = switch.forecast(0, 1000)
  _ = switch.advise(110)
  _ = switch.arrive(1000)
  expect switch.costs.total() == 210 and switch.costs.planner == 100
  expect switch.costs.early_steps == 0 and switch.costs.late_ticks == 11
  _ = switch.release(1000)
  expect switch.forecast(1000, 2000) == Advice { level: 0, ask_again_at: 1098 }
}

test "withdrawing a forecast whose step is due leaves only the ticks that were already late" {
  (now, late_ticks, allowance) = each((2, 0, 0), (4, 2, 20))
  var radio = new_radio()
  _ = radio.release(0)
  expect radio.forecast(0, 100) == Advice { level: 0, ask_again_at: 2 }
  expect radio.forecast(now, now) == Advice { level: 0, ask_again_at: 5 }
  _ = radio.arrive(5)
  expect radio.costs.total() == 50 and radio.costs.planner == 50 and radio.costs.early_steps == 0
  expect radio.costs.late_ticks == late_ticks and radio.costs.slip_allowance == allowance
}

test "a caller is late only from the end of the linger time" {
  var radio = new_radio(linger: 3)
  _ = radio.release(0)
  expect radio.forecast(0, 100) == Advice { level: 0, ask_again_at: 3 }
  expect radio.advise(4) == Advice { level: 1, ask_again_at: 19 }
  _ = radio.arrive(10)
  expect radio.costs.total() == 94 and radio.costs.planner == 70
  expect radio.costs.late_ticks == 1 and radio.costs.early_steps == 0
}
