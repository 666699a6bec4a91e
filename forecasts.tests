// Forecasts, as a user of the package meets them.
import ./doze { Advice, TimeWentBackward }
import ./helpers {
  Outcome, has_no_slips, idle, idle_through, levels_of, new_radio, radio, resource_of, switch,
  trained_radio,
}

test "right forecasts come to cost what the planner pays" {
  var radio = resource_of(radio())
  expect idle(edit radio, 0, 100, 100) == Outcome { moves: [(2, 1), (19, 2)], paid: 218 }
  expect idle(edit radio, 100, 200, 200) == Outcome { moves: [(100, 1), (105, 2)], paid: 150 }
  expect idle(edit radio, 200, 300, 300) == Outcome { moves: [(200, 2)], paid: 130 }
  expect radio.costs.total() == 498 and radio.costs.planner == 390 and has_no_slips(radio.costs)
}

test "without forecasts, the same spells cost double" {
  var radio = resource_of(radio())
  for start in [0, 100, 200] { _ = idle(edit radio, start, start + 100, none) }
  expect radio.costs.total() == 780
}

test "savings grow from nothing" {
  var switch = resource_of(switch())
  for index, wait in [99, 98, 96, 92, 84, 68, 36, 0] {
    start = 1000 * index
    expect idle(edit switch, start, start + 1000, start + 1000).moves == [(start + wait, 1)]
  }

  expect switch.costs.total() == 1373 and switch.costs.planner == 800
}

test "a wrong forecast costs more, but is no slip" {
  var radio = resource_of(radio())
  expect idle(edit radio, 0, 3, 100) == Outcome { moves: [(2, 1)], paid: 54 }
  expect radio.costs.planner == 30 and has_no_slips(radio.costs)
}

test "a forecast during a spell replaces the one before it" {
  var radio = resource_of(radio())
  _ = radio.release(0)
  expect radio.advise(5) == Advice { level: 1, ask_again_at: 25 }
  expect radio.forecast(10, 100) == Advice { level: 1, ask_again_at: 23 }
  expect radio.forecast(16, 20) == Advice { level: 1, ask_again_at: 25 }
  expect radio.advise(25) == Advice { level: 2, ask_again_at: none }
  _ = radio.arrive(30)
  expect radio.costs.total() == 260 and radio.costs.planner == 130
}

test "a forecast during use is for the coming spell, unless more work arrives" {
  var radio = resource_of(radio())
  expect radio.forecast(0, 30) == Advice { level: 0, ask_again_at: none }
  expect radio.release(10) == Advice { level: 0, ask_again_at: 12 }
  expect radio.advise(12) == Advice { level: 1, ask_again_at: 35 }
  before = copy radio
  expect radio.forecast(11, 500) fails TimeWentBackward { now: 11, latest: 12 }
  expect radio == before
  _ = radio.arrive(30)
  expect radio.costs.total() == 122 and radio.costs.planner == 110
  _ = radio.forecast(31, 500)
  _ = radio.arrive(32)
  expect radio.release(40) == Advice { level: 0, ask_again_at: 45 }
}

test "withdrawing a forecast doesn't wake the resource, or undo its cost" {
  var radio = resource_of(radio())
  _ = radio.release(0)
  _ = radio.forecast(0, 100)
  expect radio.advise(2) == Advice { level: 1, ask_again_at: 19 }
  expect radio.forecast(2, each(0, 2)) == Advice { level: 1, ask_again_at: 25 }
  expect radio.advise(2) == Advice { level: 1, ask_again_at: 25 }
  expect radio.arrive(3) == 1 and radio.costs.total() == 54
}

test "work in the tick of a forecast's step makes it an early step" {
  var switch = resource_of(switch())
  _ = switch.release(0)
  expect switch.forecast(0, 1000) == Advice { level: 0, ask_again_at: 99 }
  _ = switch.advise(99)
  _ = switch.arrive(99)
  expect switch.costs.total() == 199 and switch.costs.planner == 99
  expect switch.costs.early_steps == 1 and switch.costs.late_ticks == 0
}

test "ticks are late from a forecast's step on, and add to what's affordable" {
  var switch = resource_of(switch())
  _ = switch.release(0)
  _ = switch.forecast(0, 1000)
  _ = switch.advise(110)
  _ = switch.arrive(1000)
  expect switch.costs.total() == 210 and switch.costs.planner == 100
  expect switch.costs.early_steps == 0 and switch.costs.late_ticks == 11
  _ = switch.release(1000)
  expect switch.forecast(1000, 2000) == Advice { level: 0, ask_again_at: 1098 }
}

test "a forecast of the last tick is answered at once, and exactly" {
  end = Int.max_value()
  var vault = resource_of(levels_of([(1, 0), (0, 1 << 62)]))
  _ = vault.release(0)
  expect vault.forecast(0, end) == Advice { level: 0, ask_again_at: (1 << 62) - 1 }
  _ = vault.advise((1 << 62) - 1)
  _ = vault.arrive(end)
  expect vault.costs.total() == end and vault.costs.planner == 1 << 62
}

test "a bound that wouldn't fit in an i128 doesn't overflow" {
  most = Int.max_value()
  var furnace = resource_of(levels_of([(most, 0), (most - 1, 0), (most - 2, 5)]))

  // Each late tick adds the largest price to the bound. The early steps restart for free.
  for _ in 0..100 {
    _ = furnace.release(0)
    _ = furnace.advise(0)
    _ = furnace.arrive(0)
  }

  _ = furnace.release(0)
  _ = furnace.arrive(most - 10)
  expect furnace.costs.early_steps == 100 and furnace.costs.late_ticks == most - 10
  expect idle(edit furnace, most - 10, most, most).moves == [(most - 10, 2)]
}

test "a learning resource expects the shortest of the last three spells" {
  var radio = new_radio(learns: true)
  paid = idle_through(edit radio, [100, 100, 100, 100, 100, 10, 100, 100, 100, 100])
  expect paid == [260, 260, 260, 218, 150, 130, 230, 230, 230, 130]
  expect radio.costs.total() == 2098 and radio.costs.planner == 1240 and has_no_slips(radio.costs)
}

test "a forecast that asks for nothing takes the place of learning, for one spell" {
  var radio = trained_radio([100, 100, 100])
  expect idle(edit radio, 300, 400, 300).paid == 260
  expect idle(edit radio, 400, 500, none).paid == 218
}

test "a forecast during use takes the place of learning, unless more work arrives" {
  var radio = trained_radio([100, 100, 100])
  _ = radio.forecast(300, each(0, 300, 305))
  more_work = each(false, true)
  if more_work { _ = radio.arrive(301) }
  expect radio.release(310).ask_again_at == if more_work { 312 } else { 315 }
}

test "a spell of no length is learned from" {
  var radio = trained_radio([100, 100, 100, 0, 100, 100])
  expect idle(edit radio, 500, 600, none) == Outcome { moves: [(505, 1), (525, 2)], paid: 260 }
}

test "a learned length counts in full, even if it would end after the last tick" {
  var radio = trained_radio([100, 100, 100])
  start = Int.max_value() - 20
  expect idle(edit radio, start, start + 20, none).moves == [(start + 2, 1), (start + 19, 2)]
}

test "once it has saved enough, a wrong guess costs the whole restart" {
  var radio = trained_radio([100, 100, 100, 100, 100, 100])
  expect idle(edit radio, 600, 601, none) == Outcome { moves: [(600, 2)], paid: 130 }
  expect radio.costs.total() <= 2 * radio.costs.planner and has_no_slips(radio.costs)
}

test "withdrawing a forecast whose step is due leaves only the ticks that were already late" {
  (now, late_ticks, allowance) = each((2, 0, 0), (4, 2, 20))
  var radio = resource_of(radio())
  _ = radio.release(0)
  expect radio.forecast(0, 100) == Advice { level: 0, ask_again_at: 2 }
  expect radio.forecast(now, now) == Advice { level: 0, ask_again_at: 5 }
  _ = radio.arrive(5)
  expect radio.costs.total() == 50 and radio.costs.planner == 50 and radio.costs.early_steps == 0
  expect radio.costs.late_ticks == late_ticks and radio.costs.slip_allowance == allowance
}

test "a forecast follows levels that are out of order, and skips one that's never cheapest" {
  var resource = resource_of(levels_of([(10, 0), (0, 130), (9, 20), (4, 30)]))
  _ = resource.release(0)
  expect resource.forecast(0, 100) == Advice { level: 0, ask_again_at: 2 }
  expect resource.advise(2) == Advice { level: 3, ask_again_at: 19 }
  expect resource.advise(19) == Advice { level: 1, ask_again_at: none }
  expect resource.arrive(100) == 1
  expect resource.costs.total() == 218 and resource.costs.planner == 130
}

test "a forecast can't move a resource that has only a ready level" {
  var resource = resource_of(levels_of([(7, 0)]))
  stay_ready = Advice { level: 0, ask_again_at: none }
  expect resource.release(0) == stay_ready
  expect resource.forecast(0, 100) == stay_ready
  expect resource.advise(50) == stay_ready
  _ = resource.arrive(100)
  expect resource.costs.total() == 700 and resource.costs.planner == 700
  expect has_no_slips(resource.costs)
}
