// Forecasts, as a user of the package meets them.
import ./doze { Advice, TimeWentBackward }
import ./helpers { Outcome, has_no_slips, idle, levels_of, new_radio, resource_of, switch }

test "right forecasts come to cost what the planner pays" {
  var radio = new_radio()
  expect idle(edit radio, 0, 100, 100) == Outcome { moves: [(2, 1), (19, 2)], paid: 218 }
  expect idle(edit radio, 100, 200, 200) == Outcome { moves: [(100, 1), (105, 2)], paid: 150 }
  expect idle(edit radio, 200, 300, 300) == Outcome { moves: [(200, 2)], paid: 130 }
  expect radio.costs.total() == 498 and radio.costs.planner == 390 and has_no_slips(radio.costs)
}

test "without forecasts, the same spells cost double" {
  var radio = new_radio()
  for start in [0, 100, 200] { _ = idle(edit radio, start, start + 100, none) }
  expect radio.costs.total() == 780
}

test "savings grow from nothing" {
  var switch = resource_of(switch())
  for index, wait in [99, 98, 96, 92, 84, 68, 36, 0] {
    start = 1000 * index
    expect idle(edit switch, start, start + 1000, start + 1000).moves == [(start + wait, 1)]
  }

  expect switch.costs.total() == 1373 and switch.costs.planner == 800
}

test "a wrong forecast costs more, but is no slip" {
  var radio = new_radio()
  expect idle(edit radio, 0, 3, 100) == Outcome { moves: [(2, 1)], paid: 54 }
  expect radio.costs.planner == 30 and has_no_slips(radio.costs)
}

test "a forecast during a spell replaces the one before it" {
  var radio = new_radio()
  _ = radio.release(0)
  expect radio.advise(5) == Advice { level: 1, ask_again_at: 25 }
  expect radio.forecast(10, 100) == Advice { level: 1, ask_again_at: 23 }
  expect radio.forecast(16, 20) == Advice { level: 1, ask_again_at: 25 }
  expect radio.advise(25) == Advice { level: 2, ask_again_at: none }
  _ = radio.arrive(30)
  expect radio.costs.total() == 260 and radio.costs.planner == 130
}

test "a forecast during use is for the coming spell, unless more work arrives" {
  var radio = new_radio()
  expect radio.forecast(0, 30) == Advice { level: 0, ask_again_at: none }
  expect radio.release(10) == Advice { level: 0, ask_again_at: 12 }
  expect radio.advise(12) == Advice { level: 1, ask_again_at: 35 }
  before = copy radio
  expect radio.forecast(11, 500) fails TimeWentBackward { now: 11, latest: 12 }
  expect radio == before
  _ = radio.arrive(30)
  expect radio.costs.total() == 122 and radio.costs.planner == 110
  _ = radio.forecast(31, 500)
  _ = radio.arrive(32)
  expect radio.release(40) == Advice { level: 0, ask_again_at: 45 }
}

test "withdrawing a forecast doesn't wake the resource, or undo its cost" {
  var radio = new_radio()
  _ = radio.release(0)
  _ = radio.forecast(0, 100)
  expect radio.advise(2) == Advice { level: 1, ask_again_at: 19 }
  expect radio.forecast(2, each(0, 2)) == Advice { level: 1, ask_again_at: 25 }
  expect radio.advise(2) == Advice { level: 1, ask_again_at: 25 }
  expect radio.arrive(3) == 1 and radio.costs.total() == 54
}

test "a forecast of the last tick is answered at once, and exactly" {
  end = Int.max_value()
  var vault = resource_of(levels_of([(1, 0), (0, 1 << 62)]))
  _ = vault.release(0)
  expect vault.forecast(0, end) == Advice { level: 0, ask_again_at: (1 << 62) - 1 }
  _ = vault.advise((1 << 62) - 1)
  _ = vault.arrive(end)
  expect vault.costs.total() == end and vault.costs.planner == 1 << 62
}

test "a forecast follows levels that are out of order, and skips one that's never cheapest" {
  var resource = resource_of(levels_of([(10, 0), (0, 130), (9, 20), (4, 30)]))
  _ = resource.release(0)
  expect resource.forecast(0, 100) == Advice { level: 0, ask_again_at: 2 }
  expect resource.advise(2) == Advice { level: 3, ask_again_at: 19 }
  expect resource.advise(19) == Advice { level: 1, ask_again_at: none }
  expect resource.arrive(100) == 1
  expect resource.costs.total() == 218 and resource.costs.planner == 130
}

test "a forecast can't move a resource that has only a ready level" {
  var resource = resource_of(levels_of([(7, 0)]))
  stay_ready = Advice { level: 0, ask_again_at: none }
  expect resource.release(0) == stay_ready
  expect resource.forecast(0, 100) == stay_ready
  expect resource.advise(50) == stay_ready
  _ = resource.arrive(100)
  expect resource.costs.total() == 700 and resource.costs.planner == 700
  expect has_no_slips(resource.costs)
}

test "a wrong forecast costs more than none" {
  var radio = new_radio()
  _ = radio.release(0)
  _ = radio.forecast(0, 100)
  _ = radio.advise(2)
  _ = radio.arrive(3)
  expect radio.costs.total() == 54 and radio.costs.planner == 30  // It would have been 30.
}
