import ./helpers {
  SmallLevels, has_no_slips, levels_of, new_radio, plain_level, plain_planner_cost, radio,
  resource_of,
}
import ./levels { Level }

test "each idle spell steps down from its own start" {
  var radio = new_radio()
  expect radio.release(100) == Advice { level: 0, ask_again_at: 105 }
  expect radio.advise(105) == Advice { level: 1, ask_again_at: 125 }
  expect radio.advise(125) == Advice { level: 2, ask_again_at: none }
  expect radio.arrive(200) == 2 and radio.level() == 0
  expect radio.release(203) == Advice { level: 0, ask_again_at: 208 }
}

test "a timer from an earlier spell does no harm" {
  var radio = new_radio()
  _ = radio.release(0)
  _ = radio.arrive(3)
  expect radio.advise(5) == Advice { level: 0, ask_again_at: none }
  _ = radio.release(24)
  expect radio.advise(25) == Advice { level: 0, ask_again_at: 29 }
}

test "a caller who asks late skips the levels that it missed" {
  var radio = new_radio()
  _ = radio.release(0)
  expect radio.advise(30) == Advice { level: 2, ask_again_at: none }
}

test "releasing twice neither wakes the resource nor starts the spell again" {
  var radio = new_radio()
  _ = radio.release(0)
  _ = radio.advise(5)
  expect radio.release(9) == Advice { level: 1, ask_again_at: 25 }
}

test "a step that's due at once waits to be asked for" {
  var lamp = resource_of(levels_of([(100, 0), (0, 1)]))
  expect lamp.release(7) == Advice { level: 0, ask_again_at: 7 }
  expect lamp.advise(7) == Advice { level: 1, ask_again_at: none }
}

test "releasing again when a step is due says to ask at once, and not in the past" {
  var radio = new_radio()
  _ = radio.release(0)
  now = each(5, 6, 30)
  expect radio.release(now) == Advice { level: 0, ask_again_at: now }
  expect radio.advise(now).level == if now < 25 { 1 } else { 2 }

  // The delay still counts from when the step first fell due.
  _ = radio.arrive(40)
  expect radio.costs.late_ticks == now - 5 + if now < 25 { 15 } else { 0 }
}

test "a step after the end of time is never due" {
  end = Int.max_value()
  var radio = new_radio()
  expect radio.release(end - 5).ask_again_at == end
  expect radio.advise(end) == Advice { level: 1, ask_again_at: none }
}

test "a time that goes backward is refused, and changes nothing" {
  var radio = new_radio()
  _ = radio.release(10)
  before = copy radio
  expect radio.release(9) fails TimeWentBackward { now: 9, latest: 10 }
  expect radio.advise(9) fails TimeWentBackward { now: 9, latest: 10 }
  expect radio.forecast(9, 100) fails TimeWentBackward { now: 9, latest: 10 }
  expect radio == before
}

test "a refused time is explained with the latest time first" {
  var radio = new_radio()
  _ = radio.release(10)
  var message = ""
  _ = radio.advise(7) catch refusal { message = "{refusal}" }
  expect message == "the time went backward, from 10 to 7"
}

test "costs cover the spells that have ended, and not the time in use" {
  var radio = new_radio()
  _ = radio.release(100)
  _ = radio.advise(105)
  expect radio.costs == Costs {}
  _ = radio.arrive(110)
  _ = radio.arrive(150)
  _ = radio.release(200)
  _ = radio.arrive(203)
  expect radio.costs == Costs { spells: 2, idle_ticks: 13, holding: 100, restart: 30, planner: 100 }
  expect radio.costs.total() == 130
}

test "an arrival at a threshold is in time to prevent the step" {
  var radio = new_radio()
  _ = radio.release(0)
  expect radio.arrive(5) == 0
  expect radio.costs == Costs { spells: 1, idle_ticks: 5, holding: 50, planner: 50 }
}

test "a step just ahead of an arrival in the same tick is charged, and counted as early" {
  var lamp = resource_of(levels_of([(100, 0), (0, 150)]))
  _ = lamp.release(0)
  _ = lamp.advise(1)
  expect lamp.arrive(1) == 1
  expect lamp.costs.total() == 250 and lamp.costs.planner == 100 and lamp.costs.early_steps == 1
}

// On a real clock, a timer fires as its tick begins, and work may arrive later in that tick.
fn costs_if_timer_comes_first(levels: [Level], length: Int) -> Costs {
  var resource = resource_of(levels)
  var advice = resource.release(0)
  while advice.ask_again_at is some(next) and next <= length { advice = resource.advise(next) }
  _ = resource.arrive(length)
  resource.costs
}

test "with whole thresholds, a step just ahead of an arrival keeps the bound" {
  length = each(0..30)
  costs = costs_if_timer_comes_first(radio(), length)
  expect costs.early_steps == if length is 5 | 25 { 1 } else { 0 }
  expect costs.total() <= 2 * costs.planner
}

test "if a restart costs less than a tick of holding, an early step needs its slip allowance" {
  costs = costs_if_timer_comes_first(levels_of([(100, 0), (0, 99)]), 0)
  expect costs == Costs { spells: 1, restart: 99, planner: 0, early_steps: 1, slip_allowance: 99 }
}

test "the largest prices for the longest time are added up exactly" {
  most = Int.max_value()
  var furnace = resource_of(levels_of([(most, 0), (most - 1, most - 1)]))
  _ = furnace.release(0)
  _ = furnace.advise(most - 1)
  _ = furnace.arrive(most)
  expect furnace.costs.holding == i128(most) * most - 1
  expect furnace.costs.restart == most - 1
  expect furnace.costs.planner == i128(most) * most - 1
}

type Call = release | advise | arrive | wait(Wait)
type Wait = Int where 1 <= it <= 9

// It's time to ask again at the first tick from now on that belongs in another level.
fn plain_advice(levels: [Level], level: Int, idle_for: Int?, now: Int) -> Advice {
  length = idle_for else return Advice { level, ask_again_at: none }

  // No threshold is later than the largest restart cost, which is 60.
  for wait in 0..=60 {
    if plain_level(levels, length + wait) != level {
      return Advice { level, ask_again_at: now + wait }
    }
  }

  Advice { level, ask_again_at: none }
}

// The model keeps a meter running tick by tick, and knows nothing of thresholds.
test "any calls, on time or not, agree with a meter" (small: SmallLevels, calls: List<Call>) {
  levels = small.list()
  var resource = resource_of(levels)
  var now = 0, level = 0, idle_for: Int? = none, running = Costs {}, settled = Costs {}
  for call in calls {
    match call {
      :wait(ticks) => for _ in 0..ticks {
        now += 1
        if idle_for is some(length) {
          running.idle_ticks += 1
          running.holding += levels[level].holding
          if level != plain_level(levels, length) {
            running.late_ticks += 1
            running.slip_allowance += levels[level].holding
          }

          idle_for = length + 1
        }
      }
      :release => {
        idle_for = idle_for else 0
        expect resource.release(now) == plain_advice(levels, level, idle_for, now)
      }
      :advise => {
        if idle_for is some(length) { level = plain_level(levels, length) }
        expect resource.advise(now) == plain_advice(levels, level, idle_for, now)
      }
      :arrive => {
        expect resource.arrive(now) == level
        if idle_for.take() is some(length) {
          running.spells += 1
          running.restart += levels[level].restart
          running.planner += plain_planner_cost(levels, length)
          needed = if length == 0 { 0 } else { plain_level(levels, length - 1) }
          if levels[level].holding < levels[needed].holding {
            running.early_steps += 1
            running.slip_allowance += min(levels[0].holding, levels[level].restart)
          }
        }

        level = 0
        settled = running
      }
    }

    expect resource.level() == level and resource.costs == settled
  }
}

test "the clock is the latest time, and a spell keeps its start until an arrival" {
  var radio = new_radio()
  expect radio.clock == 0 and radio.idle_since() is none
  _ = radio.release(10)
  _ = radio.advise(15)
  _ = radio.release(18)
  expect radio.clock == 18 and radio.idle_since() == 10
  expect radio.arrive(13) == 1
  expect radio.clock == 18 and radio.idle_since() is none
  expect radio.costs.spells == 1 and radio.costs.idle_ticks == 8
  expect radio.costs.total() == 92 and radio.costs.planner == 62 and has_no_slips(radio.costs)
}
