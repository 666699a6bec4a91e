// A slow model of a resource without forecasts. It keeps a meter running tick by tick, and knows
// nothing of thresholds. Its planner searches every plan, which the one in model.tests doesn't.
import ./doze { Advice, Costs, Level }
import ./helpers { SmallLevels, plain_level, plain_planner_cost, resource_of }

type Call = release | advise | arrive | wait(Wait)
type Wait = Int where 1 <= it <= 9

// It's time to ask again at the first tick from now on that belongs in another level.
fn plain_advice(levels: [Level], level: Int, idle_for: Int?, now: Int) -> Advice {
  length = idle_for else return Advice { level, ask_again_at: none }

  // No threshold is later than the largest restart cost, which is 60.
  for wait in 0..=60 {
    if plain_level(levels, length + wait) != level {
      return Advice { level, ask_again_at: now + wait }
    }
  }

  Advice { level, ask_again_at: none }
}

test "any calls, on time or not, agree with a meter" (small: SmallLevels, calls: List<Call>) {
  levels = small.list()
  var resource = resource_of(levels)
  var now = 0, level = 0, idle_for: Int? = none, running = Costs {}, settled = Costs {}
  for call in calls {
    match call {
      :wait(ticks) => for _ in 0..ticks {
        now += 1
        if idle_for is some(length) {
          running.idle_ticks += 1
          running.holding += levels[level].holding
          if level != plain_level(levels, length) {
            running.late_ticks += 1
            running.slip_allowance += levels[level].holding
          }

          idle_for = length + 1
        }
      }
      :release => {
        idle_for = idle_for else 0
        expect resource.release(now) == plain_advice(levels, level, idle_for, now)
      }
      :advise => {
        if idle_for is some(length) { level = plain_level(levels, length) }
        expect resource.advise(now) == plain_advice(levels, level, idle_for, now)
      }
      :arrive => {
        expect resource.arrive(now) == level
        if idle_for.take() is some(length) {
          running.spells += 1
          running.restart += levels[level].restart
          running.planner += plain_planner_cost(levels, length)
          needed = if length == 0 { 0 } else { plain_level(levels, length - 1) }
          if levels[level].holding < levels[needed].holding {
            running.early_steps += 1
            running.slip_allowance += min(levels[0].holding, levels[level].restart)
          }
        }

        level = 0
        settled = running
      }
    }

    expect resource.level() == level and resource.costs == settled
  }
}
