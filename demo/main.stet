// A hosting service retires a warm container between requests. A tick is a second, and costs are in
// millionths of a dollar. A restart's cost includes what the request's wait is worth.
import doze { Costs, Level, Policy, Resource, Ticks }

table Container | holding: Int | restart: Int {
  warm          | 40           | 0
  paused        | 10           | 900
  swapped       | 8            | 5000  // This is never the cheapest, so it goes unused.
  stopped       | 0            | 7000
}

const seconds_per_request = 2

// Waits for a request. A real service would sleep until the next one or the time to ask again, and
// if both had come, it would take the request first, as this does.
fn idle_until(edit container: Resource, start: Ticks, request_time: Ticks) {
  var advice = container.release(start)
  while advice.ask_again_at is some(now) and now < request_time {
    advice = container.advise(now)
    log(now, "{Container.all[advice.level]}")
  }

  level = container.arrive(request_time)
  log(request_time, "a request finds it {Container.all[level]}")
}

fn log(now: Ticks, event: Str) { Console.print("{now.text().pad_start(5)}s  {event}") }

// Serves requests one at a time. Their times of arrival are in order.
fn serve(request_times: [Ticks]) -> Costs {
  levels = Container.all.map(state => Level { holding: state.holding, restart: state.restart })
  var container = Resource.new(Policy.new(levels)), free_at: Ticks = 0
  for request_time in request_times {
    // The container is only released once all its work is done.
    if request_time < free_at {
      log(request_time, "a request finds it busy")
    } else {
      idle_until(edit container, free_at, request_time)
    }

    free_at = max(free_at, request_time) + seconds_per_request
  }

  container.costs
}

fn main() {
  costs = serve([12, 20, 95, 2000, 2032])
  Console.print("Paid {costs.total()}: {costs.holding} to hold and {costs.restart} to restart.")
  Console.print("A planner who knew every request would have paid {costs.planner}.")
}
