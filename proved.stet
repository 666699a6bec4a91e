// The package's promises that don't belong to any one call, and the callers that they describe.
// This file is only here for its proofs, and users can't import it.

part proofs/proved

import ./costs { Costs }
import ./levels { Level, Ticks, best_level, is_cheapest, least_cost, ready }
import ./policy {
  Advice, Policy, cheapest_until_next_step, is_deeper, more_steps_go_deeper, steps_reach_best_level,
}
import ./resource { Resource }
import ./spell { is_too_deep, too_deep_until_entered }

// The resource is in use for `busy` ticks, and then nothing arrives for `idle` ticks.
pub data Visit {
  busy: Ticks,
  idle: Ticks,
  while_busy: List<Forecast> = [],
  while_idle: List<Forecast> = [],
}

// Its times are on the resource's clock, and it's left out if it's made out of turn. If a step is
// due in the same tick, `follows_step` says which comes first.
pub data Forecast { made_at: Ticks, expected_at: Ticks, follows_step: Bool = false }

// The main promise. Over any sequence of arrivals, a caller who's on time pays at most twice what
// the planner does, however wrong the forecasts are, and whatever the linger time is.
pub fn serve_on_time(
  policy: Policy,
  visits: [Visit],
  learns: Bool = false,
  linger: Ticks = 0,
) -> Costs {
  proved require visits.sum(visit => visit.busy + visit.idle) <= Int.max_value()
  claim succeeds
    and result.holding + result.restart
      <= 2 * visits.sum(visit => least_cost(policy.levels, visit.idle))
  claim succeeds and result.late_ticks == 0 and result.early_steps == 0
  claim succeeds and result.slip_allowance == 0

  // Every visit is served in full, so the bound isn't met by leaving some out.
  claim succeeds and result.spells == visits.size
  claim succeeds and result.idle_ticks == visits.sum(visit => visit.idle)
  claim succeeds and result.planner == visits.sum(visit => least_cost(policy.levels, visit.idle))
  claim terminates

  var resource = if learns {
    Resource.learning(policy, linger)
  } else {
    Resource.new(policy, linger)
  }

  for index, visit in visits {
    invariant resource.costs.planner
      == visits[..index].sum(done => least_cost(policy.levels, done.idle))

    start = resource.clock + visit.busy
    forecast_while_busy(edit resource, start, visit.while_busy)
    idle_on_time(edit resource, start, start + visit.idle, visit.while_idle)
  }

  resource.costs
}

fn forecast_while_busy(edit resource: Resource, end: Ticks, forecasts: [Forecast]) {
  proved require resource.idle_since() is none and resource.clock <= end
  claim succeeds and resource.idle_since() is none and resource.clock <= end
  claim resource.policy == old resource.policy and resource.costs == old resource.costs

  for forecast in forecasts {
    if resource.clock <= forecast.made_at <= end {
      _ = resource.forecast(forecast.made_at, forecast.expected_at)
    }
  }
}

// Takes the resource through one spell. The claims about what that costs are promises too.
fn idle_on_time(edit resource: Resource, start: Ticks, arrival: Ticks, forecasts: [Forecast]) {
  proved require resource.idle_since() is none and resource.clock <= start <= arrival
  claim succeeds
  claim resource.policy == old resource.policy and resource.idle_since() is none
  claim resource.clock == arrival
  claim resource.costs.spells == old resource.costs.spells + 1
  claim resource.costs.idle_ticks == old resource.costs.idle_ticks + (arrival - start)
  claim resource.costs.late_ticks == old resource.costs.late_ticks
  claim resource.costs.early_steps == old resource.costs.early_steps
  claim resource.costs.planner
    == old resource.costs.planner + least_cost(resource.policy.levels, arrival - start)

  // If work doesn't come before it's expected, the spell costs no more than it would without
  // forecasts. What's expected at the start was either learned or forecast while in use.
  spec usual = old resource.costs.total() + usual_cost(old resource.policy.levels, arrival - start)
  spec starts_safe = (old resource).expected_length(start) <= arrival - start

  claim if starts_safe and none_is_after(forecasts, arrival) { resource.costs.total() <= usual }
  claim if not (old resource).has_forecasts() and forecasts.size == 0 {
    resource.costs.total() == usual
  }

  // Work that comes within the linger time never pays for a wrong forecast.
  spec lingers_throughout = arrival - start <= old resource.linger

  claim if lingers_throughout { resource.costs.total() == usual }

  var advice = resource.release(start)
  for index, forecast in forecasts {
    invariant if lingers_throughout or (starts_safe and none_is_after(forecasts, arrival)) {
      is_safe(resource, start, arrival)
    }

    invariant if index == 0 { resource.has_forecasts() == (old resource).has_forecasts() }
    invariant is_waiting(resource, advice, start, arrival)

    if resource.clock <= forecast.made_at <= arrival {
      advice = forecast_on_time(edit resource, advice, start, arrival, forecast)
    }
  }

  advice = wait_until(edit resource, advice, start, arrival, arrival)
  proof waiting_costs_no_more_than_usual(resource, advice, start, arrival)
  proof if is_safe(resource, start, arrival) {
    restart_is_no_more_than_planners(resource, arrival - start)
  }

  _ = resource.arrive(arrival)
}

fn forecast_on_time(
  edit resource: Resource,
  advice: Advice,
  start: Ticks,
  arrival: Ticks,
  forecast: Forecast,
) -> Advice {
  proved require is_waiting(resource, advice, start, arrival)
    and resource.clock <= forecast.made_at <= arrival
  claim succeeds and is_waiting(resource, result, start, arrival)
  claim resource.policy == old resource.policy and resource.costs == old resource.costs
  claim resource.linger == old resource.linger
  claim if is_safe(old resource, start, arrival)
      and (forecast.expected_at <= arrival or arrival - start <= resource.linger) {
    is_safe(resource, start, arrival)
  }

  now = forecast.made_at
  end = if forecast.follows_step and now < arrival { now + 1 } else { now }
  latest = wait_until(edit resource, advice, start, arrival, end)
  proof waiting_costs_no_more_than_usual(resource, latest, start, now)
  resource.forecast(now, forecast.expected_at)
}

// Being on time means asking again whenever told to, unless something has arrived by then.
fn wait_until(
  edit resource: Resource,
  advice: Advice,
  start: Ticks,
  arrival: Ticks,
  end: Ticks,
) -> Advice {
  proved require is_waiting(resource, advice, start, arrival) and end <= arrival
  claim succeeds
    and is_waiting(resource, result, start, arrival)
    and (result.ask_again_at else end) >= end
  claim resource.clock == old resource.clock or resource.clock < end
  claim resource.policy == old resource.policy and resource.costs == old resource.costs
  claim resource.has_forecasts() == (old resource).has_forecasts()
  claim resource.linger == old resource.linger
  claim if is_safe(old resource, start, arrival) { is_safe(resource, start, arrival) }

  var latest = advice
  while latest.ask_again_at is some(next) and next < end {
    // Each step is on time.
    invariant is_waiting(resource, latest, start, arrival)

    // It leads no deeper than the usual rule or the goal does.
    invariant if is_safe(old resource, start, arrival) { is_safe(resource, start, arrival) }
    decreases end - (latest.ask_again_at else end).clamp(0, end)

    spec before = resource
    proof waiting_costs_no_more_than_usual(resource, latest, start, next)
    latest = resource.advise(next)
    proof if is_safe(before, start, arrival) {
      advice_is_not_too_deep(resource, before.level(), start, arrival - start)
    }
  }

  latest
}

spec fn none_is_after(forecasts: [Forecast], arrival: Ticks) -> Bool {
  every forecast in forecasts { forecast.expected_at <= arrival }
}

// What a spell costs an on-time caller who has no forecasts.
spec fn usual_cost(levels: [Level], length: Int) -> Int {
  usual_holding(levels, length) + best_level(levels, length).restart
}

spec fn usual_holding(levels: [Level], length: Int) -> Int {
  if length <= 0 { return 0 }
  usual_holding(levels, length - 1) + best_level(levels, length).holding
}

pub type Call = release(Ticks) | advise(Ticks) | arrive(Ticks) | forecast(Ticks, Ticks)

// Nothing that a user can call panics, with any levels and any calls in any order. A function's own
// `never panics` would allow it a `require` that its callers can break, and this doesn't.
pub fn call_in_any_order(
  levels: [Level],
  idle_for: Ticks,
  learns: Bool,
  linger: Ticks,
  calls: [Call],
) {
  claim never panics
  claim terminates

  policy = Policy.new(levels) catch _ { return }
  _ = policy.advise(idle_for)

  var resource = if learns {
    Resource.learning(policy, linger)
  } else {
    Resource.new(policy, linger)
  }

  for index, call in calls {
    // A list is too short to overflow the count of spells.
    invariant resource.costs.spells <= index

    make_call(edit resource, call)
    read_all(resource)
  }
}

// A refusal is dropped, so that the calls after one are covered too.
fn make_call(edit resource: Resource, call: Call) {
  proved require resource.costs.spells < Size.largest()
  claim resource.costs.spells <= old resource.costs.spells + 1
  claim never panics

  match call {
    :release(now) => _ = resource.release(now) catch _ {}
    :advise(now) => _ = resource.advise(now) catch _ {}
    :arrive(now) => _ = resource.arrive(now) catch _ {}
    :forecast(now, expected_at) => _ = resource.forecast(now, expected_at) catch _ {}
  }
}

fn read_all(resource: Resource) {
  claim never panics

  _ = (resource.level(), resource.idle_since(), resource.costs.total())
}

// Once an arrival has been reported, with any time, every answer is to stay ready until a release
// is accepted. That holds even for a caller who ignores refusals.
pub fn answers_until_release(
  edit resource: Resource,
  arrival: Ticks,
  calls: [Call],
) -> List<Advice> {
  claim every advice in result { advice == Advice { level: ready, ask_again_at: none } }

  _ = resource.arrive(arrival) catch _ {}

  var answers = List<Advice>()
  for call in calls {
    invariant resource.idle_since() is none

    match call {
      :release(now) => {
        _ = resource.release(now) catch _ { continue }
        break
      }
      :advise(now) => answers.push(resource.advise(now) catch _ { continue })
      :arrive(now) => _ = resource.arrive(now) catch _ {}
      :forecast(now, time) => answers.push(resource.forecast(now, time) catch _ { continue })
    }
  }

  answers
}

// A straggler's spell doesn't end a forecast whose time is still to come. The forecast is made
// before or during the spell, and then any calls follow, up to the next arrival or forecast.
// Returns the spell's length, if that was an arrival that ended one.
pub fn forecast_until_arrival(
  edit resource: Resource,
  made_at: Ticks,
  expected_at: Ticks,
  calls: [Call],
) -> Ticks? {
  claim every start: Ticks {
    if result is some(length) and length < resource.linger and resource.clock < expected_at {
      resource.expected_length(start) == max(expected_at - start, 0)
    }
  }

  _ = resource.forecast(made_at, expected_at) catch _ { return none }
  for call in calls {
    invariant resource.forecast_from(resource.clock) == max(expected_at, resource.clock)

    match call {
      :release(now) => _ = resource.release(now) catch _ {}
      :advise(now) => _ = resource.advise(now) catch _ {}
      :forecast(_, _) => break
      :arrive(now) => {
        since = try resource.idle_since()
        _ = resource.arrive(now) catch _ {}
        return resource.clock - since
      }
    }
  }

  none
}

// The longer a resource is idle, the more deeply it sleeps.
pub proof fn only_sleeps_more_deeply(policy: Policy, earlier: Ticks, later: Ticks) {
  require earlier <= later

  spec first = policy.advise(earlier).level
  spec second = policy.advise(later).level

  claim second == first or is_deeper(policy.levels[second], policy.levels[first])
}

// The advice stays the same until it's time to ask again, and then the level changes.
pub proof fn asks_again_just_in_time(policy: Policy, earlier: Ticks, later: Ticks) {
  require earlier <= later

  spec first = policy.advise(earlier)
  spec second = policy.advise(later)

  claim if first.ask_again_at is some(next) and later >= next {
    second.level != first.level
  } else {
    second == first
  }
}

// Without forecasts, a step is due just when the level wouldn't be the cheapest if the spell ended
// with that tick. So those are the ticks that count as late.
pub proof fn late_just_when_not_cheapest(resource: Resource, time: Ticks) {
  require not resource.has_forecasts() and time >= resource.clock

  claim resource.is_due_at(time)
    == (resource.idle_since() is some(since)
      and not is_cheapest(resource.policy.levels, resource.level(), time - since + 1))

  if resource.idle_since() is some(since) {
    cheapest_until_next_step(resource.policy, resource.steps_taken(), time - since + 1)
  }
}

// Without forecasts, it can be too deep only in the tick that it stepped. So every arrival that
// finds it too deep counts as an early step.
pub proof fn too_deep_only_at_a_step(resource: Resource, time: Ticks) {
  require not resource.has_forecasts() and time >= resource.clock

  claim if resource.idle_since() is some(since)
      and is_too_deep(resource.policy.levels, resource.level(), time - since) {
    resource.has_just_stepped() and time == resource.clock
  }

  if resource.idle_since() is some(since) {
    too_deep_until_entered(resource.policy, resource.steps_taken(), time - since)
  }
}

// A plan for one idle spell is a list of stays, which may go up and down through the levels.
pub data Stay { level: Level, ticks: Ticks }

pub spec fn plan_length(plan: [Stay]) -> Int { plan.sum(stay => stay.ticks) }

// What a plan costs, if it ends by moving to a level whose restart cost is `next_restart`. Stepping
// down is free, and stepping up costs only the difference between the two restart costs.
pub spec fn plan_cost(plan: [Stay], next_restart: Int) -> Int {
  last = plan.last() else return 0
  plan_cost(plan[..plan.size - 1], last.level.restart)
    + last.level.holding * last.ticks
    + max(last.level.restart - next_restart, 0)
}

// The planner that we compare with stays in one level for a whole spell. Changing levels wouldn't
// save it anything.
pub proof fn no_plan_beats_the_planner(levels: [Level], plan: [Stay]) {
  require plan.size > 0 and every stay in plan { levels.has(stay.level) }

  claim least_cost(levels, plan_length(plan)) <= plan_cost(plan, 0)

  one_level_does_as_well(plan, 0)
}
