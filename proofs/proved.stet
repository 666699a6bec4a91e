// The invariants and lemmas that the proofs in proved.stet use. None of them is a promise.

part of proved

// The resource has been on time since the start of this spell, and this is its latest advice.
spec fn is_waiting(resource: Resource, advice: Advice, start: Ticks, arrival: Ticks) -> Bool {
  resource.idle_since() == start
    and resource.is_on_time_for(arrival)
    and resource.is_time_to_ask(advice.ask_again_at)
    and keeps_up_with_usual(resource, start, resource.clock)
}

// By this time it will have paid no more than usual to hold, and just that if it has no forecasts
// or has lingered until then. And it's at least as deep as usual.
spec fn keeps_up_with_usual(resource: Resource, start: Ticks, time: Ticks) -> Bool {
  level = resource.policy.levels[resource.level()]
  held =
    resource.holding_so_far() - resource.costs.holding + level.holding * (time - resource.clock)
  usual = usual_holding(resource.policy.levels, time - start)
  (held == usual or (held < usual and resource.has_forecasts() and time - start > resource.linger))
    and level.restart >= best_level(resource.policy.levels, time - start).restart
}

// Its level is no deeper than the planner's for this arrival. Nor is its goal, unless it will
// linger until then.
spec fn is_safe(resource: Resource, start: Ticks, arrival: Ticks) -> Bool {
  (resource.expected_length(start) <= arrival - start or arrival - start <= resource.linger)
    and not is_too_deep(resource.policy.levels, resource.level(), arrival - start)
}

proof fn waiting_costs_no_more_than_usual(
  resource: Resource,
  advice: Advice,
  start: Ticks,
  time: Ticks,
) {
  require resource.idle_since() == start and resource.is_time_to_ask(advice.ask_again_at)
  require keeps_up_with_usual(resource, start, resource.clock)
  require resource.clock <= time <= (advice.ask_again_at else time)

  claim keeps_up_with_usual(resource, start, time) and resource.late_ticks_until(time) == 0

  decreases time

  if time > resource.clock {
    waiting_costs_no_more_than_usual(resource, advice, start, time - 1)
    is_deep_enough_until_due(resource, start, time - 1)
  }
}

// In a tick when nothing is due, the level is the usual one, or a deeper one if there are
// forecasts and the linger time is over.
proof fn is_deep_enough_until_due(resource: Resource, since: Ticks, time: Ticks) {
  require resource.idle_since() == since and time >= resource.clock and not resource.is_due_at(time)

  spec level = resource.policy.levels[resource.level()]
  spec usual = best_level(resource.policy.levels, time - since + 1)

  claim level == usual
    or (resource.has_forecasts() and time - since >= resource.linger and is_deeper(level, usual))

  spec due = resource.policy.steps_due(time - since)
  steps_reach_best_level(resource.policy, time - since)
  if due < resource.steps_taken() {
    more_steps_go_deeper(resource.policy, due, resource.steps_taken())
  }
}

// Advice is never too deep for a spell that outlasts both this tick and the forecast, or that
// outlasts this tick and ends within the linger time.
proof fn advice_is_not_too_deep(resource: Resource, previous: Size, since: Ticks, length: Ticks) {
  spec policy = resource.policy

  require resource.idle_since() == since and resource.is_in_deepest_choice(previous)
  require resource.clock - since < length
  require resource.expected_length(since) <= length or length <= resource.linger

  claim is_too_deep(policy.levels, previous, length)
    or not is_too_deep(policy.levels, resource.level(), length)

  too_deep_until_entered(policy, resource.steps_taken(), length)
  too_deep_until_entered(policy, resource.steps_taken(), resource.expected_length(since))
  too_deep_until_entered(policy, policy.steps_due(resource.clock - since), length)
}

proof fn restart_is_no_more_than_planners(resource: Resource, length: Ticks) {
  spec policy = resource.policy

  require not is_too_deep(policy.levels, resource.level(), length)

  claim policy.levels[resource.level()].restart <= best_level(policy.levels, length).restart

  if length > 0 {
    spec due = policy.steps_due(length - 1)
    too_deep_until_entered(policy, resource.steps_taken(), length)
    steps_reach_best_level(policy, length - 1)
    if resource.steps_taken() < due { more_steps_go_deeper(policy, resource.steps_taken(), due) }
  }
}

// The level in a plan that's cheapest to hold.
spec fn thriftiest(plan: [Stay]) -> Level {
  claim plan.size == 0 or any stay in plan { stay.level == result }

  last = plan.last() else return Level { holding: 0, restart: 0 }
  if plan.size == 1 { return last.level }
  earlier = thriftiest(plan[..plan.size - 1])
  if last.level.holding < earlier.holding { last.level } else { earlier }
}

proof fn one_level_does_as_well(plan: [Stay], next_restart: Int) {
  require plan.size > 0

  claim thriftiest(plan).holding * plan_length(plan)
      + max(thriftiest(plan).restart - next_restart, 0)
    <= plan_cost(plan, next_restart)

  if plan.size > 1 {
    one_level_does_as_well(plan[..plan.size - 1], plan[plan.size - 1].level.restart)
  }
}
