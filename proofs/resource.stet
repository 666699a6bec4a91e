// The lemmas that resource.stet uses.

part of resource

// Without forecasts, a step is due just when the level wouldn't be the cheapest if the spell ended
// with that tick. So those are the ticks that count as late.
pub proof fn usually_due_when_not_cheapest(resource: Resource, time: Ticks) {
  require not resource.has_forecasts() and time >= resource.clock

  claim resource.is_due_at(time)
    == (resource.idle_since() is some(since)
      and not is_cheapest(resource.policy.levels, resource.level(), time - since + 1))

  if resource.state is :idle(spell) {
    spec length = spell.length + (time - resource.clock)
    cheapest_until_next_step(resource.policy, spell.taken, length + 1)
  }
}

// Without forecasts, it can be too deep only in the tick that it stepped. So every arrival that
// finds it too deep counts as an early step.
pub proof fn usually_too_deep_only_at_a_step(resource: Resource, time: Ticks) {
  require not resource.has_forecasts() and time >= resource.clock

  claim if resource.idle_since() is some(since)
      and is_too_deep(resource.policy.levels, resource.level(), time - since) {
    resource.has_just_stepped() and time == resource.clock
  }

  if resource.state is :idle(spell) {
    too_deep_until_entered(resource.policy, spell.taken, spell.length + (time - resource.clock))
  }
}

// In a tick when nothing is due, the level is the usual one, or a deeper one if there are
// forecasts and the linger time is over.
pub proof fn is_deep_enough_until_due(resource: Resource, since: Ticks, time: Ticks) {
  require resource.idle_since() == since and time >= resource.clock and not resource.is_due_at(time)

  spec level = resource.policy.levels[resource.level()]
  spec usual = best_level(resource.policy.levels, time - since + 1)

  claim level == usual
    or (resource.has_forecasts() and time - since >= resource.linger and is_deeper(level, usual))

  if resource.state is :idle(spell) {
    spec due = resource.policy.steps_due(time - since)
    steps_reach_best_level(resource.policy, time - since)
    if due < spell.taken { more_steps_go_deeper(resource.policy, due, spell.taken) }
  }
}

// Advice is never too deep for a spell that outlasts both this tick and the forecast, or that
// outlasts this tick and ends within the linger time.
pub proof fn advice_is_not_too_deep(
  resource: Resource,
  previous: Size,
  since: Ticks,
  length: Ticks,
) {
  spec policy = resource.policy

  require resource.idle_since() == since and resource.is_in_deepest_choice(previous)
  require resource.clock - since < length
  require resource.expected_length(since) <= length or length <= resource.linger

  claim is_too_deep(policy.levels, previous, length)
    or not is_too_deep(policy.levels, resource.level(), length)

  if resource.state is :idle(spell) {
    too_deep_until_entered(policy, spell.taken, length)
    too_deep_until_entered(policy, spell.taken, spell.expected_length)
    too_deep_until_entered(policy, policy.steps_due(spell.length), length)
  }
}

pub proof fn restart_is_no_more_than_planners(resource: Resource, length: Ticks) {
  spec policy = resource.policy

  require not is_too_deep(policy.levels, resource.level(), length)

  claim policy.levels[resource.level()].restart <= best_level(policy.levels, length).restart

  if resource.state is :idle(spell) and length > 0 {
    spec due = policy.steps_due(length - 1)
    too_deep_until_entered(policy, spell.taken, length)
    steps_reach_best_level(policy, length - 1)
    if spell.taken < due { more_steps_go_deeper(policy, spell.taken, due) }
  }
}

proof fn steps_lead_to_deepest_choice(resource: Resource, spell: Spell, before: Size) {
  spec policy = resource.policy

  require resource.state == :idle(spell) and before <= spell.taken
  require every index, step in policy.steps {
    (index < spell.taken)
      == (index < before
        or step.after <= spell.length
        or spell.forecast_allows(policy, resource.linger, step, spell.length))
  }

  claim resource.is_in_deepest_choice(policy.level_after(before))

  spec usual = policy.steps_due(spell.length)

  if before < spell.taken { more_steps_go_deeper(policy, before, spell.taken) }
  if usual < spell.taken { more_steps_go_deeper(policy, usual, spell.taken) }
  prove every index, step in policy.steps {
    if resource.forecast_allows(step.level) { resource.is_as_deep_as(step.level) }
  } by {
    // The spell's own test allows it too, so that step was taken.
    spell_allows_what_resource_does(resource, spell, index)
    if index + 1 < spell.taken { more_steps_go_deeper(policy, index + 1, spell.taken) }
  }

  if spell.taken > max(before, usual) {
    spell_allows_what_resource_does(resource, spell, spell.taken - 1)
  }
}

// The spell's own test agrees with the one over all the spells, though its savings stop at what's
// ample.
proof fn spell_allows_what_resource_does(resource: Resource, spell: Spell, index: Size) {
  require resource.state == :idle(spell) and index < resource.policy.steps.size

  spec step = resource.policy.steps[index]

  claim spell.forecast_allows(resource.policy, resource.linger, step, spell.length)
    == resource.forecast_allows(step.level)

  too_deep_until_entered(resource.policy, index + 1, spell.expected_length)
  least_cost_grows(resource.policy.levels, spell.length, spell.length + 1)
}
