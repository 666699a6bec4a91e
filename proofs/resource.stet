// The definitions and lemmas that support the proofs about a resource. None of them is a promise.

part of resource

// What the proofs need to know of a resource's fields between calls.
spec fn Resource.is_consistent(self) -> Bool {
  cannot_overflow(@costs)
    and @costs.idle_ticks + @spell().length <= @clock
    and (@state is not :idle(spell) or (spell.is_valid(@policy) and @agrees_with(spell)))
    and (@uses_forecasts
      or (@forecast_from(@clock) is none
        and @recent_lengths is none
        and (@state is not :idle(spell) or spell.is_usual(@policy))))
}

spec fn Resource.agrees_with(self, spell: Spell) -> Bool {
  // The spell's copy is right, unless it expects nothing, and so never reads it.
  knows_savings = spell.savings == min(@costs.headroom(), ample_savings)
    or (spell.savings == 0 and spell.expected_length == 0)

  // A length that came from the caller's time can be turned back into one.
  forecast_fits =
    not spell.is_forecast or @clock - spell.length + spell.expected_length <= Int.max_value()

  // While it lingers, no step is taken before its usual tick.
  has_lingered =
    spell.length >= @linger or entry_length(@policy.steps, spell.taken) <= spell.length + 1

  knows_savings and forecast_fits and has_lingered
}

// `has_just_stepped` is true from a change of level until the clock moves.
spec fn Resource.tracks_steps(self, before: Resource) -> Bool {
  @has_just_stepped()
    == (@level() != before.level() or (before.has_just_stepped() and @clock == before.clock))
}

// These two let proofs/proved.stet see into the spell, which is private.

internal spec fn Resource.steps_taken(self) -> Size { @spell().taken }

// No step in this spell has been late, and none would be early for this arrival.
pub spec fn Resource.is_on_time_for(self, arrival: Int) -> Bool {
  @state is :idle(spell)
    and spell.late_ticks == 0
    and (@clock < arrival or (@clock == arrival and not spell.has_just_stepped))
}

proof fn steps_lead_to_deepest_choice(resource: Resource, spell: Spell, before: Size) {
  spec policy = resource.policy

  require resource.state == :idle(spell) and before <= spell.taken
  require every index, step in policy.steps {
    (index < spell.taken)
      == (index < before
        or step.after <= spell.length
        or spell.forecast_allows(policy, resource.linger, step, spell.length))
  }

  claim resource.is_in_deepest_choice(policy.level_after(before))

  spec usual = policy.steps_due(spell.length)

  if before < spell.taken { more_steps_go_deeper(policy, before, spell.taken) }
  if usual < spell.taken { more_steps_go_deeper(policy, usual, spell.taken) }
  prove every index, step in policy.steps {
    if resource.forecast_allows(step.level) { resource.is_as_deep_as(step.level) }
  } by {
    // The spell's own test allows it too, so that step was taken.
    spell_allows_what_resource_does(resource, spell, index)
    if index + 1 < spell.taken { more_steps_go_deeper(policy, index + 1, spell.taken) }
  }

  if spell.taken > max(before, usual) {
    spell_allows_what_resource_does(resource, spell, spell.taken - 1)
  }
}

// The spell's own test agrees with the one over all the spells, though its savings stop at what's
// ample.
proof fn spell_allows_what_resource_does(resource: Resource, spell: Spell, index: Size) {
  require resource.state == :idle(spell) and index < resource.policy.steps.size

  spec step = resource.policy.steps[index]

  claim spell.forecast_allows(resource.policy, resource.linger, step, spell.length)
    == resource.forecast_allows(step.level)

  too_deep_until_entered(resource.policy, index + 1, spell.expected_length)
  least_cost_grows(resource.policy.levels, spell.length, spell.length + 1)
}
