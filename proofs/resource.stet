// The lemmas that resource.stet uses.

part of resource

proof fn steps_lead_to_deepest_choice(resource: Resource, spell: Spell, before: Size) {
  spec policy = resource.policy

  require resource.state == :idle(spell) and before <= spell.taken
  require every index, step in policy.steps {
    (index < spell.taken)
      == (index < before
        or step.after <= spell.length
        or spell.forecast_allows(policy, resource.linger, step, spell.length))
  }

  claim resource.is_in_deepest_choice(policy.level_after(before))

  spec usual = policy.steps_due(spell.length)

  if before < spell.taken { more_steps_go_deeper(policy, before, spell.taken) }
  if usual < spell.taken { more_steps_go_deeper(policy, usual, spell.taken) }
  prove every index, step in policy.steps {
    if resource.forecast_allows(step.level) { resource.is_as_deep_as(step.level) }
  } by {
    // The spell's own test allows it too, so that step was taken.
    spell_allows_what_resource_does(resource, spell, index)
    if index + 1 < spell.taken { more_steps_go_deeper(policy, index + 1, spell.taken) }
  }

  if spell.taken > max(before, usual) {
    spell_allows_what_resource_does(resource, spell, spell.taken - 1)
  }
}

// The spell's own test agrees with the one over all the spells, though its savings stop at what's
// ample.
proof fn spell_allows_what_resource_does(resource: Resource, spell: Spell, index: Size) {
  require resource.state == :idle(spell) and index < resource.policy.steps.size

  spec step = resource.policy.steps[index]

  claim spell.forecast_allows(resource.policy, resource.linger, step, spell.length)
    == resource.forecast_allows(step.level)

  too_deep_until_entered(resource.policy, index + 1, spell.expected_length)
  least_cost_grows(resource.policy.levels, spell.length, spell.length + 1)
}
