// The lemmas that spell.stet uses.

part of spell

// A level is too deep for just the spells that end before the usual rule would enter it.
pub proof fn too_deep_until_entered(policy: Policy, taken: Size, length: Ticks) {
  require taken <= policy.steps.size

  spec index = level_reached(policy.steps, taken)
  spec entry = entry_length(policy.steps, taken)

  claim is_too_deep(policy.levels, index, length) == (length < entry)

  cheapest_until_next_step(policy, taken, entry)
  if length < entry {
    more_steps_go_deeper(policy, 0, taken)

    // The planner's level is an earlier one.
    if length > 0 {
      spec fewer = policy.steps_due(length - 1)
      more_steps_go_deeper(policy, fewer, taken)
      cheapest_until_next_step(policy, fewer, length)
      spec best = policy.levels[level_reached(policy.steps, fewer)]
      prove is_no_worse(best, policy.levels[index], length)
      prove not is_no_worse(policy.levels[index], best, length)
    }
  } else {
    prove every other in policy.levels {
      if is_deeper(policy.levels[index], other) and length > 0 {
        is_no_worse(policy.levels[index], other, length)
      }
    } by {
      if entry > 0 {
        deeper_stays_ahead(policy.levels[index], other, entry, length)
      }
    }
  }
}

// The level was the cheapest for a spell that's no longer than this, whose bill has its restart.
proof fn restart_is_in_the_bill(policy: Policy, taken: Size, length: Int) {
  require taken <= policy.steps.size and entry_length(policy.steps, taken) <= length

  claim policy.levels[level_reached(policy.steps, taken)].restart
    <= least_cost(policy.levels, length)

  cheapest_until_next_step(policy, taken, entry_length(policy.steps, taken))
}

proof fn ticks_due_start_at(
  spell: Spell,
  policy: Policy,
  linger: Ticks,
  first: Ticks?,
  length: Ticks,
) {
  require spell.is_first_due_length(policy, linger, first) and length >= spell.length

  claim spell.ticks_due(policy, linger, length)
    == if first is some(due) { max(length - due, 0) } else { 0 }

  decreases length

  if length > spell.length { ticks_due_start_at(spell, policy, linger, first, length - 1) }
}

proof fn holding_keeps_bound(
  spell: Spell,
  policy: Policy,
  linger: Ticks,
  on_time_until: Ticks,
  length: Ticks,
) {
  require spell.is_valid(policy) and spell.length <= on_time_until <= length
  require on_time_until == spell.length
    or not spell.is_due_at_length(policy, linger, on_time_until - 1)

  spec rate = spell.prices(policy).holding
  spec ready_rate = policy.levels[ready].holding

  claim spell.holding_at(policy, length) <= ready_rate * length
  claim spell.holding_at(policy, length)
    <= least_cost(policy.levels, length) + spell.late_holding + rate * (length - on_time_until)

  // The ticks that are on time cost no more than they add to the planner's bill.
  if on_time_until > spell.length {
    keeps_pace_until_next_step(policy, spell.taken, spell.length, on_time_until)
  }

  // The late ones don't lower that bill, and no tick costs more than one of staying ready.
  least_cost_grows(policy.levels, on_time_until, length)
  holds_for_no_more_than_ready(policy, spell.taken)
}

// While the level is ahead of the planner's, the budget grows faster than the holding cost.
proof fn restart_stays_covered(spell: Spell, policy: Policy, length: Ticks) {
  require spell.is_valid(policy) and length >= spell.length

  spec entry = entry_length(policy.steps, spell.taken)
  spec restart = spell.prices(policy).restart

  claim if spell.length < length < entry {
    spell.holding_at(policy, length) + restart <= spell.budget(policy, length)
  }

  claim if length + 1 < entry {
    spell.holding_at(policy, length + 1) + restart <= spell.budget(policy, length + 1)
  }

  if spell.length < length < entry {
    keeps_pace_until_next_step(policy, spell.taken, spell.length + 1, length)
  }

  if length + 1 < entry {
    keeps_pace_until_next_step(policy, spell.taken, spell.length + 1, length + 1)
  }
}

// A step that's due by the usual rule is paid for by the next tick's bill.
proof fn step_keeps_bound(before: Spell, after: Spell, policy: Policy, linger: Ticks) {
  require before.is_valid(policy) and before.taken <= after.taken <= policy.steps.size
  require after == Spell {
    ..before,
    taken: after.taken,
    has_just_stepped: before.has_just_stepped or after.taken > before.taken,
  }

  require after.taken == before.taken
    or policy.steps[after.taken - 1].after <= before.length
    or before.forecast_allows(policy, linger, policy.steps[after.taken - 1], before.length)

  claim after.is_valid(policy)
  claim every step in policy.steps {
    after.forecast_allows(policy, linger, step, after.length)
      == before.forecast_allows(policy, linger, step, after.length)
  }

  if after.taken > before.taken {
    if policy.steps[after.taken - 1].after <= before.length {
      restart_is_in_the_bill(policy, after.taken, before.length + 1)
    }
  }
}

// These two are why the searches can be binary.

proof fn previous_steps_are_allowed_too(
  spell: Spell,
  policy: Policy,
  linger: Ticks,
  earlier: Size,
  later: Size,
) {
  require earlier < later < policy.steps.size

  claim if spell.forecast_allows(policy, linger, policy.steps[later], spell.length) {
    spell.forecast_allows(policy, linger, policy.steps[earlier], spell.length)
  }

  later_steps_cost_more(policy, earlier, later)
}

proof fn step_stays_allowed(
  spell: Spell,
  policy: Policy,
  linger: Ticks,
  shorter: Ticks,
  longer: Ticks,
) {
  require spell.taken < policy.steps.size and shorter <= longer < policy.steps[spell.taken].after

  spec next = policy.steps[spell.taken]

  claim if spell.forecast_allows(policy, linger, next, shorter) {
    spell.forecast_allows(policy, linger, next, longer)
  }

  keeps_pace_until_next_step(policy, spell.taken, shorter, longer)
  keeps_pace_until_next_step(policy, spell.taken, shorter + 1, longer + 1)
}
