// One idle spell, and what it has cost so far. The factor of two comes from here: the holding costs
// no more than the planner's bill, and neither does the restart. A forecast can bring a step
// forward, to where its restart is more than that bill, but only if the bound has room for it.
//
// No step is brought forward until the spell is as long as the resource's `linger` time. The usual
// steps don't wait for that, since staying ready past the first of them could break the bound.

part proofs/spell

import ./levels {
  Level, Price, Ticks, is_cheapest, is_no_worse, least_cost, least_cost_grows, ready,
}
import ./policy {
  Policy, Step, cheapest_until_next_step, deeper_stays_ahead, has_whole_thresholds,
  holds_for_no_more_than_ready, is_deeper, keeps_pace_until_next_step, later_steps_cost_more,
  level_reached, more_steps_go_deeper, entry_length,
}

// A sum of costs. It's wide enough to hold the largest price for the longest time.
pub type Total = i128 where 0 <= it < 1 << 126

// This pays for any level's restart and a tick of its holding, so saving more would change nothing.
pub const ample_savings: i128 = 1 << 64

// How far the earlier spells' costs are below the bound, up to what's ample.
pub type Savings = i128 where 0 <= it <= ample_savings

pub data Spell {
  length: Ticks = 0,
  holding: Total = 0,

  // How many of the policy's steps have been taken, and whether any was taken in this very tick.
  taken: Size = 0,
  has_just_stepped: Bool = false,

  // The ticks that passed while a step was due, and their part of `holding`.
  late_ticks: Ticks = 0,
  late_holding: Total = 0,

  // The steps that fall before this length lead to the goal, so 0 asks for nothing.
  expected_length: Ticks = 0,

  // Whether that length is from the caller's forecast, which a straggler may leave standing.
  is_forecast: Bool = false,

  // A copy of `Costs.savings()`, which can't change during a spell. It's here for speed, since each
  // probe of a search reads it. Only a spell that expects something searches, so it stays 0 until
  // then. Copying it at every release would add up to a tenth to a resource without forecasts.
  savings: Savings = 0,
}

// Charges for the ticks that bring the spell to this length, which were spent in its current level.
// Nearly every call runs this and `length_at_next_step`, so both are inlined, for speed.
pub inline fn Spell.extend(edit self, policy: Policy, linger: Ticks, length: Ticks) {
  proved require @is_valid(policy) and length >= @length
  claim @is_valid(policy) and @length == length and @taken == old @taken
  claim @expected_length == old @expected_length and @is_forecast == old @is_forecast
  claim @savings == old @savings
  claim @has_just_stepped == (old @has_just_stepped and length == old @length)
  claim @holding == (old self).holding_at(policy, length)
  claim @late_ticks == old @late_ticks + (old self).ticks_due(policy, linger, length)
  claim @late_holding
    == old @late_holding + @prices(policy).holding * (old self).ticks_due(policy, linger, length)
  claim @is_due_at_length(policy, linger, length)
    == (old self).is_due_at_length(policy, linger, length)

  due_at = @length_at_next_step(policy, linger)
  on_time_until = min(due_at else length, length)

  proof ticks_due_start_at(self, policy, linger, due_at, length)
  proof holding_keeps_bound(self, policy, linger, on_time_until, length)
  proof restart_stays_covered(self, policy, length)

  rate = i128(@level_prices(policy).holding)
  @holding += rate * (length - @length)
  if on_time_until < length {
    @late_ticks += length - on_time_until
    @late_holding += rate * (length - on_time_until)
  }

  if length > @length { @has_just_stepped = false }
  @length = length
}

// Takes the steps that are due.
pub fn Spell.step_down(edit self, policy: Policy, linger: Ticks) {
  proved require @is_valid(policy)
  claim @is_valid(policy) and @taken >= old @taken
  claim self == Spell {
    ..old self,
    taken: @taken,
    has_just_stepped: old @has_just_stepped or @taken > old @taken,
  }

  claim every index, step in policy.steps {
    (index < @taken)
      == (index < old @taken
        or step.after <= @length
        or @forecast_allows(policy, linger, step, @length))
  }

  claim (@taken > old @taken) == (old self).is_due_at_length(policy, linger, @length)
  claim not @is_due_at_length(policy, linger, @length)

  var taken = max(@taken, policy.steps_due(@length))
  if @expected_length > @length { taken = @steps_affordable(policy, linger, taken) }

  spec before = self
  if taken > @taken { @has_just_stepped = true }
  @taken = taken

  proof step_keeps_bound(before, self, policy, linger)
}

// Returns the first length, from this one on, at which a step will be due.
pub inline fn Spell.length_at_next_step(self, policy: Policy, linger: Ticks) -> Ticks? {
  proved require @is_valid(policy)
  claim @is_first_due_length(policy, linger, result)

  next = try policy.steps.get(@taken)
  if @length < next.after < @expected_length {
    return @first_affordable_length(policy, linger, next)
  }

  max(next.after, @length)
}

// Counts the steps up to the last that can be brought forward, given that this many are due anyway.
fn Spell.steps_affordable(self, policy: Policy, linger: Ticks, due: Size) -> Size {
  proved require @is_valid(policy) and due <= policy.steps.size
  claim due <= result <= policy.steps.size
  claim every index in due..policy.steps.size {
    (index < result) == @forecast_allows(policy, linger, policy.steps[index], @length)
  }

  count = due
    + policy.steps[due..].partition_point(step => @can_bring_forward(policy, linger, step, @length))

  prove if count > due {
    @forecast_allows(policy, linger, policy.steps[count - 1], @length)
  }

  prove if count < policy.steps.size {
    not @forecast_allows(policy, linger, policy.steps[count], @length)
  }

  prove every index in due..policy.steps.size {
    (index < count) == @forecast_allows(policy, linger, policy.steps[index], @length)
  } by {
    if index < count - 1 {
      previous_steps_are_allowed_too(self, policy, linger, index, count - 1)
    }

    if index > count {
      previous_steps_are_allowed_too(self, policy, linger, count, index)
    }
  }

  count
}

// Returns the first length at which the next step can be brought forward, or else its threshold.
fn Spell.first_affordable_length(self, policy: Policy, linger: Ticks, next: Step) -> Ticks {
  proved require @is_valid(policy) and policy.steps.get(@taken) == next and @length < next.after
  claim @length <= result <= next.after
  claim every length in @length..next.after {
    @forecast_allows(policy, linger, next, length) == (length >= result)
  }

  usual_wait = next.after - @length
  first = @length + usual_wait.partition_point(
    wait => not @can_bring_forward(policy, linger, next, @length + wait)
  )

  prove every length in @length..next.after {
    @forecast_allows(policy, linger, next, length) == (length >= first)
  } by {
    if length < first {
      step_stays_allowed(self, policy, linger, length, first - 1)
    } else {
      step_stays_allowed(self, policy, linger, first, length)
    }
  }

  first
}

// Whether a step leads no deeper than the goal, and the linger time will be over and the step
// affordable once the spell has reached this length in its current level.
fn Spell.can_bring_forward(self, policy: Policy, linger: Ticks, step: Step, length: Ticks) -> Bool {
  proved require @is_valid(policy) and step.level < policy.levels.size and length >= @length
  claim result == @forecast_allows(policy, linger, step, length)

  if step.after >= @expected_length or length < linger { return false }

  level = policy.levels[step.level]
  room = @savings + @late_holding
  paid = @holding + i128(@level_prices(policy).holding) * (length - @length) + level.restart

  // Work could come later in this tick, which would count as an early step, or at the next tick.
  paid - 2 * policy.planner_cost(u64(length)) <= room + early_step_allowance(policy, level)
    and paid + level.holding - 2 * policy.planner_cost(u64(length) + 1) <= room
}

// Whether an arrival now is a straggler, which is one that comes before the linger time is over.
pub fn Spell.is_ended_by_straggler(self, linger: Ticks) -> Bool { @length < linger }

// Returns the time at which the caller's forecast expects work, if that's still to come. `now` is
// the time at which the spell has its present length.
pub fn Spell.forecast_to_come(self, now: Ticks) -> Ticks? {
  proved require not @is_forecast or now - @length + @expected_length <= Int.max_value()

  if @is_forecast and @expected_length > @length {
    now + (@expected_length - @length)
  } else {
    none
  }
}

// Returns the cost of restarting now.
pub fn Spell.restart(self, policy: Policy) -> Total {
  proved require @is_valid(policy)
  claim result == policy.levels[level_reached(policy.steps, @taken)].restart
  claim @holding + result
    <= @budget(policy, @length)
      + if @would_count_early_step(policy) {
        early_step_allowance(policy, @prices(policy))
      } else {
        0
      }

  claim if has_whole_thresholds(policy) and @is_usual(policy) {
    result <= least_cost(policy.levels, @length)
  }

  // Unless the level is ahead of the planner's, the planner's bill includes this restart.
  spec entry = entry_length(policy.steps, @taken)
  proof if entry <= @length { restart_is_in_the_bill(policy, @taken, @length) }

  // At a whole threshold it ties with the level before it, which is the cheapest for this spell.
  prove if entry == @length + 1 {
    is_cheapest(policy.levels, level_reached(policy.steps, @taken - 1), @length)
  }

  @level_prices(policy).restart
}

// Whether an arrival now would count as an early step: the spell has just stepped, to a level
// that's deeper than the planner's.
pub fn Spell.would_count_early_step(self, policy: Policy) -> Bool {
  proved require @is_valid(policy)
  claim result
    == (@has_just_stepped
      and is_too_deep(policy.levels, level_reached(policy.steps, @taken), @length))

  proof too_deep_until_entered(policy, @taken, @length)

  @has_just_stepped and @taken > 0 and policy.steps[@taken - 1].after >= @length
}

// Returns what an early step to this level adds to the bound.
pub fn early_step_allowance(policy: Policy, level: Level) -> Price {
  min(policy.levels[ready].holding, level.restart)
}

// Returns the prices of the level that the spell is in.
pub fn Spell.level_prices(self, policy: Policy) -> Level {
  proved require @taken <= policy.steps.size

  policy.levels[policy.level_after(@taken)]
}

// The claims are written in terms of these definitions.

// All that must be true of a spell between calls. The holding has cost no more than the planner's
// bill, apart from the late ticks. If the level is ahead of the planner's, the budget covers its
// restart, both now and at the next tick.
pub spec fn Spell.is_valid(self, policy: Policy) -> Bool {
  ready_holding = policy.levels[ready].holding
  entry = entry_length(policy.steps, @taken)
  @taken <= policy.steps.size
    and @late_ticks <= @length
    and @late_holding <= @holding
    and @late_holding <= ready_holding * @late_ticks
    and @holding <= ready_holding * @length
    and @holding <= least_cost(policy.levels, @length) + @late_holding
    and (entry <= @length
      or @holding + @prices(policy).restart
        <= @budget(policy, @length)
          + if @has_just_stepped { early_step_allowance(policy, @prices(policy)) } else { 0 })
    and (entry <= @length + 1
      or @holding + @prices(policy).holding + @prices(policy).restart
        <= @budget(policy, @length + 1))
}

// Nothing is expected, and no step was taken before its usual tick.
pub spec fn Spell.is_usual(self, policy: Policy) -> Bool {
  @expected_length == 0
    and entry_length(policy.steps, @taken) <= @length + if @has_just_stepped { 1 } else { 0 }
}

spec fn Spell.prices(self, policy: Policy) -> Level {
  policy.levels.get(level_reached(policy.steps, @taken)) else policy.levels[ready]
}

// The holding cost once the spell has reached this length in its current level.
pub spec fn Spell.holding_at(self, policy: Policy, length: Int) -> Int {
  @holding + @prices(policy).holding * (length - @length)
}

// The most that the spell may cost if it ends at this length, with no more slips.
pub spec fn Spell.budget(self, policy: Policy, length: Int) -> Int {
  @savings + 2 * least_cost(policy.levels, length) + @late_holding
}

// The step may be brought forward to this length. That's no slip, unlike an early step.
pub spec fn Spell.forecast_allows(
  self,
  policy: Policy,
  linger: Ticks,
  step: Step,
  length: Int,
) -> Bool {
  opaque

  level = policy.levels.get(step.level) else return false
  paid = @holding_at(policy, length) + level.restart
  step.after < @expected_length
    and length >= linger
    and paid <= @budget(policy, length) + early_step_allowance(policy, level)
    and paid + level.holding <= @budget(policy, length + 1)
}

// If the spell reached this length in its current level, `step_down` would move it.
pub spec fn Spell.is_due_at_length(self, policy: Policy, linger: Ticks, length: Int) -> Bool {
  policy.steps.get(@taken) is some(next)
    and (next.after <= length or @forecast_allows(policy, linger, next, length))
}

pub spec fn Spell.is_first_due_length(self, policy: Policy, linger: Ticks, first: Ticks?) -> Bool {
  (first is not some(due) or due >= @length) and every length: Ticks {
    if length >= @length {
      @is_due_at_length(policy, linger, length) == (first is some(due) and length >= due)
    }
  }
}

// Counts the ticks in which a step is due, from now until the spell has this length.
pub spec fn Spell.ticks_due(self, policy: Policy, linger: Ticks, length: Int) -> Int {
  decreases length - @length

  if length <= @length { return 0 }
  @ticks_due(policy, linger, length - 1)
    + if @is_due_at_length(policy, linger, length - 1) { 1 } else { 0 }
}

// A spell of this length would have been better spent in a shallower level. One of no length
// belongs in the ready level. This goes by the levels' prices alone, and not by the steps.
pub spec fn is_too_deep(levels: [Level], index: Int, length: Int) -> Bool {
  0 <= index < levels.size
    and if length == 0 {
      index != ready
    } else {
      any other in levels {
        is_deeper(levels[index], other) and not is_no_worse(levels[index], other, length)
      }
    }
}
