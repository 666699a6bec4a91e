// One idle spell, and what it has cost so far. The factor of two comes from here: the holding costs
// no more than the planner's bill, and neither does the restart. A forecast can bring a step
// forward, to where its restart is more than that bill, but only if the bound has room for it.

import hint
import ./levels {
  Level, Ticks, cheapest_keeps_pace, is_cheapest, is_no_worse, least_cost, least_cost_grows, ready,
}
import ./policy {
  Policy, Step, cheapest_until_next_step, has_whole_thresholds, holds_for_no_more_than_ready,
  is_deeper, level_reached, shortest,
}

// A sum of costs. It's wide enough to hold the largest price for the longest time.
pub type Total = i128 where 0 <= it < 1 << 126

// This pays for any level's restart and a tick of its holding, so saving more would change nothing.
pub const ample_savings: i128 = 1 << 64

// How far the earlier spells' costs are below the bound, up to what's ample.
pub type Savings = i128 where 0 <= it <= ample_savings

pub data Spell {
  length: Ticks = 0,
  holding: Total = 0,

  // How many of the policy's steps have been taken, and whether any was taken in this very tick.
  taken: Size = 0,
  has_just_stepped: Bool = false,

  // The ticks that passed while a step was due.
  late_ticks: Ticks = 0,

  // The steps that fall before this length lead to the goal, so 0 asks for nothing.
  expected_length: Ticks = 0,
  savings: Savings = 0,
}

// Charges for the ticks that bring the spell to this length, which were spent in its current level.
pub fn Spell.extend(edit self, policy: Policy, length: Ticks) {
  proved require @follows(policy) and length >= @length
  claim @follows(policy) and @length == length and @taken == old @taken
  claim @holding == old @holding + @level(policy).holding * (length - old @length)
  claim @late_ticks
    == old @late_ticks
      + ticks_off_cheapest(policy.levels, level_reached(policy.steps, @taken), old @length, length)

  on_time_until = min(@next_step_at(policy) else length, length)

  spec level = policy.level_after(@taken)
  spec rate = policy.levels[level].holding
  spec ready_rate = policy.levels[ready].holding
  proof least_cost_grows(policy.levels, on_time_until, length)

  // The ticks that are on time cost no more than they add to the planner's bill.
  prove rate * (on_time_until - @length)
      <= least_cost(policy.levels, on_time_until) - least_cost(policy.levels, @length) by {
    if on_time_until > @length {
      // The level is still the cheapest at their end, so the planner's bill grew at least as fast.
      cheapest_keeps_pace(policy.levels, level, @length, on_time_until)
    }
  }

  // A late tick costs no more than a tick of staying ready.
  prove rate * (length - on_time_until) <= ready_rate * (length - on_time_until) by {
    holds_for_no_more_than_ready(policy, @taken)
  }

  // Nor does any other tick.
  prove rate * (length - @length) <= ready_rate * (length - @length)

  proof late_ticks_follow_next_step(policy, @taken, @length, length)

  @holding += i128(@level(policy).holding) * (length - @length)
  @late_ticks += length - on_time_until
  if length > @length { @has_just_stepped = false }
  @length = length
}

// Takes the steps that are due.
pub fn Spell.step_down(edit self, policy: Policy) {
  proved require @follows(policy)
  claim @follows(policy)

  var taken = max(@taken, policy.steps_due(@length))
  if @expected_length > @length { taken = @steps_affordable(policy, taken) }
  if taken > @taken { @has_just_stepped = true }
  @taken = taken
}

// Returns the first length, from this one on, at which a step will be due.
pub fn Spell.next_step_at(self, policy: Policy) -> Ticks? {
  proved require @follows(policy)

  next = try policy.steps.get(@taken)
  if @length < next.after < @expected_length { return @first_affordable_at(policy, next) }
  max(next.after, @length)
}

// These two searches aren't inlined, so that they don't slow a resource that has no forecast.

// Counts the steps up to the last that can be taken early, given that this many are due anyway.
fn Spell.steps_affordable(self, policy: Policy, due: Size) -> Size {
  proved require @follows(policy) and due <= policy.steps.size

  hint.no_inline()
  due + policy.steps[due..].partition_point(step => @can_take_early(policy, step, @length))
}

// Returns the first length at which the next step can be taken early, or else its usual time.
fn Spell.first_affordable_at(self, policy: Policy, next: Step) -> Ticks {
  proved require @follows(policy) and policy.steps.get(@taken) == next and @length < next.after

  hint.no_inline()
  @length + (next.after - @length).partition_point(
    wait => not @can_take_early(policy, next, @length + wait)
  )
}

// Whether a step leads no deeper than the goal, and will be affordable once the spell has reached
// this length in its current level.
fn Spell.can_take_early(self, policy: Policy, step: Step, length: Ticks) -> Bool {
  proved require @follows(policy) and step.level < policy.levels.size and length >= @length

  if step.after >= @expected_length { return false }

  level = policy.levels[step.level]
  per_slip = i128(policy.levels[ready].holding)
  room = @savings + per_slip * @late_ticks
  paid = @holding + i128(@level(policy).holding) * (length - @length) + level.restart

  // Work could come later in this tick, which would make the step early, or at the next tick.
  paid - 2 * policy.planner_cost(u64(length)) <= room + per_slip
    and paid + level.holding - 2 * policy.planner_cost(u64(length) + 1) <= room
}

// Returns the cost of restarting now.
pub fn Spell.restart(self, policy: Policy) -> Total {
  proved require @follows(policy)
  claim result == policy.levels[level_reached(policy.steps, @taken)].restart
  claim result
    <= least_cost(policy.levels, @length)
      + if @would_end_early(policy) { policy.levels[ready].holding } else { 0 }
  claim if has_whole_thresholds(policy) { result <= least_cost(policy.levels, @length) }

  // The level was the cheapest for some spell that's at most one tick longer than this one.
  spec entered = shortest(policy.steps, @taken)
  prove is_cheapest(policy.levels, policy.level_after(@taken), u64(entered))

  // That spell's bill includes this restart, and one more tick adds at most a tick of staying
  // ready.
  proof least_cost_grows(policy.levels, min(entered, @length), max(entered, @length))

  // At a whole threshold it ties with the level before it, which is the cheapest for this spell.
  prove if entered > @length {
    is_cheapest(policy.levels, level_reached(policy.steps, @taken - 1), @length)
  }

  @level(policy).restart
}

// Whether an arrival now would count as an early step: the spell has just stepped, to a level
// that's deeper than the planner's.
pub fn Spell.would_end_early(self, policy: Policy) -> Bool {
  proved require @follows(policy)
  claim result
    == (@has_just_stepped
      and is_too_deep(policy.levels, level_reached(policy.steps, @taken), @length))

  // The level before a step is the cheapest up to the step's own tick, and this one is after that.
  spec level = level_reached(policy.steps, @taken)
  spec entered = shortest(policy.steps, @taken)
  proof cheapest_until_next_step(policy, @taken, entered)
  prove if @taken > 0 and entered > @length { is_too_deep(policy.levels, level, @length) } by {
    cheapest_until_next_step(policy, @taken - 1, @length)
  }

  @has_just_stepped and @taken > 0 and policy.steps[@taken - 1].after >= @length
}

pub fn Spell.level(self, policy: Policy) -> Level {
  proved require @taken <= policy.steps.size

  policy.levels[policy.level_after(@taken)]
}

// No step was taken before it was due, and the holding has cost no more than the planner's bill,
// apart from the late ticks.
pub spec fn Spell.follows(self, policy: Policy) -> Bool {
  ready_holding = policy.levels[ready].holding
  @taken <= policy.steps.size
    and shortest(policy.steps, @taken) <= @length + 1
    and @late_ticks <= @length
    and @holding <= ready_holding * @length
    and @holding <= least_cost(policy.levels, @length) + ready_holding * @late_ticks
}

// These define a late tick and an early step by the levels' prices alone, and not by the steps.

// Counts the ticks of a spell, in `from..to`, for which this level isn't the cheapest.
pub spec fn ticks_off_cheapest(levels: [Level], index: Int, from: Int, to: Int) -> Int {
  decreases to - from

  if to <= from { return 0 }
  ticks_off_cheapest(levels, index, from, to - 1)
    + if is_cheapest(levels, index, to) { 0 } else { 1 }
}

// A spell of this length would have been better spent in a shallower level. One of no length
// belongs in the ready level.
pub spec fn is_too_deep(levels: [Level], index: Int, length: Int) -> Bool {
  0 <= index < levels.size
    and if length == 0 {
      index != ready
    } else {
      any other in levels {
        is_deeper(levels[index], other) and not is_no_worse(levels[index], other, length)
      }
    }
}

// The ticks for which a level isn't the cheapest are those from its next step on.
proof fn late_ticks_follow_next_step(policy: Policy, taken: Size, from: Ticks, to: Ticks) {
  require taken <= policy.steps.size and shortest(policy.steps, taken) <= from + 1 and from <= to

  claim ticks_off_cheapest(policy.levels, level_reached(policy.steps, taken), from, to)
    == if policy.steps.get(taken) is some(next) { max(to - max(next.after, from), 0) } else { 0 }

  decreases to

  if from < to {
    late_ticks_follow_next_step(policy, taken, from, to - 1)
    cheapest_until_next_step(policy, taken, to)
  }
}
