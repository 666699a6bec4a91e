// Derives the ski-rental thresholds from a list of levels.
//
// Each tick of an idle spell is spent in the level that would be cheapest if the spell ended with
// that tick. So a tick never costs more than it adds to the planner's bill, and all the holding
// comes to no more than that bill. The restart is part of what the planner would pay in the last of
// those levels, so it's no more than the bill either.

import ./levels {
  Level, Ticks, best_level, cheapest, cheapest_keeps_pace, is_cheapest, is_listed_first,
  is_no_worse, least_cost, ready, spell_cost,
}

// Once a resource has been idle for `after` ticks, it moves to the level at position `level`.
pub data Step { after: Ticks, level: Size }

// The levels as they were given, and the steps down through them, in the order that they're taken.
pub type Policy { pub readonly levels: List<Level>, pub readonly steps: List<Step> }
  claim @levels.size > 0 and @levels[ready].restart == 0
  claim descends(@levels, @steps)
  claim every taken in 0..=@steps.size { is_right_after(@levels, @steps, taken) }
  claim every step in @steps { is_listed_first(@levels, step.level) }

// The position of the level to occupy, and the time of the next step down, if there will be one.
pub data Advice { level: Size, ask_again_at: Ticks? }

pub type InvalidLevels = no_levels | ready_level_not_free

InvalidLevels is Shown {
  fn text(self) -> Text {
    match self {
      :no_levels => "a policy needs at least one level"
      :ready_level_not_free => "the first level is the ready one, so its restart cost must be 0"
    }
  }
}

// The first level is the ready one. The others can be in any order.
pub fn Policy.new(levels: [Level]) -> Policy fails InvalidLevels {
  claim fails == (levels.size == 0 or levels[0].restart != 0)
  claim (fails :no_levels) == (levels.size == 0)
  claim if succeeds { result.levels == levels }
  claim terminates
  claim never panics

  if levels.is_empty() { fail :no_levels }
  if levels[ready].restart != 0 { fail :ready_level_not_free }

  var steps = List<Step>(), current: Size = ready, since: u64 = 0
  loop {
    invariant current == level_reached(steps, steps.size)
      and since == entry_length(steps, steps.size)
    invariant every taken in 0..steps.size { is_right_after(levels, steps, taken) }
    decreases levels[current].holding

    step = next_step(levels, current, since) else return Policy { levels, steps }
    steps.push(step)
    current = step.level
    since = u64(step.after) + 1
  }
}

// Says what to do once a resource has been idle for this long. The time in the answer is also
// counted from the start of the spell.
//
// This takes a step that's due in this very tick, even at 0, so see to any work that has come
// first.
pub fn Policy.advise(self, idle_for: Ticks) -> Advice {
  claim is_cheapest(@levels, result.level, idle_for + 1)
  claim is_listed_first(@levels, result.level)
  claim if result.ask_again_at is some(next) { next > idle_for }
  claim never panics

  taken = @steps_due(idle_for)
  Advice { level: @level_after(taken), ask_again_at: @next_threshold(taken) }
}

// Counts the steps that a resource should have taken once it has been idle for this long.
internal fn Policy.steps_due(self, idle_for: Ticks) -> Size {
  claim result <= @steps.size
  claim every index, step in @steps { (index < result) == (step.after <= idle_for) }

  @steps.partition_point(step => step.after <= idle_for)
}

internal fn Policy.level_after(self, taken: Size) -> Size {
  proved require taken <= @steps.size
  claim result == level_reached(@steps, taken) and result < @levels.size

  if taken == 0 { ready } else { @steps[taken - 1].level }
}

internal fn Policy.next_threshold(self, taken: Size) -> Ticks? { @steps.get(taken)?.after }

// Returns what a spell costs the planner, by a binary search of the steps.
internal fn Policy.planner_cost(self, length: u64) -> i128 {
  claim result == least_cost(@levels, length)

  taken = @steps.partition_point(step => step.after < length)
  @levels[@level_after(taken)].cost(length)
}

// Returns the step that leaves the current level, which is the cheapest for a spell of `since`
// ticks. Returns none if it's the cheapest for all longer spells too.
fn next_step(levels: [Level], current: Size, since: u64) -> Step? {
  proved require is_cheapest(levels, current, since)
  claim every length: u64 {
    if since <= length and (result is not some(step) or length <= step.after) {
      is_cheapest(levels, current, length)
    }
  }

  claim if result is some(step) {
    since <= step.after
      and is_cheapest(levels, step.level, step.after + 1)
      and is_listed_first(levels, step.level)
      and is_deeper(levels[step.level], levels[current])
  }

  var earliest: Ticks? = none
  for index, other in levels {
    invariant every seen in levels[..index] {
      if seen.holding < levels[current].holding {
        earliest is some(after) and is_no_worse(levels[current], seen, after)
      }
    }

    invariant if earliest is some(after) {
      since <= after and any seen in levels { overtakes(seen, levels[current], after + 1) }
    }

    if other.holding >= levels[current].holding { continue }
    crossing = threshold(levels[current], other)
    earliest = min(earliest else crossing, crossing)
  }

  after = try earliest
  Step { after, level: cheapest(levels, u64(after) + 1) }
}

// Returns the longest spell for which `level` costs no more than `deeper`.
//
// This has to round down. Otherwise one more tick could be spent in a level whose holding cost is
// far more than the planner's whole bill.
fn threshold(level: Level, deeper: Level) -> Ticks {
  proved require is_deeper(deeper, level)
  claim is_no_worse(level, deeper, result) and overtakes(deeper, level, result + 1)

  (deeper.restart - level.restart) / (level.holding - deeper.holding)
}

// The claims are written in terms of these definitions. `taken` counts steps.

pub spec fn level_reached(steps: [Step], taken: Int) -> Int {
  if 0 < taken <= steps.size { steps[taken - 1].level } else { ready }
}

// The length of the shortest spell in which the usual rule enters the level after these steps.
pub spec fn entry_length(steps: [Step], taken: Int) -> Int {
  if 0 < taken <= steps.size { steps[taken - 1].after + 1 } else { 0 }
}

// The level after these steps is the cheapest for every spell that ends before the next step.
pub spec fn is_right_after(levels: [Level], steps: [Step], taken: Int) -> Bool {
  every length: u64 {
    if entry_length(steps, taken) <= length
        and (steps.get(taken) is not some(next) or length <= next.after) {
      is_cheapest(levels, level_reached(steps, taken), length)
    }
  }
}

spec fn overtakes(level: Level, other: Level, length: Int) -> Bool {
  spell_cost(level, length) < spell_cost(other, length)
}

pub spec fn is_deeper(level: Level, other: Level) -> Bool {
  level.holding < other.holding and level.restart >= other.restart
}

// Each step comes later than the one before it, and leads to a deeper level.
pub spec fn descends(levels: [Level], steps: [Step]) -> Bool {
  (every step in steps { step.level < levels.size }) and every j in 0..steps.size {
    (every i in 0..j { steps[i].after < steps[j].after })
      and is_deeper(levels[steps[j].level], levels[level_reached(steps, j)])
  }
}

// No threshold was rounded: at each step, the level that's left costs the same as the one that's
// entered.
pub spec fn has_whole_thresholds(policy: Policy) -> Bool {
  every taken, step in policy.steps {
    spell_cost(policy.levels[level_reached(policy.steps, taken)], step.after)
      == spell_cost(policy.levels[step.level], step.after)
  }
}

pub proof fn holds_for_no_more_than_ready(policy: Policy, taken: Size) {
  require taken <= policy.steps.size

  claim policy.levels[level_reached(policy.steps, taken)].holding <= policy.levels[ready].holding
}

pub proof fn more_steps_go_deeper(policy: Policy, fewer: Size, more: Size) {
  require fewer < more <= policy.steps.size

  claim is_deeper(
    policy.levels[level_reached(policy.steps, more)],
    policy.levels[level_reached(policy.steps, fewer)],
  )

  decreases more

  if fewer < more - 1 { more_steps_go_deeper(policy, fewer, more - 1) }
}

// A later step costs no less than an earlier one, if work comes at once or after one tick.
pub proof fn later_steps_cost_more(policy: Policy, earlier: Size, later: Size) {
  require earlier < later < policy.steps.size

  spec first = policy.levels[policy.steps[earlier].level]
  spec second = policy.levels[policy.steps[later].level]

  claim first.restart <= second.restart
  claim first.holding + first.restart <= second.holding + second.restart

  cheapest_until_next_step(policy, earlier + 1, policy.steps[earlier].after + 1)
}

// Until its next step is due, a level's ticks cost no more than they add to the planner's bill,
// even if it was entered ahead of time.
pub proof fn keeps_pace_until_next_step(policy: Policy, taken: Size, shorter: Int, longer: Int) {
  require taken <= policy.steps.size and 0 <= shorter <= longer <= u64.max_value()
  require policy.steps.get(taken) is not some(next) or longer <= next.after

  claim policy.levels[level_reached(policy.steps, taken)].holding * (longer - shorter)
    <= least_cost(policy.levels, longer) - least_cost(policy.levels, shorter)

  decreases taken

  if entry_length(policy.steps, taken) <= longer {
    // It's the cheapest at their end.
    cheapest_until_next_step(policy, taken, longer)

    // So the planner's bill grew at least as fast.
    cheapest_keeps_pace(policy.levels, level_reached(policy.steps, taken), shorter, longer)
  } else {
    // It's cheaper to hold than the level before it, which keeps pace too.
    more_steps_go_deeper(policy, taken - 1, taken)
    keeps_pace_until_next_step(policy, taken - 1, shorter, longer)
  }
}

// Once it's entered, a level is the cheapest until the next step is due, and never again after
// that.
pub proof fn cheapest_until_next_step(policy: Policy, taken: Size, length: Int) {
  require taken <= policy.steps.size
    and entry_length(policy.steps, taken) <= length <= u64.max_value()

  claim is_cheapest(policy.levels, level_reached(policy.steps, taken), length)
    == (policy.steps.get(taken) is not some(next) or length <= next.after)

  if policy.steps.get(taken) is some(next) and length > next.after {
    deeper_stays_ahead(
      policy.levels[next.level],
      policy.levels[level_reached(policy.steps, taken)],
      next.after + 1,
      length,
    )
  }
}

// The steps that are due in a spell's last tick lead to the planner's level for it.
pub proof fn steps_reach_best_level(policy: Policy, last_tick: Ticks) {
  spec taken = policy.steps_due(last_tick)

  claim policy.levels[level_reached(policy.steps, taken)]
    == best_level(policy.levels, last_tick + 1)

  cheapest_until_next_step(policy, taken, last_tick + 1)
}

// Once a deeper level has caught up with another, it's cheaper for every longer spell.
pub proof fn deeper_stays_ahead(level: Level, other: Level, shorter: Int, longer: Int) {
  require is_deeper(level, other) and is_no_worse(level, other, shorter) and 0 < shorter <= longer

  claim overtakes(level, other, longer)
}
