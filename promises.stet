// What the promises in resource.stet mean. Where one compares two moments, `before` is the resource
// as a call found it, and `self` is the resource as that call left it.

part of resource

// The bound.

// The allowance is never more than was paid, and is 0 for a caller who's on time.
spec fn Resource.allows_only_for_slips(self) -> Bool {
  slips = @costs.late_ticks + @costs.early_steps
  0 <= @costs.slip_allowance <= @costs.holding + @costs.restart
    and @costs.slip_allowance <= @policy.levels[ready].holding * slips
}

// If no threshold was rounded, it doesn't matter whether a step or an arrival comes first in a
// tick, unless there are forecasts.
spec fn Resource.whole_thresholds_cover_early_steps(self) -> Bool {
  if @has_forecasts() or not has_whole_thresholds(@policy) { return true }
  @costs.holding + @costs.restart
    <= 2 * @costs.planner + @policy.levels[ready].holding * @costs.late_ticks
}

// The advice.

// The resource has accepted this time, and this is its level and the time to ask again.
spec fn Resource.is_answer(self, now: Ticks, advice: Advice) -> Bool {
  @clock == now
    and advice == @standing_advice()
    and advice.level == @level()
    and @is_time_to_ask(advice.ask_again_at)
}

// A caller who waits until then won't be refused, misses no step, and isn't woken for nothing.
pub spec fn Resource.is_time_to_ask(self, ask_again_at: Ticks?) -> Bool {
  (ask_again_at is not some(next) or next >= @clock) and every time: Ticks {
    if time >= @clock {
      @is_due_at(time) == (ask_again_at is some(next) and time >= next)
    }
  }
}

// If nothing were called before this time, asking then would move the resource. `advise` claims so.
pub spec fn Resource.is_due_at(self, time: Int) -> Bool {
  @state is :idle(spell)
    and spell.is_due_at_length(@policy, @linger, spell.length + (time - @clock))
}

// While it's idle, this is the policy's own advice, with its time moved to the resource's clock.
spec fn Resource.is_usual_advice(self, advice: Advice) -> Bool {
  since = @idle_since() else return true
  usual = @policy.advise(@clock - since)
  advice.level == usual.level
    and if usual.ask_again_at is some(after) and since + after <= Int.max_value() {
      advice.ask_again_at is some(next) and next == since + after
    } else {
      advice.ask_again_at is none
    }
}

// Its level is the deepest of these: the one that it was in, the one that the usual rule gives, and
// those among the policy's steps that a forecast allows.
pub spec fn Resource.is_in_deepest_choice(self, previous: Size) -> Bool {
  opaque

  :idle(spell) = @state else return false
  usual = @policy.advise(spell.length).level
  @is_as_deep_as(previous)
    and @is_as_deep_as(usual)
    and (every step in @policy.steps {
      if @forecast_allows(step.level) { @is_as_deep_as(step.level) }
    })
    and (@level() == previous
      or @level() == usual
      or (@forecast_allows(@level()) and any step in @policy.steps { step.level == @level() }))
}

spec fn Resource.is_as_deep_as(self, index: Size) -> Bool {
  index == @level()
    or (@policy.levels.get(index) is some(other) and is_deeper(@policy.levels[@level()], other))
}

// The linger time is over, and the level is no deeper than the goal and is affordable in this tick.
spec fn Resource.forecast_allows(self, index: Size) -> Bool {
  opaque

  level = @policy.levels.get(index) else return false
  since = @idle_since() else return false
  @clock - since >= @linger
    and not is_too_deep(@policy.levels, index, @expected_length(@clock))
    and @would_keep_bound(level, 0, min(@policy.levels[ready].holding, level.restart))
    and @would_keep_bound(level, 1, 0)
}

// The bound would hold over all the spells if it moved to this level now, and work came after
// `wait` ticks and added this much to the allowance.
spec fn Resource.would_keep_bound(self, level: Level, wait: Int, added: Int) -> Bool {
  since = @idle_since() else return false
  paid = @holding_so_far() + level.holding * wait + @costs.restart + level.restart
  planner = @costs.planner + least_cost(@policy.levels, @clock + wait - since)
  paid <= 2 * planner + @allowance_so_far() + added
}

// While it stays idle, it keeps its level or moves to a deeper one.
spec fn Resource.only_sleeps_more_deeply(self, before: Resource) -> Bool {
  before.idle_since() is none or @idle_since() is none or @is_as_deep_as(before.level())
}

// It stays ready while it lingers, until the policy's own first step is due.
spec fn Resource.stays_ready_while_lingering(self) -> Bool {
  since = @idle_since() else return true
  @clock - since >= @linger
    or @level() == ready
    or (@policy.steps.first() is some(first) and first.after <= @clock - since)
}

// Forecasts and learning.

// The resource learns, or has been given a forecast.
pub spec fn Resource.has_forecasts(self) -> Bool { @uses_forecasts }

// When the caller's latest forecast expects work, or `now` if that time has come. It's never a
// learned time.
internal spec fn Resource.forecast_from(self, now: Int) -> Int? {
  match @state {
    :in_use(some(time)) => max(time, now)
    :idle(spell) if spell.is_forecast => max(@clock - spell.length + spell.expected_length, now)
    else => none
  }
}

// How long the current spell is expected to last, or else one that began at this time.
pub spec fn Resource.expected_length(self, start: Int) -> Int {
  if @state is :idle(spell) { return spell.expected_length }
  if @state is :in_use(some(time)) { max(time - start, 0) } else { @learned_length() }
}

spec fn Resource.keeps_forecast(self, before: Resource) -> Bool {
  @forecast_from(@clock) == before.forecast_from(@clock)
}

// A forecast outlives an arrival only if that ends a straggler's spell, and its time is still to
// come. None is made up. `forecast_until_arrival` in proved.stet shows that such a one is kept.
spec fn Resource.keeps_forecast_only_after_straggler(self, before: Resource) -> Bool {
  time = @forecast_from(@clock) else return true
  @keeps_forecast(before)
    and time > @clock
    and before.idle_since() is some(since)
    and @clock - since < @linger
}

// What's been learned changes only when a spell ends that isn't a straggler's.
spec fn Resource.learns_from_no_straggler(self, before: Resource) -> Bool {
  @recent_lengths == before.recent_lengths
    or (@costs.spells > before.costs.spells
      and @costs.idle_ticks - before.costs.idle_ticks >= @linger)
}

// The costs.

// Each idle tick is charged once, at the rate of the level that was occupied. It's counted as late
// just if asking in it would have moved the resource, and then adds what it cost to the allowance.
// An early step adds a tick of staying ready, or its restart if that's less.
spec fn Resource.meters_each_tick(self, before: Resource) -> Bool {
  rate = before.idle_rate()
  late_ticks = before.late_ticks_until(@clock)
  for_early_step = if @costs.early_steps > before.costs.early_steps {
    min(@policy.levels[ready].holding, @costs.restart - before.costs.restart)
  } else {
    0
  }

  @holding_so_far() == before.holding_so_far() + rate * (@clock - before.clock)
    and @late_ticks_so_far() == before.late_ticks_so_far() + late_ticks
    and @allowance_so_far() == before.allowance_so_far() + rate * late_ticks + for_early_step
}

// An arrival adds the spell that it ends to the costs, and otherwise leaves them alone.
spec fn Resource.charges_for_spell(self, before: Resource) -> Bool {
  since = before.idle_since() else return @costs == before.costs
  length = @clock - since
  levels = before.policy.levels
  is_early_step = before.has_just_stepped()
    and @clock == before.clock
    and is_too_deep(levels, before.level(), length)
  @costs.planner == before.costs.planner + least_cost(levels, length)
    and @costs.restart == before.costs.restart + levels[before.level()].restart
    and @costs.spells == before.costs.spells + 1
    and @costs.idle_ticks == before.costs.idle_ticks + length
    and @costs.early_steps == before.costs.early_steps + if is_early_step { 1 } else { 0 }
}

// It moved to its level in the tick that its clock shows.
pub spec fn Resource.has_just_stepped(self) -> Bool {
  @state is :idle(spell) and spell.has_just_stepped
}

// The holding cost of all the spells, including one that hasn't ended.
pub spec fn Resource.holding_so_far(self) -> Int { @costs.holding + @spell().holding }

// The late ticks of all the spells, including one that hasn't ended.
pub spec fn Resource.late_ticks_so_far(self) -> Int { @costs.late_ticks + @spell().late_ticks }

// The slip allowance of all the spells, including one that hasn't ended.
spec fn Resource.allowance_so_far(self) -> Int { @costs.slip_allowance + @spell().late_holding }

// The ticks that will be late if nothing is called before this time.
pub spec fn Resource.late_ticks_until(self, time: Int) -> Int {
  :idle(spell) = @state else return 0
  spell.ticks_due(@policy, @linger, spell.length + (time - @clock))
}

spec fn Resource.idle_rate(self) -> Int {
  if @state is :in_use(_) { 0 } else { @policy.levels[@level()].holding }
}

// The current spell, or an empty one while the resource is in use.
spec fn Resource.spell(self) -> Spell {
  if @state is :idle(spell) { spell } else { Spell {} }
}
