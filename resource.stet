// Follows one resource through its idle spells, on the caller's clock.

part proofs/resource

import ./costs { Costs, cannot_overflow }
import ./levels { Level, Ticks, least_cost, least_cost_grows, ready }
import ./policy {
  Advice, Policy, entry_length, has_whole_thresholds, is_deeper, more_steps_go_deeper,
}
import ./spell { Spell, ample_savings, is_too_deep, too_deep_until_entered }

// The caller's forecast is in just one place. While the resource is in use, it's the time that's
// held here. `release` turns that into the spell's expected length.
type State = in_use(Ticks?) | idle(Spell)

// `clock` is the latest time that was given, and a spell runs up to it.
pub type Resource {
  pub readonly policy: Policy,
  pub readonly linger: Ticks,
  pub readonly clock: Ticks,
  pub readonly costs: Costs,
  state: State,

  // If it learns, the lengths of the last three spells, latest first, leaving out stragglers'. They
  // start as zeros, so it expects nothing until three have ended.
  recent_lengths: [Ticks; 3]?,

  // Whether it learns, or has ever been given a forecast. Only the claims read this.
  uses_forecasts: Bool,
}
  // The bound, however the resource is called. A caller who's on time pays at most double.
  claim @costs.holding + @costs.restart <= 2 * @costs.planner + @costs.slip_allowance

  // The allowance is never more than was paid, and is 0 for a caller who's on time.
  claim 0 <= @costs.slip_allowance <= @costs.holding + @costs.restart
  claim @costs.slip_allowance
    <= @policy.levels[ready].holding * (@costs.late_ticks + @costs.early_steps)

  // If no threshold was rounded, it doesn't matter whether a step or an arrival comes first in a
  // tick, unless there are forecasts.
  claim if has_whole_thresholds(@policy) and not @uses_forecasts {
    @costs.holding + @costs.restart
      <= 2 * @costs.planner + @policy.levels[ready].holding * @costs.late_ticks
  }

  claim cannot_overflow(@costs) and @costs.idle_ticks + @spell().length <= @clock
  claim if @state is :idle(spell) {
    spell.is_valid(@policy)
      and (not spell.is_forecast
        or @clock - spell.length + spell.expected_length <= Int.max_value())
      and (spell.length >= @linger or entry_length(@policy.steps, spell.taken) <= spell.length + 1)
  }

  // It stays ready while it lingers, whatever is called, until the policy's own first step is due.
  claim if @idle_since() is some(since) and @clock - since < @linger {
    @level() == ready or (@policy.steps.first() is some(first) and first.after <= @clock - since)
  }

  // The spell's copy of the savings is right, unless it expects nothing, and so never reads it.
  claim if @state is :idle(spell) {
    spell.savings == min(@costs.headroom(), ample_savings)
      or (spell.savings == 0 and spell.expected_length == 0)
  }

  claim if not @uses_forecasts {
    @forecast_from(@clock) is none
      and @recent_lengths is none
      and (@state is not :idle(spell) or spell.is_usual(@policy))
  }

  claim every pub method except [forecast] { @uses_forecasts == old @uses_forecasts }
  claim every pub method except [forecast, arrive] {
    @forecast_from(@clock) == (old self).forecast_from(@clock)
  }

  claim every pub method { @policy == old @policy and @linger == old @linger }

  // What's been learned changes only when a spell ends that isn't a straggler's.
  claim every pub method {
    @recent_lengths == old @recent_lengths
      or (@costs.spells > old @costs.spells
        and @costs.idle_ticks - old @costs.idle_ticks >= @linger)
  }

  // Each idle tick is charged once, at the rate of the level that was occupied.
  claim every pub method {
    @holding_so_far()
      == (old self).holding_so_far() + (old self).idle_rate() * (@clock - old @clock)
  }

  // A tick is counted as late just if it was spent idle, and asking in it would have moved the
  // resource.
  claim every pub method {
    @late_ticks_so_far() == (old self).late_ticks_so_far() + (old self).late_ticks_until(@clock)
  }

  // A late tick adds to the allowance just what it cost. An early step adds a tick of staying
  // ready, or its restart if that's less.
  claim every pub method {
    @allowance_so_far()
      == (old self).allowance_so_far()
        + (old self).idle_rate() * (old self).late_ticks_until(@clock)
        + if @costs.early_steps > old @costs.early_steps {
          min(@policy.levels[ready].holding, @costs.restart - old @costs.restart)
        } else {
          0
        }
  }

  // While it stays idle, it keeps its level or moves to a deeper one, whatever is called.
  claim every pub method {
    if (old self).idle_since() is not none and @idle_since() is not none {
      @level() == (old self).level()
        or is_deeper(@policy.levels[@level()], @policy.levels[(old self).level()])
    }
  }

  // A call is refused just if it would turn the clock back. A refusal says so, and changes nothing.
  claim every pub method {
    if fails TimeWentBackward(refusal) {
      refusal.now < old @clock and refusal.latest == old @clock and self == old self
    } else {
      @clock >= old @clock
    }
  }

// `release`, `forecast` or `advise` was given a time that's earlier than the resource's `clock`.
pub data TimeWentBackward { now: Ticks, latest: Ticks }

TimeWentBackward is Shown {
  fn text(self) -> Text { "the time went backward, from {@latest} to {@now}" }
}

// The resource starts out ready and in use, so call `release` when it's first idle.
//
// For the first `linger` ticks of each idle spell, no forecast moves it, so a straggler finds it
// ready. The policy's own steps are never delayed, since that could break the bound. A spell that's
// shorter than `linger` is a straggler's spell.
pub fn Resource.new(take policy: Policy, linger: Ticks = 0) -> Resource {
  claim result.policy == old policy and result.clock == 0 and result.idle_since() is none
  claim result.linger == linger and result.costs == Costs {} and not result.has_forecasts()

  Resource {
    policy,
    linger,
    clock: 0,
    costs: Costs {},
    state: :in_use(none),
    recent_lengths: none,
    uses_forecasts: false,
  }
}

// Makes a resource that learns. Once three spells have ended, it expects each new one to last as
// long as the shortest of the last three, unless the caller gives a forecast for that spell. It
// lingers as `new` describes, and doesn't count a straggler's spell.
pub fn Resource.learning(take policy: Policy, linger: Ticks = 0) -> Resource {
  claim result.policy == old policy and result.clock == 0 and result.idle_since() is none
  claim result.linger == linger and result.costs == Costs {}

  Resource { ..Resource.new(policy, linger), recent_lengths: [0, 0, 0], uses_forecasts: true }
}

// Returns the time that the current idle spell began, or none if the resource is in use.
pub fn Resource.idle_since(self) -> Ticks? {
  :idle(spell) = @state else return none
  @clock - spell.length
}

// Returns the position of the level that the resource was last told to occupy.
pub fn Resource.level(self) -> Size {
  claim result < @policy.levels.size
  claim if @idle_since() is none { result == ready }

  if @state is :idle(spell) { @policy.level_after(spell.taken) } else { ready }
}

// Says that all the work is done, which starts an idle spell unless one has already begun. Arrivals
// aren't counted, so if jobs overlap, call this only after the last one. If it's refused, a
// resource that was in use stays in use, so call it again with the refusal's `latest`.
//
// This never steps down, so that another arrival in the same tick finds the resource ready. If a
// step is due at once or is overdue, the answer says to ask again at `now`.
pub fn Resource.release(edit self, now: Ticks) -> Advice fails TimeWentBackward {
  claim if fails TimeWentBackward(refusal) { refusal.now == now }
  claim if succeeds { @is_answer(now, result) }
  claim if succeeds { @idle_since() == ((old self).idle_since() else now) }
  claim @level() == (old self).level() and @costs == old @costs
  claim if succeeds { @expected_length(now) == (old self).expected_length(now) }
  claim @has_just_stepped() == ((old self).has_just_stepped() and @clock == old @clock)
  claim never panics

  @set_clock(now)
  if @state is :in_use(expected_at) {
    @state = :idle(Spell {})
    if expected_at is some(time) { @expect_work_at(time) } else { @expect_learned_length() }
  }

  @standing_advice()
}

// Says when work is next expected, so that the resource can sleep sooner, as far as the bound
// allows. While it's in use, this is for the coming spell. It lasts until `arrive` ends it or the
// next forecast replaces it, and one that isn't after `now` asks for nothing.
//
// Like `release`, this never steps down, and its answer replaces any earlier time to ask again.
pub fn Resource.forecast(edit self, now: Ticks, expected_at: Ticks) -> Advice
    fails TimeWentBackward {
  claim if fails TimeWentBackward(refusal) { refusal.now == now }
  claim if succeeds { @is_answer(now, result) }
  claim @idle_since() == (old self).idle_since()
  claim @level() == (old self).level() and @costs == old @costs
  claim if succeeds { @forecast_from(now) == max(expected_at, now) }
  claim every start: Ticks {
    if succeeds and start >= now {
      @expected_length(start)
        == if expected_at > now { max(expected_at - (@idle_since() else start), 0) } else { 0 }
    }
  }

  claim @has_just_stepped() == ((old self).has_just_stepped() and @clock == old @clock)
  claim never panics

  @set_clock(now)
  @uses_forecasts = true
  @expect_work_at(expected_at)
  @standing_advice()
}

// Takes the steps that are due, and says which level to occupy and when to ask again. It's safe to
// ask early, or from a timer that was set for an earlier spell. A resource that's in use stays
// ready.
//
// If something arrives in this same tick, call `arrive` first.
pub fn Resource.advise(edit self, now: Ticks) -> Advice fails TimeWentBackward {
  claim if fails TimeWentBackward(refusal) { refusal.now == now }
  claim if succeeds { @is_answer(now, result) }
  claim @idle_since() == (old self).idle_since() and @costs == old @costs
  claim if succeeds { not @is_due_at(now) }
  claim if succeeds and @idle_since() is none {
    result == Advice { level: ready, ask_again_at: none }
  }

  // It moves just if a step was due, which ties `is_due_at` to what asking really does.
  claim if succeeds {
    (@level() != (old self).level()) == (old self).is_due_at(now)
  }

  claim @has_just_stepped()
    == (@level() != (old self).level() or ((old self).has_just_stepped() and @clock == old @clock))
  claim every start: Ticks { @expected_length(start) == (old self).expected_length(start) }
  claim if succeeds and @idle_since() is not none { @is_in_deepest_choice((old self).level()) }

  // Without forecasts, that's the policy's own advice.
  claim if succeeds and not @has_forecasts() and @idle_since() is some(since) {
    spec advice = @policy.advise(now - since)

    result.level == advice.level
      and if advice.ask_again_at is some(after) and since + after <= Int.max_value() {
        result.ask_again_at is some(next) and next == since + after
      } else {
        result.ask_again_at is none
      }
  }

  claim never panics

  @set_clock(now)
  spec taken = @spell().taken
  if edit @state is :idle(spell) { spell.step_down(@policy, @linger) }
  proof if @state is :idle(spell) { steps_lead_to_deepest_choice(self, spell, taken) }
  @standing_advice()
}

// Says that work has arrived, which ends any idle spell. It ends any forecast too, unless the spell
// was a straggler's and the expected time is still to come. Returns the position of the level to
// restart from.
//
// It's never refused, since the work is real whatever time it's given. One that's earlier than
// `clock` counts as `clock`. The `fails` is only here so that callers who catch it still compile.
pub fn Resource.arrive(edit self, now: Ticks) -> Size fails TimeWentBackward {
  claim succeeds and result == (old self).level()
  claim @clock == max(now, old @clock) and @idle_since() is none
  claim if (old self).idle_since() is some(since) {
    @costs.planner == old @costs.planner + least_cost(@policy.levels, @clock - since)
      and @costs.restart == old @costs.restart + @policy.levels[(old self).level()].restart
      and @costs.spells == old @costs.spells + 1
      and @costs.idle_ticks == old @costs.idle_ticks + (@clock - since)
      and @costs.early_steps
        == old @costs.early_steps
          + if (old self).has_just_stepped()
              and @clock == old @clock
              and is_too_deep(@policy.levels, (old self).level(), @clock - since) {
                1
              } else {
                0
              }
  } else {
    @costs == old @costs
  }

  // A forecast outlives no other arrival, and none is made up.
  claim if @forecast_from(@clock) is some(time) {
    (old self).forecast_from(@clock) == time
      and time > @clock
      and (old self).idle_since() is some(since)
      and @clock - since < @linger
  }

  // The counts of spells and of early steps would overflow after 2^56 spells. proved.stet shows
  // that `Costs.add` doesn't panic before then.
  claim never panics except [Costs.add]

  @set_clock(max(now, @clock))
  :idle(spell) = @state else {
    @state = :in_use(none)  // More work during use ends any forecast.
    return ready
  }

  level = @level()
  is_straggler = spell.is_ended_by_straggler(@linger)
  @costs.add(spell, @policy)
  if not is_straggler { learn(edit @recent_lengths, spell.length) }
  @state = :in_use(if is_straggler { spell.forecast_to_come(@clock) } else { none })
  level
}

// Records the caller's forecast. A spell keeps it as a length, which is 0 if the time has come.
fn Resource.expect_work_at(edit self, time: Ticks) {
  proved require @uses_forecasts

  if edit @state is :idle(spell) {
    spell.expected_length = if time > @clock { spell.length + (time - @clock) } else { 0 }
    spell.is_forecast = true
    spell.savings = @costs.savings()
  } else {
    @state = :in_use(time)
  }
}

fn Resource.expect_learned_length(edit self) {
  proved require not @spell().is_forecast

  length = @learned_length()
  if length > 0 and edit @state is :idle(spell) {
    spell.expected_length = length
    spell.savings = @costs.savings()
  }
}

fn learn(edit recent_lengths: [Ticks; 3]?, length: Ticks) {
  if recent_lengths is some(recent) { recent_lengths = [length, recent[0], recent[1]] }
}

fn Resource.learned_length(self) -> Ticks {
  recent = @recent_lengths else return 0
  min(recent[0], min(recent[1], recent[2]))
}

// Every call starts here, and inlining it saves a quarter of their time.
inline fn Resource.set_clock(edit self, now: Ticks) {
  if now < @clock { fail TimeWentBackward { now, latest: @clock } }
  if edit @state is :idle(spell) {
    spell.extend(@policy, @linger, spell.length + (now - @clock))
  }

  @clock = now
}

// If a step is overdue, this says to ask at once. The time that it fell due would be refused.
// Every call but `arrive` ends here, so it's inlined, for speed.
internal inline fn Resource.standing_advice(self) -> Advice {
  claim @is_time_to_ask(result.ask_again_at)

  Advice { level: @level(), ask_again_at: @time_of_next_step() }
}

// A step that falls after the largest time can never be due, so it counts as none.
fn Resource.time_of_next_step(self) -> Ticks? {
  :idle(spell) = @state else return none
  after = try spell.length_at_next_step(@policy, @linger)
  try (@clock - spell.length).checked_add(after)
}

// The resource learns, or has been given a forecast.
pub spec fn Resource.has_forecasts(self) -> Bool { @uses_forecasts }

// The current spell, or an empty one while the resource is in use.
spec fn Resource.spell(self) -> Spell {
  if @state is :idle(spell) { spell } else { Spell {} }
}

internal spec fn Resource.steps_taken(self) -> Size { @spell().taken }

// When the caller's latest forecast expects work, or `now` if that time has come. It's never a
// learned time.
internal spec fn Resource.forecast_from(self, now: Int) -> Int? {
  match @state {
    :in_use(some(time)) => max(time, now)
    :idle(spell) if spell.is_forecast => max(@clock - spell.length + spell.expected_length, now)
    else => none
  }
}

// It moved to its level in the tick that its clock shows.
pub spec fn Resource.has_just_stepped(self) -> Bool {
  @state is :idle(spell) and spell.has_just_stepped
}

// How long the current spell is expected to last, or else one that began at this time.
pub spec fn Resource.expected_length(self, start: Int) -> Int {
  if @state is :idle(spell) { return spell.expected_length }
  if @state is :in_use(some(time)) { max(time - start, 0) } else { @learned_length() }
}

// Its level is the deepest of these: the one that it was in, the one that the usual rule gives, and
// those among the policy's steps that a forecast allows.
pub spec fn Resource.is_in_deepest_choice(self, previous: Size) -> Bool {
  opaque

  :idle(spell) = @state else return false
  usual = @policy.advise(spell.length).level
  @is_as_deep_as(previous)
    and @is_as_deep_as(usual)
    and (every step in @policy.steps {
      if @forecast_allows(step.level) { @is_as_deep_as(step.level) }
    })
    and (@level() == previous
      or @level() == usual
      or (@forecast_allows(@level()) and any step in @policy.steps { step.level == @level() }))
}

spec fn Resource.is_as_deep_as(self, index: Size) -> Bool {
  index == @level()
    or (@policy.levels.get(index) is some(other) and is_deeper(@policy.levels[@level()], other))
}

// The linger time is over, and the level is no deeper than the goal and is affordable in this tick.
spec fn Resource.forecast_allows(self, index: Size) -> Bool {
  opaque

  level = @policy.levels.get(index) else return false
  since = @idle_since() else return false
  @clock - since >= @linger
    and not is_too_deep(@policy.levels, index, @expected_length(@clock))
    and @would_keep_bound(level, 0, min(@policy.levels[ready].holding, level.restart))
    and @would_keep_bound(level, 1, 0)
}

// The bound would hold over all the spells if it moved to this level now, and work came after
// `wait` ticks and added this much to the allowance.
spec fn Resource.would_keep_bound(self, level: Level, wait: Int, added: Int) -> Bool {
  since = @idle_since() else return false
  paid = @holding_so_far() + level.holding * wait + @costs.restart + level.restart
  planner = @costs.planner + least_cost(@policy.levels, @clock + wait - since)
  paid <= 2 * planner + @allowance_so_far() + added
}

// If nothing were called before this time, asking then would move the resource. `advise` claims so.
pub spec fn Resource.is_due_at(self, time: Int) -> Bool {
  @state is :idle(spell)
    and spell.is_due_at_length(@policy, @linger, spell.length + (time - @clock))
}

// The resource has accepted this time, and this is its level and the time to ask again.
spec fn Resource.is_answer(self, now: Ticks, advice: Advice) -> Bool {
  @clock == now
    and advice == @standing_advice()
    and advice.level == @level()
    and @is_time_to_ask(advice.ask_again_at)
}

// A caller who waits until then won't be refused, misses no step, and isn't woken for nothing.
pub spec fn Resource.is_time_to_ask(self, ask_again_at: Ticks?) -> Bool {
  (ask_again_at is not some(next) or next >= @clock) and every time: Ticks {
    if time >= @clock {
      @is_due_at(time) == (ask_again_at is some(next) and time >= next)
    }
  }
}

// The holding cost of all the spells, including one that hasn't ended.
pub spec fn Resource.holding_so_far(self) -> Int { @costs.holding + @spell().holding }

// The late ticks of all the spells, including one that hasn't ended.
pub spec fn Resource.late_ticks_so_far(self) -> Int { @costs.late_ticks + @spell().late_ticks }

// The slip allowance of all the spells, including one that hasn't ended.
spec fn Resource.allowance_so_far(self) -> Int { @costs.slip_allowance + @spell().late_holding }

// The ticks that will be late if nothing is called before this time.
pub spec fn Resource.late_ticks_until(self, time: Int) -> Int {
  :idle(spell) = @state else return 0
  spell.ticks_due(@policy, @linger, spell.length + (time - @clock))
}

spec fn Resource.idle_rate(self) -> Int {
  if @state is :in_use(_) { 0 } else { @policy.levels[@level()].holding }
}

// No step in this spell has been late, and none would be early for this arrival.
pub spec fn Resource.is_on_time_for(self, arrival: Int) -> Bool {
  @state is :idle(spell)
    and spell.late_ticks == 0
    and (@clock < arrival or (@clock == arrival and not spell.has_just_stepped))
}
