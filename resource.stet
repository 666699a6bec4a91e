// Follows one resource through its idle spells, on the caller's clock.
//
// Each claim here is a promise to the user, unless it's marked as support, which means that it's
// only there for another proof. promises.stet defines the terms that the promises use.

part promises, proofs/resource

import ./costs { Costs, cannot_overflow }
import ./levels { Level, Ticks, least_cost, least_cost_grows, ready }
import ./policy {
  Advice, Policy, entry_length, has_whole_thresholds, is_deeper, more_steps_go_deeper,
}
import ./spell { Spell, ample_savings, is_too_deep, too_deep_until_entered }

// The caller's forecast is in just one place. While the resource is in use, it's the time that's
// held here. `release` turns that into the spell's expected length.
type State = in_use(Ticks?) | idle(Spell)

// `clock` is the latest time that was given, and a spell runs up to it.
pub type Resource {
  pub readonly policy: Policy,
  pub readonly linger: Ticks,
  pub readonly clock: Ticks,
  pub readonly costs: Costs,
  state: State,

  // If it learns, the lengths of the last three spells, latest first, leaving out stragglers'. They
  // start as zeros, so it expects nothing until three have ended.
  recent_lengths: [Ticks; 3]?,

  // Whether it learns, or has ever been given a forecast. Only the claims read this.
  uses_forecasts: Bool,
}
  // These two are support. They come first, since a claim's proof can use those above it.
  claim @is_consistent()
  claim every pub method except [forecast] { @uses_forecasts == old @uses_forecasts }

  // The bound, however the resource is called. A caller who's on time pays at most double.
  claim @costs.holding + @costs.restart <= 2 * @costs.planner + @costs.slip_allowance
  claim @allows_only_for_slips() and @whole_thresholds_cover_early_steps()

  // The advice, the costs and what's expected keep to their rules, whatever is called.
  claim @stays_ready_while_lingering()
  claim every pub method { @only_sleeps_more_deeply(old self) }
  claim every pub method { @meters_each_tick(old self) }
  claim every pub method { @learns_from_no_straggler(old self) }
  claim every pub method { @policy == old @policy and @linger == old @linger }
  claim every pub method except [forecast, arrive] { @keeps_forecast(old self) }

  // A call is refused just if it would turn the clock back. A refusal says so, and changes nothing.
  claim every pub method {
    if fails TimeWentBackward(refusal) {
      refusal.now < old @clock and refusal.latest == old @clock and self == old self
    } else {
      @clock >= old @clock
    }
  }

// `release`, `forecast` or `advise` was given a time that's earlier than the resource's `clock`.
pub data TimeWentBackward { now: Ticks, latest: Ticks }

TimeWentBackward is Shown {
  fn text(self) -> Text { "the time went backward, from {@latest} to {@now}" }
}

// The resource starts out ready and in use, so call `release` when it's first idle.
//
// For the first `linger` ticks of each idle spell, no forecast moves it, so a straggler finds it
// ready. The policy's own steps are never delayed, since that could break the bound. A spell that's
// shorter than `linger` is a straggler's spell.
pub fn Resource.new(take policy: Policy, linger: Ticks = 0) -> Resource {
  claim result.policy == old policy and result.clock == 0 and result.idle_since() is none
  claim result.linger == linger and result.costs == Costs {} and not result.has_forecasts()

  Resource {
    policy,
    linger,
    clock: 0,
    costs: Costs {},
    state: :in_use(none),
    recent_lengths: none,
    uses_forecasts: false,
  }
}

// Makes a resource that learns. Once three spells have ended, it expects each new one to last as
// long as the shortest of the last three, unless the caller gives a forecast for that spell. It
// lingers as `new` describes, and doesn't count a straggler's spell.
pub fn Resource.learning(take policy: Policy, linger: Ticks = 0) -> Resource {
  claim result.policy == old policy and result.clock == 0 and result.idle_since() is none
  claim result.linger == linger and result.costs == Costs {}

  Resource { ..Resource.new(policy, linger), recent_lengths: [0, 0, 0], uses_forecasts: true }
}

// Returns the time that the current idle spell began, or none if the resource is in use.
pub fn Resource.idle_since(self) -> Ticks? {
  :idle(spell) = @state else return none
  @clock - spell.length
}

// Returns the position of the level that the resource was last told to occupy.
pub fn Resource.level(self) -> Size {
  claim result < @policy.levels.size
  claim if @idle_since() is none { result == ready }

  if @state is :idle(spell) { @policy.level_after(spell.taken) } else { ready }
}

// Says that all the work is done, which starts an idle spell unless one has already begun. Arrivals
// aren't counted, so if jobs overlap, call this only after the last one. If it's refused, a
// resource that was in use stays in use, so call it again with the refusal's `latest`.
//
// This never steps down, so that another arrival in the same tick finds the resource ready. If a
// step is due at once or is overdue, the answer says to ask again at `now`.
pub fn Resource.release(edit self, now: Ticks) -> Advice fails TimeWentBackward {
  claim if fails TimeWentBackward(refusal) { refusal.now == now }
  claim if succeeds { @is_answer(now, result) }
  claim if succeeds { @idle_since() == ((old self).idle_since() else now) }
  claim @level() == (old self).level() and @costs == old @costs
  claim if succeeds { @expected_length(now) == (old self).expected_length(now) }
  claim never panics

  // This is support.
  claim @tracks_steps(old self)

  @set_clock(now)
  if @state is :in_use(expected_at) {
    @state = :idle(Spell {})
    if expected_at is some(time) { @expect_work_at(time) } else { @expect_learned_length() }
  }

  @standing_advice()
}

// Says when work is next expected, so that the resource can sleep sooner, as far as the bound
// allows. While it's in use, this is for the coming spell. It lasts until `arrive` ends it or the
// next forecast replaces it, and one that isn't after `now` asks for nothing.
//
// Like `release`, this never steps down, and its answer replaces any earlier time to ask again.
pub fn Resource.forecast(edit self, now: Ticks, expected_at: Ticks) -> Advice
    fails TimeWentBackward {
  claim if fails TimeWentBackward(refusal) { refusal.now == now }
  claim if succeeds { @is_answer(now, result) }
  claim @idle_since() == (old self).idle_since()
  claim @level() == (old self).level() and @costs == old @costs
  claim if succeeds { @forecast_from(now) == max(expected_at, now) }
  claim every start: Ticks {
    if succeeds and start >= now {
      @expected_length(start)
        == if expected_at > now { max(expected_at - (@idle_since() else start), 0) } else { 0 }
    }
  }

  claim never panics

  // This is support.
  claim @tracks_steps(old self)

  @set_clock(now)
  @uses_forecasts = true
  @expect_work_at(expected_at)
  @standing_advice()
}

// Takes the steps that are due, and says which level to occupy and when to ask again. It's safe to
// ask sooner than that, or from a timer that was set for an earlier spell. A resource that's in use
// stays ready.
//
// If something arrives in this same tick, call `arrive` first.
pub fn Resource.advise(edit self, now: Ticks) -> Advice fails TimeWentBackward {
  claim if fails TimeWentBackward(refusal) { refusal.now == now }
  claim if succeeds { @is_answer(now, result) }
  claim @idle_since() == (old self).idle_since() and @costs == old @costs
  claim if succeeds { not @is_due_at(now) }
  claim if succeeds and @idle_since() is none {
    result == Advice { level: ready, ask_again_at: none }
  }

  // It moves just if a step was due, which ties `is_due_at` to what asking really does.
  claim if succeeds {
    (@level() != (old self).level()) == (old self).is_due_at(now)
  }

  claim every start: Ticks { @expected_length(start) == (old self).expected_length(start) }
  claim if succeeds and @idle_since() is not none { @is_in_deepest_choice((old self).level()) }
  claim if succeeds and not @has_forecasts() { @is_usual_advice(result) }
  claim never panics

  // This is support.
  claim @tracks_steps(old self)

  @set_clock(now)
  spec taken = @spell().taken
  if edit @state is :idle(spell) { spell.step_down(@policy, @linger) }
  proof if @state is :idle(spell) { steps_lead_to_deepest_choice(self, spell, taken) }
  @standing_advice()
}

// Says that work has arrived, which ends any idle spell. It ends any forecast too, unless the spell
// was a straggler's and the expected time is still to come. Returns the position of the level to
// restart from.
//
// It's never refused, since the work is real whatever time it's given. One that's earlier than
// `clock` counts as `clock`. The `fails` is only here so that callers who catch it still compile.
pub fn Resource.arrive(edit self, now: Ticks) -> Size fails TimeWentBackward {
  claim succeeds and result == (old self).level()
  claim @clock == max(now, old @clock) and @idle_since() is none
  claim @charges_for_spell(old self)
  claim @keeps_forecast_only_after_straggler(old self)

  // The counts of spells and of early steps would overflow after 2^56 spells. proved.stet shows
  // that `Costs.add` doesn't panic before then.
  claim never panics except [Costs.add]

  @set_clock(max(now, @clock))
  :idle(spell) = @state else {
    @state = :in_use(none)  // More work during use ends any forecast.
    return ready
  }

  level = @level()
  is_straggler = spell.is_ended_by_straggler(@linger)
  @costs.add(spell, @policy)
  if not is_straggler { learn(edit @recent_lengths, spell.length) }
  @state = :in_use(if is_straggler { spell.forecast_to_come(@clock) } else { none })
  level
}

// Records the caller's forecast. A spell keeps it as a length, which is 0 if the time has come.
fn Resource.expect_work_at(edit self, time: Ticks) {
  proved require @uses_forecasts

  if edit @state is :idle(spell) {
    spell.expected_length = if time > @clock { spell.length + (time - @clock) } else { 0 }
    spell.is_forecast = true
    spell.savings = @costs.savings()
  } else {
    @state = :in_use(time)
  }
}

fn Resource.expect_learned_length(edit self) {
  proved require not @spell().is_forecast

  length = @learned_length()
  if length > 0 and edit @state is :idle(spell) {
    spell.expected_length = length
    spell.savings = @costs.savings()
  }
}

fn learn(edit recent_lengths: [Ticks; 3]?, length: Ticks) {
  if recent_lengths is some(recent) { recent_lengths = [length, recent[0], recent[1]] }
}

fn Resource.learned_length(self) -> Ticks {
  recent = @recent_lengths else return 0
  min(recent[0], min(recent[1], recent[2]))
}

// Every call starts here, and inlining it saves a quarter of their time.
inline fn Resource.set_clock(edit self, now: Ticks) {
  if now < @clock { fail TimeWentBackward { now, latest: @clock } }
  if edit @state is :idle(spell) {
    spell.extend(@policy, @linger, spell.length + (now - @clock))
  }

  @clock = now
}

// If a step is overdue, this says to ask at once. The time that it fell due would be refused.
// Every call but `arrive` ends here, so it's inlined, for speed.
internal inline fn Resource.standing_advice(self) -> Advice {
  claim @is_time_to_ask(result.ask_again_at)

  Advice { level: @level(), ask_again_at: @time_of_next_step() }
}

// A step that falls after the largest time can never be due, so it counts as none.
fn Resource.time_of_next_step(self) -> Ticks? {
  :idle(spell) = @state else return none
  after = try spell.length_at_next_step(@policy, @linger)
  try (@clock - spell.length).checked_add(after)
}
