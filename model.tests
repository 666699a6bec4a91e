// A slow model of a resource with forecasts. It goes tick by tick, and knows nothing of thresholds.
import random
import ./doze { Advice, Costs, Level }
import ./helpers { Modest, Small, SmallLevels, levels_of, plain_level, radio, resource_of }

// `running` has the costs so far, and `settled` has those of the spells that have ended. `usual`
// has the usual rule's level for each tick up to the horizon, and `used` has each of those once.
data Model {
  levels: List<Level>,
  usual: List<Int>,
  used: List<Int>,
  learns: Bool,
  linger: Int,
  now: Int = 0,
  level: Int = 0,
  idle_since: Int? = none,
  stepped_at: Int? = none,
  forecast: Forecast? = none,
  lengths: List<Int> = [],
  running: Costs = Costs {},
  settled: Costs = Costs {},
}

data Forecast { made_at: Int, expected_at: Int }

// No threshold is later than the largest restart cost in these tests.
const horizon = 130

fn Model.new(levels: [Level], learns: Bool, linger: Int) -> Model {
  usual = List.filled_by(horizon + 1, tick => plain_level(levels, tick))
  Model { levels, usual, used: Set.of(usual).keys(), learns, linger }
}

fn Model.usual_level(self, idle_for: Int) -> Int {
  @usual.get(idle_for) else plain_level(@levels, idle_for)
}

fn Model.is_deeper(self, level: Int, other: Int) -> Bool {
  @levels[level].holding < @levels[other].holding
}

fn Model.planner_level(self, length: Int) -> Int {
  if length <= 0 { 0 } else { @usual_level(length - 1) }
}

fn Model.goal(self, since: Int) -> Int {
  if @forecast is some(forecast) {
    if forecast.expected_at <= forecast.made_at { return 0 }
    return @planner_level(forecast.expected_at - since)
  }

  if not @learns or @lengths.size < 3 { return 0 }
  @planner_level(@lengths.last_items(3).min() else panic("there are three"))
}

// Whether the bound would hold if it moved to this level now, and work came after this many ticks.
fn Model.keeps_bound(self, since: Int, level: Int, wait: Int) -> Bool {
  length = @now + wait - since
  best = @levels[@planner_level(length)]
  paid =
    @running.holding + @running.restart + @levels[level].holding * wait + @levels[level].restart
  early_step = if wait == 0 { min(@levels[0].holding, @levels[level].restart) } else { 0 }
  allowance = @running.slip_allowance + early_step
  paid <= 2 * (@running.planner + best.holding * length + best.restart) + allowance
}

fn Model.advised_level(self) -> Int {
  since = @idle_since else return 0
  usual = @usual_level(@now - since)

  // It stays ready while it lingers, unless the usual rule moves it.
  if @now < since + @linger { return usual }

  goal = @goal(since)
  affordable = @used.filter(
    level => not @is_deeper(level, goal)
      and @keeps_bound(since, level, 0)
      and @keeps_bound(since, level, 1)
  )
  choices = [@level, usual] + affordable
  choices.min_by(level => @levels[level].holding) else panic("there's a choice")
}

fn Model.advice(self) -> Advice {
  var ahead = copy self
  while ahead.idle_since is some(since) and ahead.now <= max(@now, since + horizon) {
    if ahead.advised_level() != @level { return Advice { level: @level, ask_again_at: ahead.now } }
    ahead.tick()
  }

  Advice { level: @level, ask_again_at: none }
}

fn Model.tick(edit self) {
  if @idle_since is not none {
    if @advised_level() != @level {
      @running.late_ticks += 1
      @running.slip_allowance += @levels[@level].holding
    }

    @running.idle_ticks += 1
    @running.holding += @levels[@level].holding
  }

  @now += 1
}

fn Model.advise(edit self) {
  level = @advised_level()
  if level != @level { @stepped_at = @now }
  @level = level
}

fn Model.arrive(edit self) {
  forecast = @forecast.take()
  if @idle_since.take() is some(since) {
    length = @now - since
    best = @planner_level(length)
    @running.spells += 1
    @running.restart += @levels[@level].restart
    @running.planner += @levels[best].holding * length + @levels[best].restart
    if @is_deeper(@level, best) and @stepped_at == @now {
      @running.early_steps += 1
      @running.slip_allowance += min(@levels[0].holding, @levels[@level].restart)
    }

    if length >= @linger {
      @lengths.push(length)
    } else if forecast is some(latest) and latest.expected_at > @now {
      @forecast = Forecast { made_at: @now, expected_at: latest.expected_at }
    }
  }

  @level = 0
  @stepped_at = none
  @settled = @running
}

// A forecast is for this many ticks from now, less 5, so that some are for the past. An old arrival
// gives a time that's this many ticks before the latest call's.
type Call = release | advise | arrive | old_arrival(Wait) | forecast(Modest) | wait(Wait)
type Wait = Int where 1 <= it <= 30

fn compare(levels: [Level], learns: Bool, linger: Int, calls: [Call]) {
  var resource = resource_of(levels, linger, learns)
  var model = Model.new(levels, learns, linger), at_latest_call = copy model
  for call in calls {
    now = model.now
    match call {
      :wait(ticks) => for _ in 0..ticks { model.tick() }
      :release => {
        model.idle_since = model.idle_since else now
        expect resource.release(now) == model.advice()
      }
      :advise => {
        model.advise()
        expect resource.advise(now) == model.advice()
      }
      :forecast(ahead) => {
        expected_at = max(now + ahead - 5, 0)
        model.forecast = Forecast { made_at: now, expected_at }
        expect resource.forecast(now, expected_at) == model.advice()
      }
      :arrive => {
        expect resource.arrive(now) == model.level
        model.arrive()
      }
      :old_arrival(behind) => {
        model = at_latest_call
        expect resource.arrive(max(model.now - behind, 0)) == model.level
        model.arrive()
      }
    }

    if call is not :wait(_) { at_latest_call = model }

    costs = resource.costs
    expect resource.level() == model.level and costs == model.settled
    expect costs.total() <= 2 * costs.planner + costs.slip_allowance
  }
}

// Both tests try every input with no linger time too.
test "any calls agree with the model" (
  small: SmallLevels,
  learns: Bool,
  linger: Small,
  calls: List<Call>,
) {
  compare(small.list(), learns, 0, calls)
  compare(small.list(), learns, linger, calls)
}

// Generated levels seldom have many steps, and generated calls seldom end enough spells to learn.
fn compare_long_run(seed: u64, learns: Bool, linger: Int) {
  var rng = random.new(seed), calls = List<Call>()
  for _ in 0..80 {
    calls.push(match rng.below(11) {
      0 => :arrive
      1 | 2 => :release
      3 | 4 => :advise
      5 => :forecast(rng.below(61))
      6 => :wait(1 + rng.below(30))
      7 => :old_arrival(1 + rng.below(30))
      else => :wait(1 + rng.below(2))
    })
  }

  uneven = levels_of([(12, 0), (0, 59), (7, 9), (9, 40), (3, 26), (1, 43)])
  compare(if rng.below(2) == 0 { radio() } else { uneven }, learns, linger, calls)
}

// These end before, at and after the thresholds of both sets of levels.
type Linger = Int where 1 <= it <= 30

test "long runs through several levels agree with the model" (
  seed: u64,
  learns: Bool,
  linger: Linger,
) {
  compare_long_run(seed, learns, 0)
  compare_long_run(seed, learns, linger)
}
