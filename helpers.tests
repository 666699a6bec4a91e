// What the tests of several modules share.
import ./costs { Costs }
import ./levels { Level }
import ./policy { Policy }
import ./resource { Resource }

// Makes levels from pairs of a holding cost and a restart cost.
pub fn levels_of(pairs: [(Int, Int)]) -> List<Level> {
  pairs.map(((holding, restart)) => Level { holding, restart })
}

// Its thresholds are exactly 5 and 25.
pub fn radio() -> List<Level> { levels_of([(10, 0), (4, 30), (0, 130)]) }

// Its threshold is exactly 100.
pub fn switch() -> List<Level> { levels_of([(1, 0), (0, 100)]) }

// Generated numbers are kept small, so that ties and thresholds are met often.
pub type Small = Int where 0 <= it <= 12
pub type Modest = Int where 0 <= it <= 60
pub data SmallLevels { ready_holding: Small, sleeping: List<(Small, Modest)> }

pub fn SmallLevels.list(self) -> List<Level> {
  [Level { holding: @ready_holding, restart: 0 }]
    + @sleeping.map(((holding, restart)) => Level { holding, restart })
}

// The rule in the spec's words: the level that would be cheapest if the spell ended with this tick.
pub fn plain_level(levels: [Level], idle_for: Int) -> Int {
  ranked = levels.map(level => (level.holding * (idle_for + 1) + level.restart, level.restart))
  ranked.find_min_by(rank => rank) else panic("there's a ready level")
}

// The least that any plan costs, found by letting it change level before every tick. Stepping down
// is free, and stepping up costs the difference between the two restart costs.
pub fn plain_planner_cost(levels: [Level], length: Int) -> Int {
  var remaining = levels.map(level => Int(level.restart))
  for _ in 0..length {
    remaining = levels.map(from => {
      options = List.filled_by(
        levels.size,
        to => max(from.restart - levels[to].restart, 0) + levels[to].holding + remaining[to],
      )
      options.min() else panic("there's a ready level")
    })
  }

  remaining[0]
}

pub fn resource_of(levels: [Level], linger: Int = 0, learns: Bool = false) -> Resource {
  policy = Policy.new(levels)
  if learns { Resource.learning(policy, linger) } else { Resource.new(policy, linger) }
}

pub fn new_radio(linger: Int = 0, learns: Bool = false) -> Resource {
  resource_of(radio(), linger, learns)
}

// Makes a learning radio, and takes it through spells of these lengths from time 0.
pub fn trained_radio(lengths: [Int], linger: Int = 0) -> Resource {
  var radio = new_radio(linger, learns: true)
  _ = idle_through(edit radio, lengths)
  radio
}

// Makes a radio, and takes it through spells of 100 ticks from time 0, whose ends are forecast.
pub fn radio_with_savings(linger: Int, spells: Int) -> Resource {
  var radio = new_radio(linger)
  for _ in 0..spells {
    _ = idle(edit radio, radio.clock, radio.clock + 100, radio.clock + 100)
  }

  radio
}

// Makes a radio that was released at 0, with work expected at 100.
pub fn expectant_radio(linger: Int) -> Resource {
  var radio = new_radio(linger)
  _ = radio.release(0)
  _ = radio.forecast(0, 100)
  radio
}

// Each move is a time and the level that was entered.
pub data Outcome { moves: List<(Int, Int)>, paid: i128 }

// Acts on time through one spell, and gives any forecast just after the release.
pub fn idle(edit resource: Resource, start: Int, end: Int, expected_at: Int?) -> Outcome {
  before = resource.costs.total()
  var advice = resource.release(start), moves = List<(Int, Int)>()
  if expected_at is some(time) { advice = resource.forecast(start, time) }
  while advice.ask_again_at is some(next) and next < end {
    advice = resource.advise(next)
    moves.push((next, advice.level))
  }

  _ = resource.arrive(end)
  Outcome { moves, paid: resource.costs.total() - before }
}

// Acts on time through spells of these lengths, one straight after another, and gives no forecasts.
// Returns what each cost.
pub fn idle_through(edit resource: Resource, lengths: [Int]) -> List<i128> {
  var paid = List<i128>()
  for length in lengths {
    paid.push(idle(edit resource, resource.clock, resource.clock + length, none).paid)
  }

  paid
}

pub fn has_no_slips(costs: Costs) -> Bool {
  costs.late_ticks == 0 and costs.early_steps == 0 and costs.slip_allowance == 0
}
