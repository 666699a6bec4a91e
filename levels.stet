// The levels that a resource can occupy, and which of them is cheapest for an idle spell whose
// length is known.

// A time or a length of time, in a unit that the user chooses.
pub type Ticks = Int where it >= 0

// A cost, in a unit that the user chooses.
pub type Price = Int where it >= 0

// It costs `holding` to stay in the level for a tick, and `restart` to get from it back to ready.
pub data Level { holding: Price, restart: Price }

// The ready level's position in a list of levels.
pub const ready = 0

// Returns the position of the cheapest level for a spell of this length. A tie goes to the level
// that's cheaper to restart, and then to the one that's listed first.
pub fn cheapest(levels: [Level], length: u64) -> Size {
  proved require levels.size > 0
  claim is_cheapest(levels, result, length) and is_listed_first(levels, result)

  var best: Size = 0
  for index, level in levels {
    if rank(level, length) < rank(levels[best], length) { best = index }
  }

  best
}

fn rank(level: Level, length: u64) -> (i128, Price) { (level.cost(length), level.restart) }

// Returns the cost of spending a whole spell in this level, and then restarting.
internal fn Level.cost(self, length: u64) -> i128 {
  claim result == spell_cost(self, length)

  i128(@holding) * length + @restart
}

// The claims are written in terms of these definitions, whose arithmetic is exact.

pub spec fn spell_cost(level: Level, length: Int) -> Int { level.holding * length + level.restart }

// The cost of a spell in the best level for it. proved.stet shows that no plan costs less.
pub spec fn least_cost(levels: [Level], length: Int) -> Int {
  claim every level in levels { result <= spell_cost(level, length) }
  claim levels.size == 0 or any level in levels { result == spell_cost(level, length) }

  last = levels.last() else return 0
  if levels.size == 1 { return spell_cost(last, length) }
  min(least_cost(levels[..levels.size - 1], length), spell_cost(last, length))
}

// The prices of the planner's level for a spell of this length.
pub spec fn best_level(levels: [Level], length: Int) -> Level {
  claim every level in levels { is_no_worse(result, level, length) }
  claim levels.size == 0 or any level in levels { level == result }

  last = levels.last() else return Level { holding: 0, restart: 0 }
  if levels.size == 1 { return last }
  earlier = best_level(levels[..levels.size - 1], length)
  if is_no_worse(earlier, last, length) { earlier } else { last }
}

pub spec fn is_no_worse(level: Level, other: Level, length: Int) -> Bool {
  spell_cost(level, length) < spell_cost(other, length)
    or (spell_cost(level, length) == spell_cost(other, length) and level.restart <= other.restart)
}

pub spec fn is_cheapest(levels: [Level], index: Int, length: Int) -> Bool {
  0 <= index < levels.size and every other in levels { is_no_worse(levels[index], other, length) }
}

// No level that's listed earlier has the same two prices.
pub spec fn is_listed_first(levels: [Level], index: Int) -> Bool {
  0 <= index < levels.size and every earlier in 0..index { levels[earlier] != levels[index] }
}

// A longer spell costs the planner more, but by no more than staying ready for the extra ticks.
pub proof fn least_cost_grows(levels: [Level], shorter: Int, longer: Int) {
  require levels.size > 0 and levels[ready].restart == 0 and 0 <= shorter <= longer

  claim least_cost(levels, shorter) <= least_cost(levels, longer)
  claim least_cost(levels, longer)
    <= least_cost(levels, shorter) + levels[ready].holding * (longer - shorter)
}

// Ticks in the level that's cheapest at their end cost no more than they add to the planner's bill.
pub proof fn cheapest_keeps_pace(levels: [Level], index: Int, shorter: Int, longer: Int) {
  require is_cheapest(levels, index, longer)

  claim levels[index].holding * (longer - shorter)
    <= least_cost(levels, longer) - least_cost(levels, shorter)
}
