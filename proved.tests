import ./helpers { Modest, Small, SmallLevels, levels_of, plain_level, plain_planner_cost }

fn spells_of(lengths: [Int]) -> List<Visit> { lengths.map(idle => Visit { busy: 1, idle }) }

// Makes visits from pairs of a spell's length and the length that's forecast at its release.
fn guessed_spells(spells: [(Modest, Modest)]) -> List<Visit> {
  var visits = List<Visit>(), start = 0
  for (idle, guess) in spells {
    forecast = Forecast { made_at: start, expected_at: start + guess }
    visits.push(Visit { busy: 0, idle, while_idle: [forecast] })
    start += idle
  }

  visits
}

test "arriving just after each step reaches the bound" {
  policy = Policy.new(levels_of([(1, 0), (0, 1000)]))
  costs = serve_on_time(policy, spells_of([1001, 1001, 1001]))
  expect costs.total() == 6000 and costs.planner == 3000
}

test "the bound survives a threshold that isn't a whole tick" {
  policy = Policy.new(levels_of([(100, 0), (0, each(1, 99, 101, 150, 199))]))
  costs = serve_on_time(policy, spells_of([each(0..4)]))
  expect costs.total() <= 2 * costs.planner
}

test "an on-time caller pays at most double" (small: SmallLevels, lengths: List<Modest>) {
  levels = small.list()
  var paid = 0, best = 0
  for length in lengths {
    var level = 0
    for tick in 0..length {
      level = plain_level(levels, tick)
      paid += levels[level].holding
    }

    paid += levels[level].restart
    best += plain_planner_cost(levels, length)
  }

  costs = serve_on_time(Policy.new(levels), lengths.map(idle => Visit { busy: 0, idle }))
  expect costs.total() == paid and costs.planner == best
  expect paid <= 2 * best
}

test "an on-time caller pays at most double, whatever is forecast" (
  small: SmallLevels,
  learns: Bool,
  spells: List<(Modest, List<(Small, Modest, Bool)>)>,
) {
  var visits = List<Visit>(), start = 0
  for (idle, guesses) in spells {
    forecasts = guesses.map(((wait, length, follows_step)) => Forecast {
      made_at: start + wait,
      expected_at: start + length,
      follows_step,
    })

    visits.push(Visit { busy: 0, idle, while_idle: forecasts })
    start += idle
  }

  costs = serve_on_time(Policy.new(small.list()), visits, learns)
  expect costs.total() <= 2 * costs.planner
}

test "an on-time caller pays at most double, however long it lingers" (
  small: SmallLevels,
  learns: Bool,
  linger: Modest,
  spells: List<(Modest, Modest)>,
) {
  costs = serve_on_time(Policy.new(small.list()), guessed_spells(spells), learns, linger)
  expect costs.total() <= 2 * costs.planner and costs.late_ticks == 0 and costs.early_steps == 0
}

test "a spell that's no longer than the linger time costs what it would without forecasts" (
  small: SmallLevels,
  learns: Bool,
  linger: Small,
  spells: List<(Modest, Modest)>,
) {
  policy = Policy.new(small.list())
  length = each(0, linger / 2, linger)
  before = serve_on_time(policy, guessed_spells(spells), learns, linger)
  after = serve_on_time(policy, guessed_spells(spells + [(length, 60)]), learns, linger)
  expect after.total() - before.total() == serve_on_time(policy, spells_of([length])).total()
}

test "one wrong forecast can spend all that was saved" {
  policy = Policy.new(levels_of([(1, 0), (0, 100)]))
  wrong = Visit { busy: 0, idle: 1, while_busy: [Forecast { made_at: 99, expected_at: 1000 }] }
  costs = serve_on_time(policy, [Visit { busy: 0, idle: 99 }, wrong])
  expect costs.total() == 99 + 100 and costs.planner == 99 + 1
}

// Each forecast is made some ticks into its spell, and falls some ticks short of the end.
test "forecasts that aren't too late never cost more than none" (
  small: SmallLevels,
  spells: List<(Modest, List<(Small, Small)>)>,
) {
  var visits = List<Visit>(), start = 0
  for (idle, guesses) in spells {
    forecasts = guesses.map(((wait, short_by)) => Forecast {
      made_at: start + wait,
      expected_at: max(start + idle - short_by, 0),
    })

    visits.push(Visit { busy: 0, idle, while_idle: forecasts })
    start += idle
  }

  policy = Policy.new(small.list())
  without = visits.map(visit => Visit { busy: 0, idle: visit.idle })
  expect serve_on_time(policy, visits).total() <= serve_on_time(policy, without).total()
}

test "learning never costs more, if spells don't get shorter" (
  small: SmallLevels,
  lengths: List<Modest>,
) {
  policy = Policy.new(small.list())
  visits = spells_of(lengths.sorted().map(length => Int(length)))
  expect serve_on_time(policy, visits, learns: true).total()
    <= serve_on_time(policy, visits).total()
}
