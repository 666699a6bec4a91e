import ./helpers { radio }

const no_linger = 0

test "a spell is charged for each level that it passes through" {
  policy = Policy.new(radio())
  var spell = Spell {}
  spell.extend(policy, no_linger, 5)
  spell.step_down(policy, no_linger)
  expect spell.would_count_early_step(policy)
  spell.extend(policy, no_linger, 12)
  expect spell == Spell { length: 12, taken: 1, holding: 5 * 10 + 7 * 4, late_ticks: 0 }
  expect spell.restart(policy) == 30 and not spell.would_count_early_step(policy)
}

test "ticks past a step that's due are late, and are charged at the level that was occupied" {
  policy = Policy.new(radio())
  var spell = Spell {}
  spell.extend(policy, no_linger, 7)
  spell.extend(policy, no_linger, 8)
  expect spell == Spell { length: 8, taken: 0, holding: 80, late_ticks: 3, late_holding: 30 }
  expect spell.restart(policy) == 0
}

test "a spell that's expected to be long steps as soon as it can afford to" {
  policy = Policy.new(radio())
  var spell = Spell { expected_length: 100 }
  expect spell.length_at_next_step(policy, no_linger) == 2
  spell.extend(policy, no_linger, 1)
  spell.step_down(policy, no_linger)
  expect spell.taken == 0
  spell.extend(policy, no_linger, 2)
  spell.step_down(policy, no_linger)
  expect spell.taken == 1 and spell.length_at_next_step(policy, no_linger) == 19
}

fn steps_at_once(expected_length: Ticks, savings: Savings) -> Int {
  var spell = Spell { expected_length, savings }
  spell.step_down(Policy.new(radio()), no_linger)
  spell.taken
}

// Standby's restart is 30 and off's is 130, of which an early step would be allowed 10.
test steps_at_once {
  100, 19           => 0
  100, 20           => 1
  100, 119          => 1
  100, 120          => 2
  26, ample_savings => 2
  25, ample_savings => 1
  6, ample_savings  => 1
  5, ample_savings  => 0
  0, ample_savings  => 0
}

test "a step that's ahead of the planner is early only in its own tick" {
  policy = Policy.new(radio())
  var spell = Spell { expected_length: 100, savings: 20 }
  spell.step_down(policy, no_linger)
  spell.extend(policy, no_linger, 0)
  expect spell.would_count_early_step(policy)
  spell.extend(policy, no_linger, 1)
  spell.step_down(policy, no_linger)
  expect not spell.would_count_early_step(policy)
}

test "ticks are late from when a step is first affordable" {
  policy = Policy.new(radio())
  var spell = Spell { expected_length: 100 }
  spell.extend(policy, no_linger, 3)
  spell.extend(policy, no_linger, 8)
  expect spell.late_ticks == 6
}
