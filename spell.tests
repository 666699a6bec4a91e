import ./helpers { radio }

test "a spell is charged for each level that it passes through" {
  policy = Policy.new(radio())
  var spell = Spell {}
  spell.extend(policy, 5)
  spell.step_down(policy)
  expect spell.has_just_stepped(policy)
  spell.extend(policy, 12)
  expect spell == Spell { length: 12, taken: 1, holding: 5 * 10 + 7 * 4, late_ticks: 0 }
  expect spell.restart(policy) == 30 and not spell.has_just_stepped(policy)
}

test "ticks past a step that's due are late, and are charged at the level that was occupied" {
  policy = Policy.new(radio())
  var spell = Spell {}
  spell.extend(policy, 7)
  spell.extend(policy, 8)
  expect spell == Spell { length: 8, taken: 0, holding: 80, late_ticks: 3 }
  expect spell.restart(policy) == 0
}
