// Learning, as a user of the package meets it.
import ./doze { Advice }
import ./helpers { Outcome, has_no_slips, idle, idle_through, new_radio, trained_radio }

test "a learning resource expects the shortest of the last three spells" {
  var radio = new_radio(learns: true)
  paid = idle_through(edit radio, [100, 100, 100, 100, 100, 10, 100, 100, 100, 100])
  expect paid == [260, 260, 260, 218, 150, 130, 230, 230, 230, 130]
  expect radio.costs.total() == 2098 and radio.costs.planner == 1240 and has_no_slips(radio.costs)
}

test "a forecast that asks for nothing takes the place of learning, for one spell" {
  var radio = trained_radio([100, 100, 100])
  expect idle(edit radio, 300, 400, 300).paid == 260
  expect idle(edit radio, 400, 500, none).paid == 218
}

test "a forecast during use takes the place of learning, unless more work arrives" {
  var radio = trained_radio([100, 100, 100])
  _ = radio.forecast(300, each(0, 300, 305))
  more_work = each(false, true)
  if more_work { _ = radio.arrive(301) }
  expect radio.release(310).ask_again_at == if more_work { 312 } else { 315 }
}

test "a spell of no length is learned from" {
  var radio = trained_radio([100, 100, 100, 0, 100, 100])
  expect idle(edit radio, 500, 600, none) == Outcome { moves: [(505, 1), (525, 2)], paid: 260 }
}

test "a learned length counts in full, even if it would end after the last tick" {
  var radio = trained_radio([100, 100, 100])
  start = Int.max_value() - 20
  expect idle(edit radio, start, start + 20, none).moves == [(start + 2, 1), (start + 19, 2)]
}

test "once it has saved enough, a wrong guess costs the whole restart" {
  var radio = trained_radio([100, 100, 100, 100, 100, 100])
  expect idle(edit radio, 600, 601, none) == Outcome { moves: [(600, 2)], paid: 130 }
  expect radio.costs.total() <= 2 * radio.costs.planner and has_no_slips(radio.costs)
}

test "learning counts the linger time as part of a spell" {
  var radio = trained_radio([7, 7, 7], linger: 3)
  expect radio.costs.total() == 264 and radio.costs.planner == 174
  expect radio.release(21) == Advice { level: 0, ask_again_at: 24 }
  expect radio.advise(24) == Advice { level: 1, ask_again_at: 46 }
}

test "a radio learns that packets come every 100 ticks" {
  var radio = new_radio(learns: true), totals = List<i128>()
  for packet in [100, 200, 300, 400, 500, 600] {
    var advice = radio.release(packet - 100)
    while advice.ask_again_at is some(now) and now < packet { advice = radio.advise(now) }
    _ = radio.arrive(packet)
    totals.push(radio.costs.total())
  }

  // The spells cost 260, 260, 260, 218, 150 and 130, which is what the planner pays.
  expect totals == [260, 520, 780, 998, 1148, 1278]
}
