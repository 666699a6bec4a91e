// Calls whose time is earlier than the clock, as a user of the package meets them.
import tasks
import ./doze { Advice, Resource, TimeWentBackward }
import ./helpers { expectant_radio, new_radio }

test "an arrival with an old time counts as coming at the latest time" {
  var radio = new_radio()
  _ = radio.release(0)
  expect radio.advise(5).level == 1
  expect radio.arrive(4) == 1
  costs = radio.costs
  expect costs.spells == 1 and costs.idle_ticks == 5 and costs.early_steps == 1
  expect costs.total() == 80 and costs.planner == 50 and costs.slip_allowance == 10
  expect radio.release(4) fails TimeWentBackward { now: 4, latest: 5 }
  expect radio.advise(25) == Advice { level: 0, ask_again_at: none }
  expect radio.arrive(20) == 0 and radio.costs == costs
  expect radio.advise(24) fails TimeWentBackward { now: 24, latest: 25 }
  expect radio.release(30) == Advice { level: 0, ask_again_at: 35 }
}

shared port Radio = Resource { release, advise, arrive }

test "a timer's task that gets ahead of the worker's doesn't turn a busy radio off"
    with Radio = new_radio() {
  delay = each(4ms, 5ms, 6ms)
  _ = Radio.release(0)
  _ = tasks.all(
    () => {
      _ = tasks.sleep(delay)
      _ = Radio.arrive(4) catch _ {}
    },
    () => {
      _ = tasks.sleep(5ms)
      _ = Radio.advise(5)
      _ = tasks.sleep(20ms)
      expect Radio.advise(25) == Advice { level: 0, ask_again_at: none }
    },
  )
}

test "a time that goes backward is refused, and changes nothing" {
  var radio = new_radio()
  _ = radio.release(10)
  before = copy radio
  expect radio.release(9) fails TimeWentBackward { now: 9, latest: 10 }
  expect radio.advise(9) fails TimeWentBackward { now: 9, latest: 10 }
  expect radio.forecast(9, 100) fails TimeWentBackward { now: 9, latest: 10 }
  expect radio == before
}

test "a refused time is explained with the latest time first" {
  var radio = new_radio()
  _ = radio.release(10)
  var message = ""
  _ = radio.advise(7) catch refusal { message = "{refusal}" }
  expect message == "the time went backward, from 10 to 7"
}

test "an old time doesn't make an arrival a straggler" {
  var radio = expectant_radio(linger: 3)
  _ = radio.advise(3)
  _ = radio.arrive(2)
  expect radio.release(3).ask_again_at == 8
}

test "a refused release is made again at the latest time" {
  var radio = new_radio()
  _ = radio.release(0)
  _ = radio.advise(5)
  expect radio.arrive(4) == 1  // It counts as coming at 5.

  advice = radio.release(4) catch refusal { radio.release(refusal.latest) }
  expect advice == Advice { level: 0, ask_again_at: 10 }
}
