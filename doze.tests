// The examples in README.md.
import system { FakeStdout }

fn radio_policy() -> Policy {
  Policy.new([
    Level { holding: 10, restart: 0 },   // 0: listening
    Level { holding: 4, restart: 30 },   // 1: standby
    Level { holding: 0, restart: 130 },  // 2: off
  ])
}

// A real caller would sleep until work comes or it's time to ask again, whichever is first.
fn idle_until(edit radio: Resource, start: Ticks, arrival: Ticks) {
  var advice: Advice = radio.release(start)
  while advice.ask_again_at is some(now) and now < arrival {
    advice = radio.advise(now)
    Console.print("{now}: go to level {advice.level}")
  }

  level = radio.arrive(arrival)
  Console.print("{arrival}: work finds it at level {level}")
}

fn example_main() {
  var radio = Resource.new(radio_policy())
  idle_until(edit radio, 0, 3)
  idle_until(edit radio, 10, 30)
  idle_until(edit radio, 100, 200)
  Console.print("Paid {radio.costs.total()}, and the planner {radio.costs.planner}.")
}

test "the first example prints what the README shows" {
  var stdout = FakeStdout.new()
  with Console = edit stdout { example_main() }
  expect stdout.out.utf8_lossy().lines() == [
    "3: work finds it at level 0",
    "15: go to level 1",
    "30: work finds it at level 1",
    "105: go to level 1",
    "125: go to level 2",
    "200: work finds it at level 2",
    "Paid 430, and the planner 270.",
  ]
}

test "a forecast lets the radio power down sooner" {
  var radio = Resource.new(radio_policy())
  _ = radio.release(0)
  expect radio.forecast(0, 100) == Advice { level: 0, ask_again_at: 2 }  // It would have been 5.
  expect radio.advise(2) == Advice { level: 1, ask_again_at: 19 }
  expect radio.advise(19) == Advice { level: 2, ask_again_at: none }
  _ = radio.arrive(100)
  expect radio.costs.total() == 218  // It would have been 260.
}
