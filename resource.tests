import ./helpers { levels_of, radio }

fn new_radio() -> Resource { Resource.new(Policy.new(radio())) }

test "each idle spell steps down from its own start" {
  var radio = new_radio()
  expect radio.release(100) == Advice { level: 0, ask_again_at: 105 }
  expect radio.advise(105) == Advice { level: 1, ask_again_at: 125 }
  expect radio.advise(125) == Advice { level: 2, ask_again_at: none }
  expect radio.arrive(200) == 2 and radio.level() == 0
  expect radio.release(203) == Advice { level: 0, ask_again_at: 208 }
}

test "a timer from an earlier spell does no harm" {
  var radio = new_radio()
  _ = radio.release(0)
  _ = radio.arrive(3)
  expect radio.advise(5) == Advice { level: 0, ask_again_at: none }
  _ = radio.release(24)
  expect radio.advise(25) == Advice { level: 0, ask_again_at: 29 }
}

test "a caller who asks late skips the levels that it missed" {
  var radio = new_radio()
  _ = radio.release(0)
  expect radio.advise(30) == Advice { level: 2, ask_again_at: none }
}

test "releasing twice neither wakes the resource nor starts the spell again" {
  var radio = new_radio()
  _ = radio.release(0)
  _ = radio.advise(5)
  expect radio.release(9) == Advice { level: 1, ask_again_at: 25 }
}

test "a step that's due at once waits to be asked for" {
  var lamp = Resource.new(Policy.new(levels_of([(100, 0), (0, 1)])))
  expect lamp.release(7) == Advice { level: 0, ask_again_at: 7 }
  expect lamp.advise(7) == Advice { level: 1, ask_again_at: none }
}

test "a step after the end of time is never due" {
  end = Int.max_value()
  var radio = new_radio()
  expect radio.release(end - 5).ask_again_at == end
  expect radio.advise(end) == Advice { level: 1, ask_again_at: none }
}

test "a time that goes backward is refused, and changes nothing" {
  var radio = new_radio()
  _ = radio.release(10)
  before = copy radio
  expect radio.release(9) fails TimeWentBackward { now: 9, latest: 10 }
  expect radio.advise(9) fails TimeWentBackward { now: 9, latest: 10 }
  expect radio.arrive(9) fails TimeWentBackward { now: 9, latest: 10 }
  expect radio == before
}
