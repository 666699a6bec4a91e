import system { FakeLog, FakeStdout }

test "the container is paused and stopped, but never swapped" {
  var stdout = FakeStdout.new()
  code = with Console = edit stdout, Log = FakeLog.new() { main() }
  expect code == 0
  expect stdout.out.utf8_lossy().lines() == [
    "   12s  a request finds it warm",
    "   20s  a request finds it warm",
    "   52s  paused",
    "   95s  a request finds it paused",
    "  127s  paused",
    "  707s  stopped",
    " 2000s  a request finds it stopped",
    " 2032s  a request finds it warm",
    "Paid 18450: 10550 to hold and 7900 to restart.",
    "A planner who knew every request would have paid 10550.",
  ]
}

test "a request that comes while another is being served finds the container busy" {
  var stdout = FakeStdout.new()
  _ = with Console = edit stdout { serve([12, 13, 50]) }
  expect stdout.out.utf8_lossy().lines() == [
    "   12s  a request finds it warm",
    "   13s  a request finds it busy",
    "   46s  paused",
    "   50s  a request finds it paused",
  ]
}

// Short gaps make requests overlap, and long ones pass both thresholds.
type Gap = short(ShortGap) | long(LongGap)
type ShortGap = Int where 0 <= it <= 4
type LongGap = Int where 0 <= it <= 700

test "any requests are served, and the container is idle just when it has no work" (
  gaps: List<Gap>,
) {
  var request_times = List<Ticks>(), now = 0, work_left = 0, idle_seconds = 0
  for gap in gaps {
    seconds: Int = match gap {
      :short(n) => n
      :long(n) => n
    }

    for _ in 0..seconds {
      if work_left > 0 { work_left -= 1 } else { idle_seconds += 1 }
    }

    now += seconds
    request_times.push(now)
    work_left += seconds_per_request
  }

  costs = with Console = FakeStdout.new() { serve(request_times) }
  expect costs.idle_ticks == idle_seconds
  expect costs.late_ticks == 0 and costs.early_steps == 0 and costs.total() <= 2 * costs.planner
}
