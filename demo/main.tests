import system { FakeLog, FakeStdout }

test "the container is paused and stopped, but never swapped" {
  var stdout = FakeStdout.new()
  code = with Console = edit stdout, Log = FakeLog.new() { main() }
  expect code == 0
  expect stdout.out.utf8_lossy().lines() == [
    "   12s  a request finds it warm",
    "   20s  a request finds it warm",
    "   52s  paused",
    "   95s  a request finds it paused",
    "  127s  paused",
    "  707s  stopped",
    " 2000s  a request finds it stopped",
    " 2032s  a request finds it warm",
    "Paid 18450: 10550 to hold and 7900 to restart.",
    "A planner who knew every request would have paid 10550.",
  ]
}

test "a request that comes while another is being served finds the container busy" {
  var stdout = FakeStdout.new()
  _ = with Console = edit stdout { serve([12, 13, 50]) }
  expect stdout.out.utf8_lossy().lines() == [
    "   12s  a request finds it warm",
    "   13s  a request finds it busy",
    "   46s  paused",
    "   50s  a request finds it paused",
  ]
}
