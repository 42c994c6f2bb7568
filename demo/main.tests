import system { FakeLog, FakeStdout }

test "the demo finds the 600 a week that was planted in its data" {
  var stdout = FakeStdout.new()
  code = with Console = edit stdout, Log = FakeLog.new() { main() }
  expect code == 0
  expect stdout.out.utf8_lossy().lines().last_items(2)
    == ["The gap is 600 a week, and 3598 in all.", "Its placebo rank is 1/12 (p = 0.083)."]
}
