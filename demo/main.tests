import system { FakeLog, FakeStdout }

test "the demo prints what happened" {
  set_time_limit(120s)
  var stdout = FakeStdout.new()
  code = with Console = edit stdout, Log = FakeLog.new() { main() }
  expect code == 0
  expect stdout.out.utf8_lossy().lines() == [
    "Neither edit has seen the other, so the phone keeps both:",
    "  [1, 1] tea, eggs",
    "  [2, 0] tea, jam",
    "The phone's next edit includes them, so the laptop keeps only that:",
    "  [3, 1] tea, jam, eggs",
    "1000000 clocks of 8 counters take 1000000 words. East's are:",
    "  998800 equal",
    "  200 earlier",
    "  800 later",
    "  200 conflicting",
  ]
}
