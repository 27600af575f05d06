import system { FakeLog, FakeStdout }

test "two clocks conflict until one is merged into the other" {
  var stdout = FakeStdout.new()
  code = with Console = edit stdout, Log = FakeLog.new() { main() }
  expect code == 0 and stdout.out.utf8_lossy() == "conflicting\n[5, 1, 1] is later\n"
}
