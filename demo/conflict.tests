import system { FakeLog, FakeStdout }

test "a write that has seen both versions settles their conflict" {
  var stdout = FakeStdout.new()
  code = with Console = edit stdout, Log = FakeLog.new() { main() }
  expect code == 0 and stdout.out.utf8_lossy() == "jam and tea\n"
}
