import system { FakeLog, FakeStdout }

test "five versions come in batches of two" {
  var stdout = FakeStdout.new()
  code = with Console = edit stdout, Log = FakeLog.new() { main() }
  expect code == 0 and stdout.out.utf8_lossy() == "[1, 2]\n[5, 6]\n[9]\n"
}
