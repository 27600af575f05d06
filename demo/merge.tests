import system { FakeLog, FakeStdout }

test "a peer's list of 200,000 copies is refused" {
  var stdout = FakeStdout.new()
  code = with Console = edit stdout, Log = FakeLog.new() { main() }
  expect code == 0 and stdout.out.utf8_lossy() == "refused\n"
}

test "a peer's list is merged only if it's within the limits" {
  var ours = Clocks.new(copies: 2, size: 1)
  expect merge_from_peer(Clocks.new(most_copies + 1, 2).to_bytes(), edit ours) fails TooLarge {}
  expect ours.size == 1 and ours.copies() == 2

  merge_from_peer(Clocks.new(most_copies, 2).to_bytes(), edit ours)
  expect ours.size == 2 and ours.copies() == most_copies
}
