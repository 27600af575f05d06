// Every script would pass if these couldn't fail.

import system { FakeStdout }

expect ensure(true, "it's wrong") succeeds
expect ensure(false, "it's wrong") fails Failed { what: "it's wrong" }

test "a time may reach its limit, but not pass it" with Console = FakeStdout.new() {
  expect ensure_within(1s, "merging", 1s) succeeds
  expect ensure_within(1s, "merging", 1001ms) fails Failed { what: "merging is too slow" }
}
