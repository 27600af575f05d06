import ../laneclocks { Clocks, Refusal }
import ../versions { UnknownRecord, UnseenVersion, Versions }

expect "{Refusal.unknown_copy(3)}" == "the clock has edits by copy 3, which hasn't been added"
expect "{Refusal.counter_full(0)}" == "the counter of copy 0 can't go any higher"
expect "{UnknownRecord { record: 7 }}" == "record 7 hasn't been added"
expect "{UnseenVersion { record: 7 }}" == "record 7 has changed since it was read"

fn why_unreadable(bytes: [u8]) -> Text {
  _ = Clocks.from_bytes(bytes) catch reason { return "{reason}" }
  "they were read"
}

test "bytes that can't be read as a list say why" {
  bytes = Clocks.new(copies: 2, size: 1).to_bytes()
  expect why_unreadable(bytes + [0]) == "there are more bytes after the end"

  var flipped = copy bytes
  flipped[20] ^= 1
  expect why_unreadable(flipped) == "the bytes don't match their checksum"
  expect why_unreadable([0; 20]) == "the bytes aren't a list of clocks or a summary"

  summary = Versions<Text>.new(own_copy: 0, copies: 2, records: 1).summary()
  expect why_unreadable(summary.to_bytes()) == "the bytes hold another kind of thing"
}
