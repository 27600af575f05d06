import random
import system { FakeLog, FakeStdout }

test "a two-way sync brings both stores level" {
  var stdout = FakeStdout.new()
  code = with Console = edit stdout, Log = FakeLog.new() { main() }
  expect code == 0 and stdout.out.utf8_lossy() == "jam and tea\n"
}

fn new_store() -> Versions<Text> {
  var store = Versions<Text>.new(own_copy: 0, copies: 1, records: 1)
  store.write(0, [], "tea")
  store
}

fn reply_of(records: Size, copies: Size) -> Reply {
  Reply { records, copies, lacking: [Version { record: 0, counters: [2], value: "jam" }] }
}

test "a reply that claims a huge number of records or copies is refused, and changes nothing" {
  var store = new_store()
  (records, copies) = each((1 << 40, 2), (2, 1 << 40))
  expect take_in(reply_of(records, copies), edit store) fails _
  expect store.records() == 1 and store.clocks.copies() == 1 and store.get(0) == new_store().get(0)
}

test "no reply makes a store huge, and one that's refused changes nothing" (seed: u32) {
  var rng = random.new(seed), store = new_store()
  (records, copies) = (1 + rng.below(1 << rng.below(56)), 1 + rng.below(1 << rng.below(12)))
  if records <= 10_000_000 and copies <= 100 {
    take_in(reply_of(records, copies), edit store)
    expect store.records() == records and store.clocks.copies() == copies
    expect store.get(0)[0].value == "jam"
  } else {
    expect take_in(reply_of(records, copies), edit store) fails _
    expect store.records() == 1 and store.clocks.copies() == 1
    expect store.get(0) == new_store().get(0)
  }
}
