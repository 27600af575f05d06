// Saves a million clocks and syncs two stores of 2 million records, and checks the sizes of the
// bytes and what comes of them.

import laneclocks { Clocks }
import laneclocks/versions { Summary, Version, Versions }
import ../support/checks { ensure }

const clock_count = 1_000_000
const record_count = 2_000_000

fn read_back(clocks: Clocks) -> Clocks {
  bytes = clocks.to_bytes()
  Console.print("{clocks.words_used()} words of clocks take {bytes.size} bytes")
  ensure(100 * bytes.size <= 105 * 8 * clocks.words_used(), "a list has too many bytes")

  back = Clocks.from_bytes(bytes)
  ensure(back.size == clocks.size and back.copies() == clocks.copies(), "a list changed shape")
  ensure(back.compare_all(clocks).all(verdict => verdict == :equal), "a clock changed")
  ensure(100 * back.words_used() <= 101 * clocks.words_used(), "a list came back larger")
  back
}

fn save_a_list_with_a_held_tick() {
  var clocks = Clocks.new(copies: 8)
  for clock in 0..clock_count { _ = clocks.push([u64(7_000_000 + clock % 100); 8]) }
  clocks.repack()
  clocks.tick(42, 3)
  ensure(clocks.to_bytes().size <= 8_400_000, "the list has too many bytes")

  for i, counter in read_back(clocks).counters(42) {
    ensure(counter == if i == 3 { 7_000_043 } else { 7_000_042 }, "the tick was lost")
  }
}

// In the first, each tick that's held leaves its lane. In the second, no lane suits most clocks.
fn save_awkward_lists() {
  var ticked = Clocks.new(copies: 32, size: clock_count)
  for clock in 0..256 { ticked.set(clock, [1]) }
  for clock in 0..256 { ticked.tick(clock, 0) }
  _ = read_back(ticked)

  var scattered = Clocks.new(copies: 1)
  for clock in 0..clock_count { _ = scattered.push([u64(clock) *% 0x9e37_79b9_7f4a_7c15]) }
  _ = read_back(scattered)
}

fn found_for(store: Versions<Int>, summary: Summary, most_bytes: Size) -> List<Version<Int>> {
  bytes = summary.to_bytes()
  Console.print("a summary takes {bytes.size} bytes")
  ensure(bytes.size <= most_bytes, "a summary has too many bytes")

  store.lacked_by(Summary.from_bytes(bytes))
}

// The records get their first versions `step` apart, wrapping around.
fn sync_stores(step: Size) {
  var ours = Versions<Int>.new(0, 8, record_count), theirs = Versions<Int>.new(1, 8, record_count)
  for n in 0..record_count {
    record = n * step % record_count
    ours.write(record, [], record)
    for version in take ours.get(record) { _ = theirs.receive(version) }
  }

  var edits = List<Version<Int>>()
  for record in 0..record_count by 2000 {
    ours.write(record, ours.get(record), -record)
    edits.push(Version { record, counters: [2, 0, 0, 0, 0, 0, 0, 0], value: -record })
  }

  ensure(found_for(ours, theirs.summary(), 20_000_000) == edits, "the edits weren't found")
  piece = theirs.summary_of(10_000, 20_000)
  ensure(found_for(ours, piece, 199_999) == edits[5..10], "a piece's edits weren't found")

  // Records that have very many versions don't make the others take more bytes.
  for n in 0..1000 {
    _ = theirs.receive(Version { record: 7, counters: [0, u64(n), u64(1000 - n)], value: n })
  }

  most_bytes = 10 * theirs.clocks.words_used()
  ensure(found_for(ours, theirs.summary(), most_bytes) == edits, "conflicts hid the edits")
}

fn send_in_batches() {
  var ours = Versions<Int>.new(0, 8, record_count), theirs = Versions<Int>.new(1, 8, record_count)
  for record in 0..record_count { ours.write(record, [], record) }

  summary = Summary.from_bytes(theirs.summary().to_bytes())
  for n in 0..200 {
    batch = ours.batch_lacked_by(summary, n * 10_000, 10_000)
    ensure(batch.versions.size == 10_000, "a batch isn't full")
    ensure(batch.next == (n + 1) * 10_000, "a batch carries on from the wrong record")
    for version in take batch.versions { _ = theirs.receive(version) }
  }

  last = ours.batch_lacked_by(summary, record_count, 10_000)
  ensure(last.versions.is_empty() and last.next is none, "the batches didn't end")
  long_summary = theirs.summary()
  ensure(ours.lacked_by(long_summary).is_empty(), "a version wasn't sent")

  // These take under a second. If a batch's time went by the store or the summary, they'd take
  // many minutes.
  for record in 0..record_count { ours.write(record, ours.get(record), -record) }
  deadline = Clock.monotonic() + 30s
  for record in 0..record_count {
    batch = ours.batch_lacked_by(long_summary, record, 1)
    ensure(batch.versions[0].value == -record and batch.next == record + 1, "an edit wasn't found")
    ensure(Clock.monotonic() < deadline, "small batches are too slow")
  }
}

fn main() {
  save_a_list_with_a_held_tick()
  save_awkward_lists()
  sync_stores(1)
  sync_stores(1_234_567)
  send_in_batches()
}
