// Times lists going to bytes and back, and a sync by summary beside sending every version.

import laneclocks { Clocks }
import random
import laneclocks/versions { Summary, Versions }
import ../support/timer { report }

const clock_count = 5_000_000
const record_count = 2_000_000

// The counters are up to `spread` apart.
fn save_list(copies: Size, spread: u64) {
  Console.print("{clock_count.with_commas()} clocks of {copies} copies, within {spread} edits")
  var rng = random.new(1)
  counters = List.filled_by(clock_count * copies, _ => rng.next() % spread)
  clocks = report("push each", () => {
    var pushed = Clocks.new(copies)
    for clock in 0..clock_count { _ = pushed.push(counters.chunk(clock, copies)) }
    pushed
  })

  bytes = report("to_bytes", () => clocks.to_bytes())
  back = report("from_bytes", () => Clocks.from_bytes(bytes))
  Console.print("  {bytes.size.with_commas()} bytes, for {back.words_used().with_commas()} words")
}

fn send_everything(ours: Versions<Int>, edit theirs: Versions<Int>) {
  for record in 0..record_count {
    for version in take ours.get(record) { _ = theirs.receive(version) }
  }
}

fn send_lacking(ours: Versions<Int>, edit theirs: Versions<Int>) {
  summary = report("  summary", () => theirs.summary())
  bytes = report("  to_bytes", () => summary.to_bytes())
  arrived = report("  from_bytes", () => Summary.from_bytes(bytes))
  lacking = report("  lacked_by", () => ours.lacked_by(arrived))
  Console.print("    {bytes.size.with_commas()} bytes find {lacking.size.with_commas()} versions")
  for version in take lacking { _ = theirs.receive(version) }
}

fn count_in_batches(ours: Versions<Int>, summary: Summary, cap: Size) -> Size {
  var count = 0, next: Size? = 0
  while next is some(start) {
    batch = ours.batch_lacked_by(summary, start, cap)
    count += batch.versions.size
    next = batch.next
  }

  count
}

// The peer's summary has a clock for each record, or none.
fn find_in_batches() {
  var ours = Versions<Int>.new(0, 8, record_count)
  for record in 0..record_count { ours.write(record, [], record) }
  summaries = [Versions<Int>.new(1, 8, 0).summary(), ours.summary()]
  for record in 0..record_count { ours.write(record, ours.get(record), 0) }

  for summary in summaries {
    Console.print("Every version, for a summary of {summary.records.with_commas()} records")
    _ = report("at once", () => ours.lacked_by(summary).size)
    for cap in [10_000, 100, 1] {
      _ = report("in batches of {cap.with_commas()}", () => count_in_batches(ours, summary, cap))
    }
  }
}

type Order = ascending | shuffled

fn Order.records(self, seed: Int) -> List<Size> {
  var records: List<Size> = List.filled_by(record_count, record => record), rng = random.new(seed)
  if self == :shuffled { rng.shuffle(edit records) }
  records
}

// Each store's records get their first versions in its own order.
fn sync_stores(our_order: Order, their_order: Order) {
  Console.print("{record_count.with_commas()} records, sent from {our_order} to {their_order}")
  var ours = Versions<Int>.new(0, 8, record_count), theirs = Versions<Int>.new(1, 8, record_count)
  for record in our_order.records(1) { ours.write(record, [], record) }
  for record in their_order.records(2) {
    for version in take ours.get(record) { _ = theirs.receive(version) }
  }

  for record in 0..record_count by 2000 { ours.write(record, ours.get(record), 0) }
  var spare = copy theirs
  report("send everything", () => send_everything(ours, edit spare))
  report("send what's lacking", () => send_lacking(ours, edit theirs))
  _ = report("a piece of 10,000 records", () => {
    ours.lacked_by(Summary.from_bytes(theirs.summary_of(10_000, 20_000).to_bytes()))
  })
}

fn main() {
  for copies in [1, 2, 8, 16] { save_list(copies, 100) }
  for copies in [1, 8] { save_list(copies, u64.max_value()) }
  for our_order in Order.all {
    for their_order in Order.all { sync_stores(our_order, their_order) }
  }

  find_in_batches()
}
