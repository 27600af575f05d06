// Takes 3 million clocks through a long life, and checks their counters, verdicts and size.

import laneclocks { Clocks }
import ../support/checks { ensure }

const records = 3_000_000

// One record in 1,000 is far ahead, and one was forgotten before it had any edits.
fn counter(record: Size, copy_number: Size, era: Int) -> u64 {
  if record % 1000 == 1 { return 0 }
  lead = if record % 1000 == 0 { record * 50 } else { (record * 7 + copy_number * 13) % 100 }
  u64(era * 1_000_000_000 + lead)
}

fn replica(era: Int) -> Clocks {
  var clocks = Clocks.new(copies: 8), counters = [u64(0); 8]
  for record in 0..records {
    for i in 0..8 { counters[i] = counter(record, i, era) }
    _ = clocks.push(counters)
  }

  clocks
}

fn ensure_words(clocks: Clocks, most_each: F64, when: Str) {
  words_each = F64(clocks.words_used()) / F64(clocks.size)
  Console.print("{when}: {words_each.to_fixed(3)} words for each clock")
  ensure(words_each <= most_each, "too many words {when}")
}

fn main() {
  var ours = replica(1)
  ensure_words(ours, 1.02, "at first")

  theirs = replica(2)
  ours.merge_all(theirs)
  ensure_words(ours, 1.02, "after catching up on a billion edits by each copy")

  ensure(ours.add_copies(1) == 8, "the new copy's number is wrong")
  for record in 0..records by 2 { ours.tick(record, 8) }
  ensure_words(ours, 2.02, "with a ninth copy")

  for record, verdict in ours.compare_all(theirs) {
    ensure(verdict == if record % 2 == 0 { :later } else { :equal }, "a verdict is wrong")
    for i in 0..8 {
      ensure(ours.counter(record, i) == counter(record, i, 2), "a counter is wrong")
    }
  }
}
