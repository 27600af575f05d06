// Checks that a call's memory and time go by what it's given, even when one of its numbers is huge.

import laneclocks { Clocks, Verdict }
import random { Rng }
import tasks
import laneclocks/versions { Summary, Versions }
import ../support/checks { Failed, ensure, ensure_within }
import ../support/timer { timed }

fn summarize_a_sparse_store() {
  var store = Versions<Int>.new(own_copy: 0, copies: 3000, records: 50_000_000)
  store.write(7, [], 1)
  bytes = store.summary_of(1, Size.largest()).to_bytes()
  ensure(bytes.size == 24_829, "the summary has the wrong size")

  summary = Summary.from_bytes(bytes)
  ensure(store.lacked_by(summary).is_empty(), "the summary lacks its version")
  store.write(7, store.get(7), 2)
  ensure(store.lacked_by(summary) == store.get(7), "the new version wasn't found")
}

// A store's versions are crowded into its first records, with a few scattered after them. So
// neither a range's length nor the store's number of versions says how many a summary has.
fn summarize_within_limits(seed: Int) {
  var rng = random.new(seed)
  (copies, records) = (8 << rng.below(8), 100_000 << rng.below(6))
  var store = Versions<Int>.new(own_copy: 0, copies, records)
  written = List.filled_by(50_100, n => if n < 50_000 { n } else { rng.below(records) })
  for record in written { store.write(record, store.get(record), 0) }

  for start in [0, rng.below(50_000), 49_990, 50_000 + rng.below(records)] {
    for end in [start + 1000, rng.below(records), Size.largest()] {
      // Each version has a row and a record, and a few are unpacked. There are tables for the
      // copies.
      held = written.count(record => start <= record < end)
      memory = 2 * 8 * held * (copies / 32 + 2) + 1000 * copies + 100_000
      _ = tasks.isolated(
        limits: tasks.Limits { memory },
        () => store.summary_of(start, end).records,
      ) catch tasks.StopReport(_) {
        fail Failed { what: "a summary of {held} versions took over {memory} bytes" }
      }
    }
  }
}

fn compare_in_time(limit: Duration, what: Str, ours: Clocks, theirs: Clocks) -> List<Verdict> {
  compared = timed(() => ours.compare_all(theirs))
  ensure_within(limit, what, compared.time)
  compared.answer
}

fn compare_with_many_copies() {
  var ours = Clocks.new(copies: 8), theirs = Clocks.new(copies: 200_000)
  for n in 0..1_000_000 { _ = ours.push([u64(n % 100), 1, 2, 3, 4, 5, 6, u64(n % 7)]) }
  verdicts = compare_in_time(1s, "comparing with an empty list", ours, theirs)
  ensure(verdicts == List.filled(1_000_000, Verdict.later), "a clock isn't later")

  theirs.tick(theirs.push([]), 199_999)
  forward = compare_in_time(1s, "comparing with one clock", ours, theirs)
  ensure(forward == [Verdict.conflicting] + verdicts[1..], "a verdict is wrong")
  back = compare_in_time(1s, "comparing the other way round", theirs, ours)
  ensure(
    back == [Verdict.conflicting] + List.filled(999_999, Verdict.earlier),
    "a verdict is wrong",
  )
}

// It has about `words` words, and some unpacked clocks and held ticks if it has any clocks.
fn any_list(copies: Size, words: Size, edit rng: Rng) -> Clocks {
  var clocks = Clocks.new(copies, words / (copies / 32 + 1))
  if clocks.size == 0 { return clocks }
  clocks.set(rng.below(clocks.size), [1 << 40])
  for _ in 0..300 { clocks.tick(rng.below(clocks.size), rng.below(copies)) }
  clocks
}

// A list's size is its words, each of which may hold 32 counters, and a base for each copy.
fn compare_within_limits(seed: Int) {
  var rng = random.new(seed)
  long = any_list(1 + rng.below(40), 8_000_000, edit rng)
  copies = [1000, 100_000, 2_000_000][seed % 3]
  wide = any_list(copies, [0, 1, 40][seed / 3 % 3] * (copies / 32 + 1), edit rng)
  size = long.words_used() + long.copies() + wide.words_used() + wide.copies()
  what = "comparing {long.size} clocks of {long.copies()} with {wide.size} of {copies}"
  _ = compare_in_time(size * 1us / 2, what, long, wide)
  _ = compare_in_time(size * 1us / 2, "the other way round", wide, long)
}

fn main() {
  for seed in 0..9 { compare_within_limits(seed) }
  compare_with_many_copies()
  for seed in 0..10 { summarize_within_limits(seed) }
  summarize_a_sparse_store()
}
