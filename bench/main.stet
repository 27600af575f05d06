// Times packed clocks beside a flat list of 64-bit counters, for 5 million records.

import laneclocks { Clocks, Verdict }
import random { Rng }
import ../support/timer { Timed, timed }

const records = 5_000_000

// The counters of all the clocks, one after another.
type Unpacked { copies: Size, counters: List<u64> }

// Most records are the same in both replicas, and the rest have an edit in one or both.
fn Unpacked.new(copies: Size, edit edits: Rng) -> Unpacked {
  var history = random.new(1), counters = List.filled(records * copies, u64(0))
  for edit counter in counters { counter = u64(1_000_000 + history.below(100)) }
  for _ in 0..records / 4 { counters[edits.below(counters.size)] += 1 }
  Unpacked { copies, counters }
}

fn Unpacked.clock(self, number: Size) -> [u64] {
  @counters[number * @copies..(number + 1) * @copies]
}

fn Unpacked.packed(self) -> Clocks {
  var clocks = Clocks.new(@copies)
  for number in 0..records { _ = clocks.push(@clock(number)) }
  clocks
}

fn compare(a: [u64], b: [u64]) -> Verdict {
  var is_a_behind = false, is_b_behind = false
  for i, counter in a {
    is_a_behind |= counter < b[i]
    is_b_behind |= b[i] < counter
  }

  [Verdict.equal, :earlier, :later, :conflicting][Int(is_a_behind) + 2 * Int(is_b_behind)]
}

// Prints the time for each record. The answer is printed too, so that the work can't be skipped.
fn report_each<E>(name: Str, work: fn() -> Int fails E) fails E {
  Timed { answer, time } = timed(work)
  nanoseconds = time.float_seconds() * 1e9 / F64(records)
  Console.print("  {name.pad_end(28)}{nanoseconds.to_fixed(1).pad_start(7)} ns   ({answer})")
}

fn count_conflicts(verdict_at: fn(Size) -> Verdict) -> Int {
  var conflicts = 0
  for number in 0..records { conflicts += Int(verdict_at(number) == :conflicting) }
  conflicts
}

fn run(copies: Size) {
  var rng = random.new(2)
  var flat = Unpacked.new(copies, edit rng)
  other_flat = Unpacked.new(copies, edit rng)

  Console.print("{copies} copies")
  var clocks = Clocks.new(copies), other = other_flat.packed()
  report_each("push", () => {
    clocks = flat.packed()
    clocks.words_used()
  })

  report_each("repack", () => {
    clocks.repack()
    clocks.words_used()
  })

  other.repack()

  // The pairs are scattered, so that most of the time goes to fetching them from memory.
  partners = List.filled_by(records, _ => rng.below(records))
  report_each("compare", () => count_conflicts(n => clocks.compare(n, partners[n])))
  report_each(
    "compare, unpacked",
    () => count_conflicts(n => compare(flat.clock(n), flat.clock(partners[n]))),
  )
  report_each("compare_to", () => count_conflicts(n => clocks.compare_to(n, other_flat.clock(n))))
  report_each(
    "compare_all",
    () => clocks.compare_all(other).count(verdict => verdict == :conflicting),
  )
  report_each(
    "compare_all, unpacked",
    () => count_conflicts(n => compare(flat.clock(n), other_flat.clock(n))),
  )
  report_each("merge_counters", () => {
    for n in 0..records { clocks.merge_counters(n, other_flat.clock(n)) }
    Int(clocks.counter(9, 0))
  })

  report_each("merge_all", () => {
    clocks.merge_all(other)
    Int(clocks.counter(9, 0))
  })

  report_each("merge_all, unpacked", () => {
    for i, edit counter in flat.counters { counter = max(counter, other_flat.counters[i]) }
    Int(flat.clock(9)[0])
  })

  report_each("tick", () => {
    for n in 0..records { clocks.tick(n, n % 8) }
    Int(clocks.counter(8, 0))
  })
}

fn main() {
  run(8)
  run(16)
}
