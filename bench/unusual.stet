// Times tiny lists, and lists that the fast paths don't suit.

import laneclocks { Clocks }
import random { Rng }
import ../support/timer { report }

// The answer is printed too, so that the work can't be skipped.
fn show<E>(name: Str, work: fn() -> Int fails E) fails E {
  Console.print("    gives {report(name, work)}")
}

fn list_of(size: Size, copies: Size, counter: fn(Size) -> u64) -> Clocks {
  var clocks = Clocks.new(copies), counters = List.filled(copies, u64(0))
  for clock in 0..size {
    for edit each_one in counters { each_one = counter(clock) }
    _ = clocks.push(counters)
  }

  clocks
}

// Makes one of each single call for each clock, and then compares and merges the whole lists.
fn exercise(edit ours: Clocks, peer: Clocks, edit rng: Rng) -> Int {
  var total = 0, counters = List.filled(peer.copies(), u64(0))
  for _ in 0..ours.size {
    (a, b) = (rng.below(ours.size), rng.below(ours.size))
    ours.tick(a, rng.below(ours.copies()))
    total += Int(ours.compare(a, b))
    ours.merge(a, b)
    peer.read_counters(b, edit counters)
    total += Int(ours.compare_to(b, counters))
    ours.merge_counters(b, counters)
  }

  total + exchange(edit ours, peer)
}

fn exchange(edit ours: Clocks, peer: Clocks) -> Int {
  total = ours.compare_all(peer).sum(verdict => Int(verdict))
  ours.merge_all(peer)
  total
}

// Loads and exercises pairs of lists, whose counters are below `limit`.
fn time_pairs(pairs: Int, size: Size, copies: Size, limit: Int) {
  show("{pairs} x {size} clocks of {copies} below {limit}", () => {
    var rng = random.new(1), total = 0
    for _ in 0..pairs {
      var ours = list_of(size, copies, _ => u64(rng.below(limit)))
      total += exercise(edit ours, list_of(size, copies, _ => u64(rng.below(limit))), edit rng)
    }

    total
  })
}

fn main() {
  time_pairs(50_000, 2, 3, 5)
  time_pairs(50_000, 2, 8, 5)
  time_pairs(2000, 100, 8, 5)
  time_pairs(100, 5000, 16, 100)
  time_pairs(1, 1_000_000, 3, 100)
  time_pairs(1, 1_000_000, 6, 1000)
  time_pairs(1, 300_000, 40, 100)
  time_pairs(1, 50_000, 300, 100)
  time_pairs(1, 300_000, 8, Int.max_value())

  show("ever older clocks", () => list_of(1_000_000, 8, n => u64(1_000_000 - n)).size)
  var behind = list_of(2_000_000, 8, n => u64(n % 100))
  ahead = list_of(2_000_000, 8, n => u64(1_000_000 + n % 100))
  show("bases far apart", () => exchange(edit behind, ahead))
  show("an empty list catches up", () => {
    var empty = Clocks.new(8)
    exchange(edit empty, ahead)
  })

  short = list_of(1000, 8, n => u64(n))
  show("a short list into a long one", () => {
    for _ in 0..1000 { behind.merge_all(short) }
    0
  })

  show("repack", () => {
    behind.repack()
    behind.size
  })

  show("ticks and compares of one clock", () => {
    var total = 0
    for _ in 0..5_000_000 {
      behind.tick(7, 0)
      total += Int(behind.compare(7, 8))
    }

    total
  })
}
