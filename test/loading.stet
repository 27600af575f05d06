// Loads lists of millions of clocks that start out empty, and checks their size without a repack.

import laneclocks { Clocks }

data Failed { what: Text }

fn ensure(is_true: Bool, what: Str) {
  if not is_true { fail Failed { what } }
}

fn timestamps(clock: Size) -> [u64; 8] {
  var counters = [u64(1_700_000_000_000); 8]
  for i, edit counter in counters { counter += u64((7 * clock + 13 * i) % 100) }
  counters
}

fn ensure_timestamps(clocks: Clocks, how: Str) {
  Console.print("{clocks.size} clocks that were {how} take {clocks.words_used()} words")
  ensure(clocks.words_used() <= 10_000_000, "too many words")
  ensure(clocks.to_bytes().size <= 84_000_000, "too many bytes")
  for clock in 0..clocks.size {
    ensure(clocks.counters(clock) == timestamps(clock), "a counter is wrong")
  }
}

fn load_timestamps() {
  size = 5_000_000
  var clocks = Clocks.new(copies: 8, size)
  for clock in 0..size { clocks.set(clock, timestamps(clock)) }
  ensure_timestamps(clocks, "set in order")

  clocks = Clocks.new(copies: 8, size)
  for step in 0..size {
    clock = 777_767 * step % size
    clocks.merge_counters(clock, timestamps(clock))
  }

  ensure_timestamps(clocks, "merged in out of order")
}

fn main() { load_timestamps() }
