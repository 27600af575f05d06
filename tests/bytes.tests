// Takes lists of clocks to bytes and back, and tries to read bytes that are damaged or forged.

import random
import ../laneclocks { Clocks }
import ./forging
import ./plain

const most = u64.max_value()
const mark: u64 = 1 << 63

fn ticked_list() -> Clocks {
  var clocks = Clocks.new(3)
  for counters in [[4, 1, 0], [4, 1, 0], [most, 0, 7]] { _ = clocks.push(counters) }
  clocks.tick(0, 0)
  clocks.tick(1, 2)
  clocks
}

fn all_counters(clocks: Clocks) -> List<List<u64>> {
  List.filled_by(clocks.size, clock => clocks.counters(clock))
}

fn forged(words: [u64]) -> Clocks {
  Clocks.from_bytes(forging.framed(forging.bytes_of(words), 1))
}

test "a list comes back with its counters, and a full one is still full" {
  var clocks = Clocks.from_bytes(ticked_list().to_bytes())
  expect all_counters(clocks) == [[5, 1, 0], [4, 1, 1], [most, 0, 7]]
  expect clocks.compare(0, 1) == :conflicting
  expect clocks.tick(2, 0) fails :counter_full(0)
}

test "a list comes back with no clocks, or with no copies" {
  (copies, size) = each((5, 0), (0, 3), (0, 0))
  clocks = Clocks.from_bytes(Clocks.new(copies, size).to_bytes())
  expect clocks.copies() == copies and all_counters(clocks) == List.filled(size, [])
}

test "ticks that are held come back, even those that leave their lanes" {
  var clocks = Clocks.with_segments(32, 64, 3)
  for clock in 0..64 { clocks.tick(clock, 31) }
  for clock in 0..64 by 16 { clocks.tick(clock, 31) }
  back = Clocks.from_bytes(clocks.to_bytes())
  for clock in 0..64 {
    expect back.counter(clock, 31) == if clock % 16 == 0 { 2 } else { 1 }
  }

  expect back.words_used() == 64 + 4 * 32
}

test "a packed counter that's full is still full" {
  var clocks = forged([32, 2, 1, most - ((1 << 31) - 1), 0, (1 << 31) - 1])
  expect clocks.tick(0, 0) fails :counter_full(0)
}

test "unpacked clocks that were replaced aren't written" {
  var clocks = Clocks.new(8, 1000)
  for clock in 0..10 { clocks.set(clock, [most]) }
  for clock in 1..10 { clocks.set(clock, []) }
  expect clocks.words_used() == 1080
  expect Clocks.from_bytes(clocks.to_bytes()).words_used() == 1008
}

test "a list that's read back after every few changes is still repacked as it moves on" {
  var clocks = Clocks.new(8, 1024)
  for turn in 0..64 {
    for clock in turn..1024 by 64 { clocks.set(clock, [1000; 8]) }
    clocks = Clocks.from_bytes(clocks.to_bytes())
    expect clocks.words_used() <= 2 * 1024 + 2 * 1024 / 4
  }
}

test "a list that's read back as it grows still outgrows lanes that suited its first clocks" {
  var clocks = Clocks.new(8)
  for counters in [[1 << 40; 8], [u64(0); 8]] { _ = clocks.push(counters) }
  clocks.repack()
  expect clocks.lane_bits() == 64
  for _ in 0..100 {
    _ = clocks.push([1])
    clocks = Clocks.from_bytes(clocks.to_bytes())
  }

  expect clocks.words_used() == 102 + 8
}

// These were worked out from FORMAT.md. Every later release has to read them.
test "format 1 is as it's documented" {
  bytes = forging.from_hex([
    "4c414e45010001009400000000000000150000000000000003000000000000000400000000000000",
    "6400000000000000c8000000000000002c0100000000000005002000000000000000000000000080",
    "00000000000800000100000000000080ffffffffffffffff00000000000000000700000000000000",
    "0100000000000000020000000000000003000000000000002c5bb737",
  ])
  clocks = Clocks.from_bytes(bytes)
  expect all_counters(clocks) == [[105, 201, 300], [most, 0, 7], [100, 200, 302], [1, 2, 3]]
  expect clocks.to_bytes() == bytes
}

test "a list's bytes are refused if they're cut, added to or changed anywhere" {
  for bad in forging.every_damage(ticked_list().to_bytes()) {
    expect Clocks.from_bytes(bad) fails _
  }
}

test "forged bytes are refused if they break any one rule" {
  expect all_counters(forged([16, 3, 3, 0, 0, 0, 1 << 32, mark, mark + 1, 1, 2, 3, 4, 5, 6]))
    == [[0, 0, 1], [1, 2, 3], [4, 5, 6]]

  words: List<u64> = each(
    [16, 3],                                   // The heading isn't all there.
    [11, 3, 0, 0, 0, 0],                       // There's no such width.
    [16, 3, 0, 0, 0],                          // The base isn't all there.
    [16, most, 0],                             // Nor is this one.
    [16, 3, 2, 0, 0, 0, 0],                    // A row is missing.
    [16, 0, 1 << 40],                          // Many are.
    [64, 2, mark, 0, 0],                       // Their size would wrap to 0.
    [16, 3, 0, 0, most - 32_766, 0],           // A full lane would wrap.
    [16, 3, 1, 0, 0, 0, 1 << 15],              // A guard is set.
    [16, 3, 1, 0, 0, 0, 1 << 48],              // A spare lane has an offset.
    [12, 6, 1, 0, 0, 0, 0, 0, 0, 1 << 60, 0],  // A bit that's in no lane is set.
    [64, 2, 1, 0, 0, 0, mark, 1, 2],           // A row only ends with a mark.
    [64, 2, 1, 0, 0, mark, 0, 1, 2],           // A row only starts with one.
    [16, 3, 1, 0, 0, 0, mark + 1, 1, 2, 3],    // A stray is missing.
    [16, 3, 1, 0, 0, 0, mark, 1, 2, 3, 4],     // A stray isn't all there.
    [16, 3, 2, 0, 0, 0, mark, mark, 1, 2, 3],  // Two rows share a stray.
    [16, 0, 1, mark],                          // A stray has no copies.
    [16, 0, 1, 0, 0],                          // There's a word too many.
  )

  expect forged(words) fails :malformed
}

test "forged bytes that are accepted give a small list that works" (seed: u32) {
  var rng = random.new(seed)
  for _ in 0..30 {
    bytes = forging.forge(ticked_list().to_bytes(), edit rng)
    var clocks = Clocks.from_bytes(bytes) catch _ { continue }
    expect clocks.words_used() + clocks.copies() <= bytes.size / 8

    before = all_counters(clocks)
    for a, ours in before {
      for b, theirs in before { expect clocks.compare(a, b) == plain.compare(ours, theirs) }
    }

    _ = clocks.add_copies(1)
    clocks.repack()
    expect all_counters(clocks) == before.map(counters => counters + [0])
  }
}
