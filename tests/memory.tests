// Checks that clocks stay at a word or two each, however they got into the list. The segments are
// small, so that these lists are repacked from a sample, as lists of millions are.

import random
import ../laneclocks { Clocks }
import ../support/choices { TableCell, memory_table }

const size = 2048
const segment_bits = 6

// These clocks fit a word. There are just three, so that a small sample has them all.
fn usual(clock: Size, era: u64) -> List<u64> { List.filled(8, era + u64(clock % 3)) }

fn list_of(counters: fn(Size) -> List<u64>) -> Clocks {
  var clocks = Clocks.with_segments(8, 0, segment_bits)
  for clock in 0..size { _ = clocks.push(counters(clock)) }
  clocks.repack()
  clocks
}

// Two words for each clock, and a quarter more for the strays that set off the next repack.
const most_words = 2 * size + 2 * size / 4

test "a sample isn't misled by where the unusual clocks are" {
  (first, step) = each((0, 1), (size / 2, 1), (size - 64, 1), (0, 32), (31, 32))
  is_ahead = each(true, false)
  peer = list_of(clock => {
    is_unusual = first <= clock < first + 64 * step and (clock - first) % step == 0
    if is_unusual {
      usual(0, if is_ahead { 1 << 40 } else { 0 })
    } else {
      usual(clock, 1 << 20)
    }
  })

  var clocks = Clocks.with_segments(8, 0, segment_bits)
  clocks.merge_all(peer)
  expect clocks.lane_bits() == 8 and clocks.words_used() == size + 8 * 64
}

test "a list isn't fitted to its busy clocks when those are every twentieth" {
  (count, busy) = (19_740, each(0, 19))
  var clocks = Clocks.new(8)
  for clock in 0..count {
    _ = clocks.push(usual(clock, if clock % 20 == busy { 1 << 40 } else { 0 }))
  }

  clocks.repack()
  expect clocks.words_used() == count + 8 * count / 20
}

test "clocks that move on a few at a time are repacked along the way" {
  var clocks = list_of(clock => usual(clock, 0))
  change = each("set", "merge", "merge_counters")
  for turn in 0..32 {
    for clock in turn..size by 32 {
      counters = usual(clock, 1000)
      match change {
        "set" => clocks.set(clock, counters)
        "merge" => if clock == 0 { clocks.set(0, counters) } else { clocks.merge(clock, 0) }
        else => clocks.merge_counters(clock, counters)
      }
    }

    expect clocks.words_used() <= most_words
  }
}

test "a list shrinks as the last of its empty clocks are loaded from far ahead" {
  var clocks = Clocks.with_segments(8, size, segment_bits)
  (change, step) = (each("set", "merge", "merge_counters"), each(1, size - 1, 777))
  for turn in 0..size {
    clock = turn * step % size
    counters = usual(clock, 1 << 40)
    match change {
      "set" => clocks.set(clock, counters)
      "merge" => if clock == 0 { clocks.set(0, counters) } else { clocks.merge(clock, 0) }
      else => clocks.merge_counters(clock, counters)
    }
  }

  expect clocks.lane_bits() == 8 and clocks.words_used() <= size + size / 4
}

test "a list that can't shrink isn't repacked over and over" {
  var rng = random.new(1), clocks = Clocks.with_segments(16, 0, 8), repacks = 0

  // These only just need three words, so that they seldom seem too far apart for two.
  for _ in 0..4 * size {
    _ = clocks.push(List.filled_by(16, _ => u64([40; 4].sum(most => rng.below(most)))))
  }

  for clock in 0..clocks.size {
    before = clocks.base
    clocks.set(clock, List.filled_by(16, _ => u64([40; 4].sum(most => rng.below(most)))))
    repacks += Int(clocks.base != before)
  }

  expect clocks.lane_bits() > 8 and repacks <= 2
}

test "a crowd that keeps moving on isn't repacked at every step" {
  var rng = random.new(1), clocks = Clocks.with_segments(8, 4 * size, 11), repacks = 0
  for now in 1..=400 {
    before = clocks.base[0]
    for _ in 0..clocks.size / 20 { clocks.merge_counters(rng.below(clocks.size), [u64(now); 8]) }
    repacks += Int(clocks.base[0] != before)
  }

  expect 1 <= repacks <= 20
}

test "exchanges that each make a few strays don't pile them up" {
  var clocks = list_of(clock => usual(clock, 0))
  for turn in 0..32 {
    // One clock in each 32 has moved on, which is few enough for `merge_all` to keep its lanes.
    peer = list_of(clock => usual(clock, if clock % 32 == turn { 1000 } else { 0 }))
    clocks.merge_all(peer)
    expect clocks.words_used() <= most_words
  }
}

test "clocks that tick out of their lanes are repacked along the way" {
  var clocks = list_of(_ => List.filled(8, u64(0)))
  clocks.set(0, [127])
  for clock in 1..size {
    clocks.merge(clock, 0)
    clocks.tick(clock, 0)
    expect clocks.words_used() <= most_words
  }
}

test "adding a copy doesn't put off the next repack" {
  var clocks = Clocks.with_segments(11, size, segment_bits)
  for clock in 0..8 { clocks.set(clock, [1_000_000]) }
  _ = clocks.add_copies(1)
  for n in 0..500 {
    clocks.set(100, [u64(n % 2 * 1_000_000)])
    expect clocks.words_used() <= size + size / 4 + 9 * 12
  }
}

test "`repack` finds a base that suits every clock, even those that a sample would miss" {
  oldest = each(1, size / 2 + 1, size - 1)
  clocks = list_of(clock => usual(clock, if clock == oldest { 990 } else { 1000 }))
  expect clocks.words_used() == size
}

test "one clock that's just past the lanes doesn't widen them for the rest" {
  copies = each(8, 16)
  var clocks = Clocks.with_segments(copies, size, segment_bits)
  for clock in 0..size {
    clocks.set(clock, List.filled_by(copies, i => u64((clock * 7 + i * 13) % 128)))
  }

  while clocks.counter(5, 0) < 128 { clocks.tick(5, 0) }
  clocks.repack()
  expect clocks.words_used() == size * copies / 8 + copies
}

test "nor do a few of them, in a long list that's pushed or that catches up" {
  var peer = Clocks.with_segments(16, 0, 9), clocks = Clocks.with_segments(16, 0, 9)
  for clock in 0..2 * size {
    // With so few different counters, a small sample has them all.
    var counters = List.filled_by(16, i => u64([0, 30, 60, 90, 127][(clock + i) % 5]))
    if clock % 256 == 5 { counters[0] = 140 }
    _ = peer.push(counters)
  }

  clocks.merge_all(peer)
  expect peer.lane_bits() == 8 and clocks.words_used() == 2 * peer.size + 16 * peer.size / 256
}

// The crowd fits a word or two, as README's table says, and may fill its lanes or lean to one end.
// The choice needn't be the very best, so it may waste a 32nd of a word for each clock.
test "a few unusual clocks cost only their own words, however near or far they are" (seed: u32) {
  var rng = random.new(seed)
  TableCell { copies, words, reach } = each(memory_table)
  (lowest, spread, lean) = (1 << 42, reach - rng.below(reach / 2 + 1), rng.below(3))
  var clocks = Clocks.with_segments(copies, 0, segment_bits)
  for _ in 0..size / 4 {
    _ = clocks.push(List.filled_by(copies, _ => {
      (a, b) = (rng.below(spread + 1), rng.below(spread + 1))
      u64(lowest + [a, min(a, b), max(a, b)][lean])
    }))
  }

  unusual = rng.below(4)
  for _ in 0..unusual {
    clock = rng.below(clocks.size)
    var counters = clocks.counters(clock)
    gap = 1 + rng.below(reach << try rng.choice([0, 0, 1, 10]))
    counters[rng.below(copies)] =
      u64(if rng.below(2) == 0 { lowest - gap } else { lowest + spread + gap })
    clocks.set(clock, counters)
  }

  clocks.repack()
  expect clocks.words_used() <= clocks.size * words + unusual * copies + clocks.size / 32
}

test "the base still advances in a list that was once much longer" {
  var clocks = Clocks.with_segments(8, 40 * size, segment_bits)
  while clocks.size > size { clocks.swap_remove(clocks.size - 1) }
  for clock in 0..size { clocks.merge_counters(clock, usual(clock, 1000)) }
  expect clocks.words_used() <= most_words
}

type Phase = grow | lose_first | lose_last | lose_scattered | move_on

// One clock in 64 is busy, and the rest fit two words. A list may lose half its clocks before it's
// repacked, so it may have twice the strays that a growing one would.
test "clocks stay small as a list grows, shrinks and moves on" (seed: u32, phases: [Phase; 5]) {
  var rng = random.new(seed), clocks = Clocks.with_segments(8, 2 * size, 8), era = u64(0)
  for phase in phases {
    if phase == :move_on {
      era += 1000
      for clock in 0..clocks.size { clocks.merge_counters(clock, [era; 8]) }
    } else if phase == :grow {
      while clocks.size < 2 * size {
        _ = clocks.push([if clocks.size % 64 == 0 { 1 << 40 } else { era }; 8])
      }
    } else {
      left = 100 + rng.below(200)
      while clocks.size > left {
        clocks.swap_remove(match phase {
          :lose_first => 0
          :lose_last => clocks.size - 1
          else => rng.below(clocks.size)
        })
      }
    }

    expect clocks.words_used() <= 3 * clocks.size + clocks.size / 2
  }
}
