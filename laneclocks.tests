import ./tests/plain

const most = u64.max_value()

fn clocks_of(copies: Size, all: [List<u64>]) -> Clocks {
  var clocks = Clocks.new(copies)
  for counters in all { _ = clocks.push(counters) }
  clocks
}

test "the four verdicts" {
  clocks = clocks_of(3, [[1, 0, 0], [1, 2, 0], [2, 0, 0], [1]])
  expect clocks.compare(0, 1) == :earlier and clocks.compare(1, 0) == :later
  expect clocks.compare(1, 2) == :conflicting and clocks.compare(0, 3) == :equal
  expect clocks.compare_to(1, [1, 2]) == :equal and clocks.compare_to(1, []) == :later
  expect clocks.compare_to(1, [1, 2, 0, 1]) == :earlier
}

test "new clocks have no edits, even if there are no copies" {
  copies = each(0, 1, 8, 33)
  clocks = Clocks.new(copies, 2)
  expect clocks.size == 2 and clocks.counters(1) == List.filled(copies, u64(0))
  expect clocks.compare(0, 1) == :equal
}

test "a difference in any one lane of any word decides the verdict" {
  copies = each(1, 2, 3, 5, 8, 9, 21, 32, 33, 70)
  var clocks = Clocks.new(copies, 1)
  for i in 0..copies {
    _ = clocks.push(List.filled_by(copies, j => u64(Int(i == j))))
  }

  for clock in 1..=copies {
    expect clocks.compare(0, clock) == :earlier and clocks.compare(clock, 0) == :later
    if clock > 1 { expect clocks.compare(1, clock) == :conflicting }
  }
}

test "any counters are read back, and compared, as they were given" (all: List<[u64; 3]>) {
  clocks = clocks_of(3, all.map(counters => copy counters[..]))
  for a, counters in all {
    expect clocks.counters(a) == counters and clocks.counter(a, 2) == counters[2]
    for b, others in all {
      expect clocks.compare(a, b) == plain.compare(counters, others)
      expect clocks.compare_to(a, others) == plain.compare(counters, others)
    }
  }
}

test "counters may be as far apart as a u64 allows" {
  clocks = clocks_of(2, [[0, most], [most, 0], [most, most], [0, 0]])
  expect clocks.counters(0) == [0, most] and clocks.counters(1) == [most, 0]
  expect clocks.compare(0, 1) == :conflicting and clocks.compare(2, 3) == :later
}

test "edits by a copy that hasn't been added are refused" {
  var clocks = Clocks.new(2)
  expect clocks.push([1, 2, 0, 4]) fails :unknown_copy(3)
  expect clocks.push([1, 2, 0, 4, 5, 0]) fails :unknown_copy(3)
  expect clocks.size == 0
  expect clocks.push([1, 2, 0, 0]) == 0 and clocks.counters(0) == [1, 2]
}

test "a merge takes the larger counter for each copy, and leaves the other clock alone" {
  var clocks = clocks_of(3, [[4, 0, 2], [1, 3, 2]])
  clocks.merge(0, 1)
  expect clocks.counters(0) == [4, 3, 2] and clocks.counters(1) == [1, 3, 2]
  clocks.merge_counters(1, [most])
  expect clocks.counters(1) == [most, 3, 2]
}

test "a tick past the top of a lane doesn't reach its neighbor" {
  var clocks = Clocks.new(8, 2)
  for _ in 0..300 { clocks.tick(0, 3) }
  expect clocks.counters(0) == [0, 0, 0, 300, 0, 0, 0, 0] and clocks.compare(0, 1) == :later
}

test "a change that's refused changes nothing" {
  var clocks = clocks_of(2, [[7, most - 1]])
  clocks.tick(0, 1)
  before = clocks
  expect clocks.tick(0, 1) fails :counter_full(1)
  expect clocks.set(0, [0, 0, 1]) fails :unknown_copy(2)
  expect clocks.merge_counters(0, [9, 0, 1]) fails :unknown_copy(2)
  expect clocks == before and clocks.counters(0) == [7, most]
}

test "the last clock takes the number of one that's removed" {
  var clocks = clocks_of(1, [[1], [2], [most]])
  clocks.swap_remove(0)
  clocks.swap_remove(1)
  expect clocks.size == 1 and clocks.counters(0) == [most]
}

test "two lists that both remove a clock still pair up the rest" {
  var ours = clocks_of(2, [[5, 5], [2, 0]]), theirs = clocks_of(2, [[5, 5], [1, 1]])
  ours.swap_remove(0)
  theirs.swap_remove(0)
  expect ours.compare_all(theirs) == [:conflicting]
  ours.merge_all(theirs)
  expect ours.size == 1 and ours.counters(0) == [2, 1]
}

test "clocks that are just past README's table take a third word" {
  all = List.filled_by(1000, n => List.filled_by(8, c => u64((n + c) % 2 * 32_768)))
  var clocks = clocks_of(8, all)
  clocks.repack()
  expect clocks.words_used() == 3000 and clocks.lane_bits() == 21
  expect clocks.compare(0, 1) == :conflicting and clocks.compare(0, 2) == :equal
}

test "the base follows clocks that move on together, and the lanes stay narrow" {
  var clocks = Clocks.new(8, 50)
  for round in 0..2400 {
    for clock in 0..50 { clocks.tick(clock, round % 8) }
    expect clocks.lane_bits() == 8 and clocks.words_used() < 100
  }

  expect clocks.base.all(low => low > 150) and clocks.counters(49) == [300; 8]
}

test "the lanes widen as clocks drift apart, and narrow once they have caught up" {
  var clocks = Clocks.new(8, 2)
  for _ in 0..127 { clocks.tick(0, 5) }
  expect clocks.lane_bits() == 8 and clocks.words_used() == 2
  clocks.tick(0, 5)
  expect clocks.lane_bits() == 16 and clocks.words_used() == 4

  clocks.merge(1, 0)
  clocks.repack()
  expect clocks.lane_bits() == 8 and clocks.base == [0, 0, 0, 0, 0, 128, 0, 0]
}

test "the base moves back for a clock that's older than it" {
  var clocks = clocks_of(8, [[1000, 1000]])
  _ = clocks.push([990, 1001])
  expect clocks.base[..2] == [990, 1000] and clocks.words_used() == 2
  expect clocks.compare(0, 1) == :conflicting
}

test "a busy clock and a forgotten one don't cost the others anything" {
  var clocks = clocks_of(8, List.filled_by(1000, i => List.filled(8, u64(70_000 + i % 100))))
  clocks.set(0, [])
  for _ in 0..1000 { clocks.tick(1, 2) }
  clocks.repack()
  expect clocks.words_used() == 1000 + 2 * 8
  expect clocks.compare(0, 2) == :earlier and clocks.compare(1, 2) == :conflicting

  clocks.merge(0, 2)
  clocks.swap_remove(1)
  clocks.repack()
  expect clocks.words_used() == 999
}

test "a clock that keeps leaving the lanes and coming back doesn't leak memory" {
  var clocks = Clocks.new(8, 200)
  for n in 0..1000 {
    clocks.set(7, [u64(n % 2 * 1_000_000)])
    expect clocks.words_used() <= 200 + 50 + 8
  }
}

test "repacking changes no verdict" (all: List<[u64; 3]>, shift: u8) {
  var clocks = Clocks.new(3, all.size)
  for clock, counters in all { clocks.place(clock, counters.map(n => n >> (shift % 64))) }
  before = clocks
  clocks.repack()
  for a in 0..all.size {
    expect clocks.counters(a) == before.counters(a)
    for b in 0..all.size { expect clocks.compare(a, b) == before.compare(a, b) }
  }
}

test "copies can be added one at a time, from none to more than a word holds" {
  var clocks = Clocks.new(0, 2)
  for number in 0..70 {
    expect clocks.add_copies(1) == number and clocks.counter(0, number) == 0
    clocks.tick(0, number)
    expect clocks.counters(0) == List.filled(number + 1, u64(1))
      and clocks.compare(1, 0) == :earlier
  }

  expect clocks.words_used() == 2 * 3
}

test "a new copy has no edits in a stray either, whether or not there's a spare lane" {
  copies = each(8, 11)
  var clocks = Clocks.new(copies, 200)
  clocks.set(0, [most])
  clocks.set(1, [most - 1])
  _ = clocks.add_copies(1)
  expect clocks.counters(0) == plain.padded([most], copies + 1) and clocks.compare(0, 1) == :later
}

test "a buffer with room for more copies gets zeros for them" {
  var buffer = [u64(9); 3]
  clocks_of(2, [[1, 2]]).read_counters(0, edit buffer)
  expect buffer == [1, 2, 0]
}

test "a base that suited the first clocks is corrected as the list grows" {
  clocks = clocks_of(8, List.filled_by(4000, i => [u64(if i % 50 == 49 { 999 } else { 1000 })]))
  expect clocks.base[0] == 999 and clocks.words_used() == 4000
}

test "lanes that were widened for one of the first clocks narrow again as the list grows" {
  clocks = clocks_of(8, List.filled_by(1000, i => [u64(if i == 1 { 0 } else { 1_000_000_000 })]))
  expect clocks.lane_bits() == 8 and clocks.words_used() == 1000 + 8
}

test "a list of counters may be shorter or longer than a long clock" {
  copies = each(9, 32, 33, 40)
  counters = List.filled_by(copies, i => u64(Int(i < copies - 1)))
  var clocks = clocks_of(copies, List.filled(20, counters))
  clocks.place(1, List.filled(copies, most))
  expect clocks.compare_to(0, counters[..copies - 1]) == :equal
  expect clocks.compare_to(0, counters + [0]) == :equal
  expect clocks.compare_to(0, counters[1..] + [0, 1]) == :conflicting
  expect clocks.compare_to(1, counters[1..]) == :later

  clocks.merge_counters(0, [0, 2])
  expect clocks.counters(0) == plain.merged(counters, [0, 2])
}

test "a long list refuses the tick after the last, however its counter got so high" {
  var clocks = Clocks.with_segments(2, 64, 3), peer = Clocks.with_segments(2, 64, 3)
  match each("ticks", "set", "merge", "peer", "peer's tick", "lanes") {
    "ticks" => {
      clocks.set(5, [most - 2])
      for _ in 0..2 { clocks.tick(5, 0) }
    }
    "set" => clocks.set(5, [most])
    "merge" => clocks.merge_counters(5, [most, 0])
    "peer" => peer.set(5, [most])
    "peer's tick" => {
      peer.set(5, [most - 1])
      peer.tick(5, 0)
    }
    else => {
      for clock in 0..64 { clocks.set(clock, [most - 1]) }
      clocks.repack()
      clocks.tick(5, 0)
    }
  }

  clocks.merge_all(peer)
  expect clocks.held is not none
  expect clocks.tick(5, 0) fails :counter_full(0)
  expect clocks.counters(5) == [most, 0]
}

test "a refused tick doesn't count another that's held" {
  var clocks = Clocks.with_segments(8, 512, 3)
  clocks.set(slot_count, [127])
  clocks.tick(slot_count, 0)
  clocks.set(0, [most])
  before = clocks
  expect clocks.tick(0, 0) fails :counter_full(0)
  expect clocks.words_used() == before.words_used() and clocks == before
}

test "a held tick follows its clock when that takes another number" {
  var clocks = Clocks.with_segments(2, 64, 3)
  clocks.tick(63, 1)
  clocks.tick(7, 0)
  expect clocks.held_clocks() == [7, 63]
  clocks.swap_remove(7)
  expect clocks.push([]) == 63
  expect clocks.counters(7) == [0, 1] and clocks.counters(63) == [0, 0]
}

test "held ticks are all counted once ticking has paused" {
  var clocks = Clocks.with_segments(2, 64, 3)
  for clock in 0..32 { clocks.tick(clock, clock % 2) }

  change = each("set", "merge", "merge_counters", "swap_remove")
  for _ in 0..slot_count {
    match change {
      "set" => clocks.set(40, [1])
      "merge" => clocks.merge(40, 41)
      "merge_counters" => clocks.merge_counters(40, [1])
      else => clocks.swap_remove(clocks.push([1]))
    }

    expect clocks.counters(0) == [1, 0] and clocks.counters(31) == [0, 1]
  }

  expect clocks.held_clocks().is_empty()
  for clock in 0..32 {
    clocks.tick(clock, clock % 2)
    expect clocks.counter(clock, clock % 2) == 2
  }
}

// A repack would tidy up afterward, but the list would have taken nine times its memory meanwhile.
test "a merge gives up its lanes before it has made strays of many clocks" {
  var clocks = Clocks.with_segments(8, 1024, 6), peer = Clocks.with_segments(8, 1024, 6)
  for clock in 0..1024 { peer.set(clock, [u64(100 + clock % 2 * 100)]) }
  peer.repack()
  expect clocks.pairing_with(peer) is not none
  expect not clocks.merge_in_place(peer) and clocks.words_used() < 2 * 1024
}
