import random { Rng }
import ../laneclocks { Clocks }
import ./modeled { Modeled }
import ./plain
import ./samples { Crowd }

// The second replica's crowd is often a little ahead, so that the two share a layout but not a
// base.
fn any_replicas(seed: u32) -> (Modeled, Modeled) {
  var rng = random.new(seed)
  copies = samples.any_copies(edit rng)
  crowd = samples.any_crowd(edit rng)
  lead = min(
    [0, 1, crowd.reach / 2, crowd.reach][rng.below(4)],
    u64.max_value() - crowd.reach - crowd.lowest,
  )
  ahead = if rng.below(5) == 0 {
    samples.any_crowd(edit rng)
  } else {
    Crowd { ..crowd, lowest: crowd.lowest + lead }
  }

  size = rng.below(300)
  more_copies = copies + Int(rng.below(4) == 0)
  other_size = if rng.below(4) == 0 { rng.below(300) } else { size + rng.below(3) }
  first = List.filled_by(size, _ => crowd.any_clock(edit rng, copies))
  second = List.filled_by(other_size, _ => ahead.any_clock(edit rng, more_copies))
  segment_bits = samples.any_segment_bits(edit rng)
  (Modeled.of(copies, first, segment_bits), Modeled.of(more_copies, second, segment_bits))
}

test "replicas are compared by their counters, and not by their offsets" {
  a = Modeled.of(8, [[10, 5], [12, 5], [11, 9], [137, 5]])
  b = Modeled.of(8, [[11, 5], [12, 5], [12, 5], [138, 5], [11, 6]])
  expect a.clocks.base != b.clocks.base and a.clocks.lane_bits() == b.clocks.lane_bits()
  expect a.clocks.compare_all(b.clocks) == [:earlier, :equal, :conflicting, :earlier, :earlier]
  expect b.clocks.compare_all(a.clocks) == [:later, :equal, :conflicting, :later, :later]
}

test "comparing two replicas gives the plain verdicts" (seed: u32) {
  (a, b) = any_replicas(seed)
  a.expect_plain_verdicts(b)
  b.expect_plain_verdicts(a)
}

fn expect_plain_merge(a: Modeled, b: Modeled) {
  var merged = a
  merged.merge_all(b)
  merged.expect_plain_counters()
  for source in [a, b] {
    expect merged.clocks.compare_all(source.clocks).all(verdict => verdict is :equal | :later)
  }
}

test "merging two replicas gives the plain counters" (seed: u32) {
  (a, b) = any_replicas(seed)
  expect_plain_merge(a, b)
  expect_plain_merge(b, a)
}

test "a few clocks that outgrow the lanes, and a few new ones, are merged with the rest" {
  a = Modeled.of(16, List.filled_by(200, n => plain.padded([u64(n % 100), 127 * u64(n % 2)], 16)))
  var ahead = a.model
  for edit clock in ahead { clock[15] += 100 }
  for n in [3, 70, 199] { ahead[n][15] += 100 }
  ahead[8][0] = 1_000_000
  b = Modeled.of(16, ahead + [ahead[0], ahead[3]])
  expect a.clocks.lane_bits() == 8 and b.clocks.lane_bits() == 8
  expect_plain_merge(a, b)
  expect_plain_merge(b, a)
}

test "a replica that catches up from far behind keeps its narrow lanes" {
  var behind = Clocks.new(8, 500)
  behind.merge_all(
    Modeled.of(8, List.filled_by(500, n => List.filled(8, u64(90_000 + n % 9)))).clocks
  )
  expect behind.words_used() == 500 and behind.base == [90_000; 8]
}

test "long lists, with strays at the edges of blocks and segments" {
  copies = each(8, 16, 24)
  var rng = random.new(copies)
  var first =
    List.filled_by(1100, _ => Crowd { lowest: 500, reach: 100 }.any_clock(edit rng, copies))
  var second = first.map(clock => clock.map(counter => counter.saturating_add(u64(rng.below(2)))))
  for n in [0, 171, 255, 512, 1099] { first[n][copies - 1] = 0 }
  for n in [170, 256, 511, 512, 1024] { second[n][0] = 1 << 40 }
  for n in 0..1100 by 7 { first[n][1] += 2 }

  (a, b) = (Modeled.of(copies, first), Modeled.of(copies, second))
  expect a.clocks.lane_bits() == 8 and b.clocks.lane_bits() == 8
  a.expect_plain_verdicts(b)
  expect_plain_merge(a, b)
}

// Each record's clocks differ a little, so that a slip in any one lane changes a verdict.
test "replicas with different lanes, bases and copies" (seed: u32) {
  var rng = random.new(seed)
  copies = samples.any_copies(edit rng)
  crowd = samples.any_crowd(edit rng)
  first = List.filled_by(150, _ => crowd.any_clock(edit rng, copies))
  more_copies = copies + rng.below(3)
  stretch = u64(1) << rng.below(20)
  var second = first.map(clock => plain.padded(clock, more_copies))
  for edit clock in second {
    for _ in 0..rng.below(3) {
      edit counter = clock[rng.below(more_copies)]
      counter = if rng.below(2) == 0 {
        counter.saturating_sub(1)
      } else {
        counter.saturating_add(stretch)
      }
    }
  }

  (a, b) = (Modeled.of(copies, first, 6), Modeled.of(more_copies, second, 6))
  a.expect_plain_verdicts(b)
  b.expect_plain_verdicts(a)
  expect_plain_merge(a, b)
  expect_plain_merge(b, a)
}
