// Chooses the base and the layout for a list of clocks.
//
// Taking each copy's lowest counter as its base would let one forgotten clock hold the base back,
// and one busy clock widen every lane. So clocks are sorted into bands by their distance from a
// typical clock, and the outer bands are left out when it's cheaper to keep them unpacked.
//
// An unusual clock that's only just too far out can share a band with much of the crowd. So where
// that may have cost something, a snug fit draws the bands again, so that one ends where a lane
// does.
//
// The choice only affects memory and speed, since a clock that doesn't fit it is kept whole.

import parallel
import random
import ./lanes { Width }
import ./layout { Layout }

const median_sample_size = 63

// The ends of a crowd take a larger sample to find than its median does.
const range_sample_size = 2048

// A list is surveyed in parts of about this many clocks, on all the cores.
const part_size = 2048
const most_parts = 16

// A word of an unpacked clock counts double, because such a clock is also slower to compare.
const unpacked_cost = 2

// Finding this many clashes shows about how common they are.
const enough_clashes = 16

pub data Fit { base: List<u64>, layout: Layout }

// The lowest and highest counter for each copy, among some clocks. With no clocks, both are empty.
type Band { clocks: Size = 0, lowest: List<u64> = [], highest: List<u64> = [] }

type Choice { fit: Fit, cost: Int }

// `read` fills a buffer with the counters of one of the clocks.
pub fn choose(size: Size, copies: Size, is_snug: Bool, read: pure fn(Size, edit [u64])) -> Fit {
  // Leaving every clock out only wins if they're too far apart for any lane.
  var layout = Layout.tightest(copies)
  var best = Choice {
    fit: Fit { base: List.filled(copies, u64(0)), layout },
    cost: cost_of(layout, size, 0, copies),
  }

  if size == 0 { return best.fit }
  near_typical = bands(size, typical_clock(size, copies, read), read)
  best.improve(near_typical, size, copies)

  // Saving less than this isn't worth reading the clocks again.
  least_saving = size / 32
  while is_snug and size * layout.words + least_saving < best.cost {
    // Lanes that hold the typical clock can't reach any further than these bands.
    in_reach = near_typical[..layout.width.bits].sum(band => band.clocks)
    if cost_of(layout, size, in_reach, copies) + least_saving < best.cost {
      center = per_copy(range_sample_size, size, copies, read, column => {
        middle_of_fullest(column, layout.width.max_offset())
      })

      best.improve(bands(size, center, read), size, copies)
    }

    layout = Layout.smallest(copies, layout.width.max_offset() + 1) else break
  }

  best.fit
}

// Tries packing just the innermost band, then the two innermost, and so on.
fn Choice.improve(edit self, all_bands: [Band], size: Size, copies: Size) {
  var inner = Band {}
  for band in all_bands {
    if band.clocks == 0 { continue }
    inner.include(band.clocks, band.lowest, band.highest)
    layout = Layout.smallest(copies, inner.spread()) else break
    cost = cost_of(layout, size, inner.clocks, copies)
    if cost > @cost { continue }
    @fit = Fit { base: inner.lowest, layout }
    @cost = cost
  }
}

fn cost_of(layout: Layout, size: Size, packed: Size, copies: Size) -> Int {
  size * layout.words + unpacked_cost * (size - packed) * copies
}

// Chooses from at most `sample_size` of the clocks, in a time that doesn't grow with the list.
pub fn choose_by_sample(
  size: Size,
  sample_size: Size,
  copies: Size,
  is_snug: Bool,
  read: pure fn(Size, edit [u64]),
) -> Fit {
  count = min(size, sample_size)
  choose(count, copies, is_snug, (n, edit counters) => read(sampled(n, count, size), edit counters))
}

// Says about how many clocks would have to go before the rest fit two words, far sooner than
// `choose` could. It takes longer to tell smaller numbers apart, so it stops at a quarter of `few`.
//
// It takes clocks at random until they clash, by being too far apart, and then starts afresh. Each
// clash has an outlier of its own, so the answer may be far too low, but is hardly ever far too
// high.
pub simd fn estimate_outliers(
  size: Size,
  copies: Size,
  few: Size,
  read: pure fn(Size, edit [u64]),
) -> Size {
  reach = two_word_reach(copies) else return size
  var rng = random.new(0), counters = List.filled(copies, u64(0))
  var run = Band {}, clashes = 0, taken = 0
  while clashes < enough_clashes and taken * max(few, 1) <= enough_clashes * size {
    read(rng.below(size), edit counters)
    taken += 1
    run.include(1, counters, counters)
    if run.spread() > reach {
      clashes += 1
      run = Band {}
    }
  }

  max(clashes, enough_clashes / 4) * size / taken
}

// The largest offset that a row of two words can hold for each copy, if it has lanes enough.
fn two_word_reach(copies: Size) -> u64? {
  Width.all.last_where(width => 2 * width.lanes >= copies)?.max_offset()
}

// Band n has the clocks whose distance from the center takes n bits. The center lies just below its
// counters, so bands 0 to n span just what a lane of n + 2 bits holds.
fn bands(size: Size, center: [u64], read: pure fn(Size, edit [u64])) -> List<Band> {
  parts = min(size.ceil_div(part_size), most_parts)
  var surveys = parallel.filled_by(parts, n => {
    survey(n * size / parts, (n + 1) * size / parts, center, read)
  })

  var found = surveys.remove(parts - 1)
  for others in surveys {
    for n, band in others {
      if band.clocks > 0 { found[n].include(band.clocks, band.lowest, band.highest) }
    }
  }

  found
}

// Sorts the clocks from `start` up to `end` into bands.
simd fn survey(
  start: Size,
  end: Size,
  center: [u64],
  read: pure fn(Size, edit [u64]),
) -> List<Band> {
  var found = List.filled(65, Band {}), counters = List.filled(center.size, u64(0))
  for clock in start..end {
    read(clock, edit counters)
    var distance_bits = u64(0)
    for i, counter in counters {
      distance_bits |= max(counter, center[i])
        - min(counter, center[i])
        - u64(Int(counter < center[i]))
    }

    found[distance_bits.bit_width()].include(1, counters, counters)
  }

  found
}

// Returns each copy's median counter in a sample of the clocks.
fn typical_clock(size: Size, copies: Size, read: pure fn(Size, edit [u64])) -> List<u64> {
  per_copy(median_sample_size, size, copies, read, column => column[column.size / 2])
}

// Returns the center of the lane that would hold the most of these sorted counters. Any room that
// it has to spare is shared between its ends, for the counters that weren't in the sample.
fn middle_of_fullest(column: [u64], max_offset: u64) -> u64 {
  var low = 0, best = (0, 0)
  for high, counter in column {
    while counter - column[low] > max_offset { low += 1 }
    if high - low > best.1 - best.0 { best = (low, high) }
  }

  column[best.0] + (column[best.1] - column[best.0]).ceil_div(2)
}

// Returns what `pick` makes of each copy's counters in a sample of the clocks, once they're sorted.
fn per_copy(
  sample_size: Size,
  size: Size,
  copies: Size,
  read: pure fn(Size, edit [u64]),
  pick: fn([u64]) -> u64,
) -> List<u64> {
  count = min(size, sample_size)
  var columns = List.filled(copies * count, u64(0)), counters = List.filled(copies, u64(0))
  for n in 0..count {
    read(sampled(n, count, size), edit counters)
    for i, counter in counters { columns[i * count + n] = counter }
  }

  for i in 0..copies { columns[i * count..(i + 1) * count].sort() }
  List.filled_by(copies, i => pick(columns.chunk(i, count)))
}

// Returns a clock from the nth of `count` equal parts of the list. Its place there is scrambled,
// since at some sizes any regular step lands on every busy clock.
fn sampled(n: Size, count: Size, size: Size) -> Size {
  if count == size { return n }
  var rng = random.new(n)
  (n * size + rng.below(size)) / count
}

inline fn Band.include(edit self, clocks: Size, lowest: [u64], highest: [u64]) {
  if @clocks == 0 {
    @lowest = copy lowest
    @highest = copy highest
  }

  @clocks += clocks
  for i, edit low in @lowest { low = min(low, lowest[i]) }
  for i, edit high in @highest { high = max(high, highest[i]) }
}

// Returns the largest offset that these clocks would have if their lowest counters were the base.
fn Band.spread(self) -> u64 {
  var largest = u64(0)
  for i, low in @lowest { largest = max(largest, @highest[i] - low) }
  largest
}
