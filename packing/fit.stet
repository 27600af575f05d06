// Chooses the base and the layout for a list of clocks.
//
// Taking each copy's lowest counter as its base would let one forgotten clock hold the base back,
// and one busy clock widen every lane. So clocks are sorted into bands by their distance from a
// typical clock, and the outer bands are left out when it's cheaper to keep them unpacked.
//
// The choice only affects memory and speed, since a clock that doesn't fit it is kept whole.

import parallel
import random
import ./layout { Layout }

const median_sample_size = 63

// A list is surveyed in parts of about this many clocks, on all the cores.
const part_size = 2048
const most_parts = 16

// A word of an unpacked clock counts double, because such a clock is also slower to compare.
const unpacked_cost = 2

pub data Fit { base: List<u64>, layout: Layout }

// The lowest and highest counter for each copy, among some clocks. With no clocks, both are empty.
type Band { clocks: Size = 0, lowest: List<u64> = [], highest: List<u64> = [] }

// `read` fills a buffer with the counters of one of the clocks.
pub fn choose(size: Size, copies: Size, read: pure fn(Size, edit [u64])) -> Fit {
  // Leaving every clock out only wins if they're too far apart for any lane.
  var best = Fit { base: List.filled(copies, u64(0)), layout: Layout.tightest(copies) }
  var best_cost = size * (best.layout.words + unpacked_cost * copies), inner = Band {}
  for band in bands(size, copies, read) {
    if band.clocks == 0 { continue }
    inner.include(band.clocks, band.lowest, band.highest)
    layout = Layout.smallest(copies, inner.spread()) else break
    cost = size * layout.words + unpacked_cost * (size - inner.clocks) * copies
    if cost > best_cost { continue }
    best = Fit { base: inner.lowest, layout }
    best_cost = cost
  }

  best
}

// Chooses from at most `sample_size` of the clocks, in a time that doesn't grow with the list.
pub fn choose_by_sample(
  size: Size,
  sample_size: Size,
  copies: Size,
  read: pure fn(Size, edit [u64]),
) -> Fit {
  count = min(size, sample_size)
  choose(count, copies, (n, edit counters) => read(sampled(n, count, size), edit counters))
}

// Band n has the clocks whose distance from the typical one takes n bits.
fn bands(size: Size, copies: Size, read: pure fn(Size, edit [u64])) -> List<Band> {
  if size == 0 { return [] }

  typical = typical_clock(size, copies, read)
  parts = min(size.ceil_div(part_size), most_parts)
  var surveys = parallel.filled_by(parts, n => {
    survey(n * size / parts, (n + 1) * size / parts, typical, read)
  })

  var found = surveys.remove(parts - 1)
  for others in surveys {
    for n, band in others {
      if band.clocks > 0 { found[n].include(band.clocks, band.lowest, band.highest) }
    }
  }

  found
}

// Sorts the clocks from `start` up to `end` into bands.
simd fn survey(
  start: Size,
  end: Size,
  typical: [u64],
  read: pure fn(Size, edit [u64]),
) -> List<Band> {
  var found = List.filled(65, Band {}), counters = List.filled(typical.size, u64(0))
  for clock in start..end {
    read(clock, edit counters)
    var distance_bits = u64(0)
    for i, counter in counters {
      distance_bits |= max(counter, typical[i]) - min(counter, typical[i])
    }

    found[distance_bits.bit_width()].include(1, counters, counters)
  }

  found
}

// Returns each copy's median counter in a sample of the clocks.
fn typical_clock(size: Size, copies: Size, read: pure fn(Size, edit [u64])) -> List<u64> {
  count = min(size, median_sample_size)
  var columns = List.filled(copies * count, u64(0)), counters = List.filled(copies, u64(0))
  for n in 0..count {
    read(sampled(n, count, size), edit counters)
    for i, counter in counters { columns[i * count + n] = counter }
  }

  for i in 0..copies { columns[i * count..(i + 1) * count].sort() }
  List.filled_by(copies, i => columns[i * count + count / 2])
}

// Returns a clock from the nth of `count` equal parts of the list. Its place there is scrambled,
// since at some sizes any regular step lands on every busy clock.
fn sampled(n: Size, count: Size, size: Size) -> Size {
  if count == size { return n }
  var rng = random.new(n)
  (n * size + rng.below(size)) / count
}

inline fn Band.include(edit self, clocks: Size, lowest: [u64], highest: [u64]) {
  if @clocks == 0 {
    @lowest = copy lowest
    @highest = copy highest
  }

  @clocks += clocks
  for i, edit low in @lowest { low = min(low, lowest[i]) }
  for i, edit high in @highest { high = max(high, highest[i]) }
}

// Returns the largest offset that these clocks would have if their lowest counters were the base.
fn Band.spread(self) -> u64 {
  var largest = u64(0)
  for i, low in @lowest { largest = max(largest, @highest[i] - low) }
  largest
}
