// Where each copy's offset is kept in a clock's row of words.

import ./lanes { Width }

pub type Shift = Int where 0 <= it < 64

// A row has its copies in order, from the lowest lane of its first word. Spare lanes hold 0.
pub data Layout { width: Width, words: Size } where words >= 1

// Returns the layout with the fewest words that can hold this offset for each copy, or none if no
// lane is wide enough. Its lanes are as wide as those words allow.
pub fn Layout.smallest(copies: Size, offset: u64) -> Layout? {
  var best: Layout? = none
  for width in Width.all {
    if width.max_offset() < offset { continue }
    words = max(copies.ceil_div(width.lanes), 1)
    if best is some(narrower) and narrower.words < words { break }
    best = Layout { width, words }
  }

  best
}

pub fn Layout.tightest(copies: Size) -> Layout {
  Layout.smallest(copies, 0) else panic("every lane can hold 0")
}

// How many copies a row has room for.
pub fn Layout.lanes(self) -> Int { @words * @width.lanes }

pub fn Layout.word_of(self, copy_number: Size) -> Size { copy_number / @width.lanes }

pub fn Layout.shift_of(self, copy_number: Size) -> Shift {
  copy_number % @width.lanes * @width.bits
}

// Says whether row a has an offset that's less than row b's.
pub inline fn Layout.is_behind(self, a: [u64], b: [u64]) -> Bool {
  require a.size == b.size

  claim if @has_clear_guards(a) and @has_clear_guards(b) {
    result == any i in 0..a.size * @width.lanes { @stored(a, i) < @stored(b, i) }
  }

  var behind = u64(0)
  for at in 0..a.size {
    invariant (behind != 0) == any j in 0..at { @width.behind(a[j], b[j]) != 0 }

    behind |= @width.behind(a[at], b[at])
  }

  proof words_match_copies(self, a, b)
  behind != 0
}

// Says whether a row has a counter that's less than one of these, and whether it has a greater one.
pub inline fn Layout.compare_to(self, row: [u64], base: [u64], counters: [u64]) -> (Bool, Bool) {
  require counters.size == base.size, base.size <= row.size * @width.lanes

  claim result.0 == any i in 0..base.size { base[i] + @stored(row, i) < counters[i] }
  claim result.1 == any i in 0..base.size { base[i] + @stored(row, i) > counters[i] }

  var is_behind = false, is_ahead = false
  for at in 0..row.size {
    invariant is_behind
      == any j in 0..min(at * @width.lanes, base.size) { base[j] + @stored(row, j) < counters[j] }
    invariant is_ahead
      == any j in 0..min(at * @width.lanes, base.size) { base[j] + @stored(row, j) > counters[j] }

    first = at * @width.lanes
    for i in first..min(first + @width.lanes, base.size) {
      invariant is_behind
        == any j in 0..min(i, base.size) { base[j] + @stored(row, j) < counters[j] }
      invariant is_ahead
        == any j in 0..min(i, base.size) { base[j] + @stored(row, j) > counters[j] }

      counter = base[i] + @width.offset(row[at], i - first)
      is_behind |= counter < counters[i]
      is_ahead |= counter > counters[i]
    }
  }

  (is_behind, is_ahead)
}

// Writes the counters to a row as offsets from the base, and returns whether they all fit. If they
// don't, what's left in the row means nothing.
pub fn Layout.pack(self, counters: [u64], base: [u64], edit row: [u64]) -> Bool {
  require counters.size == base.size, row.size == @words

  var all_offsets = u64(0), is_below = false
  for at in 0..row.size {
    var word = u64(0)
    first = at * @width.lanes
    for i in reverse first..min(first + @width.lanes, base.size) {
      is_below |= counters[i] < base[i]
      offset = counters[i] -% base[i]
      all_offsets |= offset
      word = word.rotate_left(@width.bits) | offset
    }

    row[at] = word
  }

  not is_below and all_offsets <= @width.max_offset()
}

pub fn Layout.unpack(self, row: [u64], base: [u64], edit counters: [u64]) {
  require counters.size == base.size, row.size == @words

  for at in 0..row.size {
    var word = row[at]
    first = at * @width.lanes
    for i in first..min(first + @width.lanes, base.size) {
      counters[i] = base[i] + (word & @width.max_offset())
      word = word.rotate_right(@width.bits)
    }
  }
}

// Merges counters into a row, and returns whether they all fit. If not, some may have been merged.
pub fn Layout.raise(self, counters: [u64], base: [u64], edit row: [u64]) -> Bool {
  require counters.size == base.size, row.size == @words

  for at in 0..row.size {
    var word = u64(0), all_offsets = u64(0)
    first = at * @width.lanes
    for i in reverse first..min(first + @width.lanes, base.size) {
      // A counter that's below the base can't raise anything, just as an offset of 0 can't.
      offset = counters[i].saturating_sub(base[i])
      all_offsets |= offset
      word = word.rotate_left(@width.bits) | offset
    }

    if all_offsets > @width.max_offset() { return false }
    row[at] = @width.larger(row[at], word)
  }

  true
}

// The rest is only for the proofs, and is never compiled.

// The offset that a row holds for a copy.
pub spec fn Layout.stored(self, row: [u64], copy_number: Int) -> u64 {
  word = row.get(copy_number / @width.lanes) else return 0
  if copy_number < 0 { 0 } else { @width.offset(word, copy_number % @width.lanes) }
}

pub spec fn Layout.has_clear_guards(self, row: [u64]) -> Bool {
  every word in row { @width.has_clear_guards(word) }
}

// Looking at whole words finds an offset that's behind just when looking at each copy would.
proof fn words_match_copies(layout: Layout, a: [u64], b: [u64]) {
  require a.size == b.size

  spec width = layout.width
  claim if layout.has_clear_guards(a) and layout.has_clear_guards(b) {
    (any j in 0..a.size { width.behind(a[j], b[j]) != 0 })
      == any i in 0..a.size * width.lanes { layout.stored(a, i) < layout.stored(b, i) }
  }

  if not (layout.has_clear_guards(a) and layout.has_clear_guards(b)) { return }
  prove every j in 0..a.size {
    (width.behind(a[j], b[j]) != 0)
      == any lane in 0..width.lanes { width.offset(a[j], lane) < width.offset(b[j], lane) }
  } by {
    lanes.behind_matches_lanes(width, a[j], b[j])
  }

  prove every j in 0..a.size {
    every lane in 0..width.lanes {
      if width.offset(a[j], lane) < width.offset(b[j], lane) {
        any i in 0..a.size * width.lanes { layout.stored(a, i) < layout.stored(b, i) }
      }
    }
  } by {
    lane_of_copy(layout, a, j, lane)
  }
}

proof fn lane_of_copy(layout: Layout, row: [u64], at: Int, lane: Int) {
  require 0 <= at < row.size, 0 <= lane < layout.width.lanes

  spec i = at * layout.width.lanes + lane
  claim 0 <= i < row.size * layout.width.lanes
  claim layout.stored(row, i) == layout.width.offset(row[at], lane)
}
