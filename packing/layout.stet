// Where each copy's offset is kept in a clock's row of words.

import ./lanes { Width }

// A row has its copies in order, from the lowest lane of its first word. Spare lanes hold 0.
pub type Layout { pub readonly width: Width, pub readonly words: Size } where words >= 1

// Returns the layout with the fewest words that can hold this offset for each copy, or none if no
// lane is wide enough. Its lanes are as wide as those words allow.
pub fn Layout.smallest(copies: Size, offset: u64) -> Layout? {
  var best: Layout? = none
  for width in Width.all {
    if width.max_offset() < offset { continue }
    words = max(copies.ceil_div(width.lanes), 1)
    if best is some(narrower) and narrower.words < words { break }
    best = Layout { width, words }
  }

  best
}

pub fn Layout.tightest(copies: Size) -> Layout {
  Layout.smallest(copies, 0) else panic("every lane can hold 0")
}

// How many copies a row has room for.
pub fn Layout.lanes(self) -> Int { @words * @width.lanes }

pub fn Layout.offset(self, row: [u64], copy_number: Size) -> u64 {
  @width.offset(row[copy_number / @width.lanes], copy_number % @width.lanes)
}

// Adds 1 to an offset that's below the largest.
pub fn Layout.increment(self, edit row: [u64], copy_number: Size) {
  row[copy_number / @width.lanes] += u64(1) << (copy_number % @width.lanes * @width.bits)
}

// Writes the counters to a row as offsets from the base, and returns whether they all fit. If they
// don't, what's left in the row means nothing.
pub fn Layout.pack(self, counters: [u64], base: [u64], edit row: [u64]) -> Bool {
  require counters.size == base.size, row.size == @words

  var all_offsets = u64(0), is_below = false
  for at in 0..row.size {
    var word = u64(0)
    first = at * @width.lanes
    for i in reverse first..min(first + @width.lanes, base.size) {
      is_below |= counters[i] < base[i]
      offset = counters[i] -% base[i]
      all_offsets |= offset
      word = word.rotate_left(@width.bits) | offset
    }

    row[at] = word
  }

  not is_below and all_offsets <= @width.max_offset()
}

// Calls `visit` with each copy's number and counter. It's faster than a call of `offset` for each.
pub inline fn Layout.each_counter(self, row: [u64], base: [u64], visit: fn(Size, u64)) {
  for at in 0..row.size {
    var word = row[at]
    first = at * @width.lanes
    for i in first..min(first + @width.lanes, base.size) {
      visit(i, base[i] + (word & @width.max_offset()))
      word = word.rotate_right(@width.bits)
    }
  }
}

pub fn Layout.unpack(self, row: [u64], base: [u64], edit counters: [u64]) {
  require counters.size == base.size, row.size == @words

  @each_counter(row, base, (i, counter) => { counters[i] = counter })
}

// Merges counters into a row, and returns whether they all fit. If not, some may have been merged.
pub fn Layout.raise(self, counters: [u64], base: [u64], edit row: [u64]) -> Bool {
  require counters.size == base.size, row.size == @words

  for at in 0..row.size {
    var word = u64(0), all_offsets = u64(0)
    first = at * @width.lanes
    for i in reverse first..min(first + @width.lanes, base.size) {
      // A counter that's below the base can't raise anything, just as an offset of 0 can't.
      offset = counters[i].saturating_sub(base[i])
      all_offsets |= offset
      word = word.rotate_left(@width.bits) | offset
    }

    if all_offsets > @width.max_offset() { return false }
    row[at] = @width.larger(row[at], word)
  }

  true
}
