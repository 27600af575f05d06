// Where each copy's offset is kept in a clock's row of words.

part proofs/layout

import ./lanes { Width, stray_mark }

pub type Shift = Int where 0 <= it < 64

// A row has its copies in order, from the lowest lane of its first word. Spare lanes hold 0.
pub data Layout { width: Width, words: Size } where words >= 1

// Returns the layout whose rows have just enough words of these lanes for the copies.
pub fn Layout.new(width: Width, copies: Size) -> Layout {
  claim result.width == width and result.words == words_for(width, copies)

  Layout { width, words: max(copies.ceil_div(width.lanes), 1) }
}

// Returns the layout with the fewest words that can hold this offset for each copy, or none if no
// lane is wide enough. Its lanes are as wide as those words allow.
pub fn Layout.smallest(copies: Size, offset: u64) -> Layout? {
  var best: Layout? = none
  for width in Width.all {
    if width.max_offset() < offset { continue }
    layout = Layout.new(width, copies)
    if best is some(narrower) and narrower.words < layout.words { break }
    best = layout
  }

  best
}

pub fn Layout.tightest(copies: Size) -> Layout {
  Layout.smallest(copies, 0) else panic("every lane can hold 0")
}

// How many copies a row has room for.
pub fn Layout.lanes(self) -> Int { @words * @width.lanes }

pub fn Layout.word_of(self, copy_number: Size) -> Size { copy_number / @width.lanes }

pub fn Layout.shift_of(self, copy_number: Size) -> Shift {
  copy_number % @width.lanes * @width.bits
}

// Says whether a row has no bits set but those of these copies' offsets. Only its last word may
// have spare lanes.
pub inline fn Layout.has_only_offsets(self, row: [u64], copies: Size) -> Bool {
  proved require row.size == @words
    and (@words - 1) * @width.lanes <= copies <= @words * @width.lanes

  claim result == @is_packed(row, copies)

  proof last_word_has_spares(self, row, copies)
  used_bits = (copies - (@words - 1) * @width.lanes) * @width.bits
  row.all(word => word & ~@width.offset_bits() == 0)
    and (used_bits >= 64 or row[@words - 1] >> used_bits == 0)
}

// Says whether row a has an offset that's less than row b's.
pub inline fn Layout.is_behind(self, a: [u64], b: [u64]) -> Bool {
  require a.size == b.size

  claim if @is_clean(a) and @is_clean(b) { result == @lags(a, b) }

  var behind = u64(0)
  for at in 0..a.size {
    invariant (behind != 0) == any j in 0..at { @width.behind(a[j], b[j]) != 0 }

    behind |= @width.behind(a[at], b[at])
  }

  proof if @is_clean(a) and @is_clean(b) { words_match_copies(self, a, b) }
  behind != 0
}

// Says whether a row has a counter that's less than one of these, and whether it has a greater one.
pub inline fn Layout.compare_to(self, row: [u64], base: [u64], counters: [u64]) -> (Bool, Bool) {
  require counters.size == base.size, base.size <= row.size * @width.lanes

  claim result.0 == any i in 0..base.size { base[i] + @stored(row, i) < counters[i] }
  claim result.1 == any i in 0..base.size { base[i] + @stored(row, i) > counters[i] }

  var is_behind = false, is_ahead = false
  for at in 0..row.size {
    first = at * @width.lanes
    for i in first..min(first + @width.lanes, base.size) {
      invariant is_behind
        == any j in 0..min(i, base.size) { base[j] + @stored(row, j) < counters[j] }
      invariant is_ahead
        == any j in 0..min(i, base.size) { base[j] + @stored(row, j) > counters[j] }

      proof copy_in_word(self, row, at, i)
      counter = base[i] + @width.offset(row[at], i - first)
      is_behind |= counter < counters[i]
      is_ahead |= counter > counters[i]
    }
  }

  (is_behind, is_ahead)
}

// Writes the counters to a row as offsets from the base. Returns false, and changes nothing, if
// they don't all fit.
pub fn Layout.pack(self, counters: [u64], base: [u64], edit row: [u64]) -> Bool {
  require counters.size == base.size, row.size == @words
  proved require base.size <= @words * @width.lanes

  spec offsets = wrapped_offsets(counters, base)
  claim result
    == every i in 0..base.size { base[i] <= counters[i] <= base[i] + @width.max_offset() }
  claim if result { @has_offsets(row, offsets) } else { row == old row }

  for i, counter in counters {
    if counter < base[i] or counter - base[i] > @width.max_offset() { return false }
  }

  for at in 0..row.size {
    var word = u64(0)
    first = at * @width.lanes
    spec end = min(first + @width.lanes, base.size)
    for i in reverse first..min(first + @width.lanes, base.size) {
      // The word has the offsets from i on. Without this, the proof takes a long search.
      invariant @has_run(word, offsets, i, end)

      proof run_grows(self, word, offsets, i, end)
      word = word.rotate_left(@width.bits) | (counters[i] -% base[i])
    }

    row[at] = word
  }

  proof words_make_row(self, row, offsets)
  true
}

pub fn Layout.unpack(self, row: [u64], base: [u64], edit counters: [u64]) {
  require counters.size == base.size, row.size == @words
  proved require base.size <= @words * @width.lanes

  claim every i in 0..base.size { counters[i] == base[i] + @stored(row, i) }

  for at in 0..row.size {
    invariant every j in 0..min(at * @width.lanes, base.size) {
      counters[j] == base[j] + @stored(row, j)
    }

    var word = row[at]
    first = at * @width.lanes
    for i in first..min(first + @width.lanes, base.size) {
      invariant every j in 0..min(i, base.size) { counters[j] == base[j] + @stored(row, j) }
      invariant every lane in 0..@width.lanes - (i - first) {
        @width.lane(word, lane) == @width.lane(row[at], lane + i - first)
      }

      proof lanes.rotated_down(@width, word)
      counters[i] = base[i] + (word & @width.max_offset())
      word = word.rotate_right(@width.bits)
    }
  }
}

// Merges counters into a row, and returns whether they all fit. If not, some may have been merged.
pub fn Layout.raise(self, counters: [u64], base: [u64], edit row: [u64]) -> Bool {
  require counters.size == base.size, row.size == @words
  proved require base.size <= @words * @width.lanes, @is_clean(row)

  spec offsets = raising_offsets(counters, base)
  claim @is_raised(row, old row, offsets, result)

  for at in 0..row.size {
    var word = u64(0), all_offsets = u64(0)
    first = at * @width.lanes
    spec end = min(first + @width.lanes, base.size)
    for i in reverse first..min(first + @width.lanes, base.size) {
      invariant if all_offsets <= @width.max_offset() { @has_run(word, offsets, i, end) }

      // A counter that's below the base can't raise anything, just as an offset of 0 can't.
      offset = counters[i].saturating_sub(base[i])
      proof lanes.union_fits(@width, all_offsets, offset)
      all_offsets |= offset
      proof if all_offsets <= @width.max_offset() { run_grows(self, word, offsets, i, end) }
      word = word.rotate_left(@width.bits) | offset
    }

    if all_offsets > @width.max_offset() {
      proof words_raise_row(self, row, old row, offsets, false)
      return false
    }

    proof larger_raises_word(self, row[at], word, at, offsets)
    row[at] = @width.larger(row[at], word)
  }

  true
}

// The rest is only for the proofs, and is never compiled.

// How many words a row has, by FORMAT.md.
pub spec fn words_for(width: Width, copies: Int) -> Int {
  opaque

  claim result >= 1
  claim if copies >= 0 { (result - 1) * width.lanes <= copies <= result * width.lanes }
  claim result <= max(copies, 1)

  max((copies + width.lanes - 1) / width.lanes, 1)
}

// The offset that a row holds for a copy.
pub spec fn Layout.stored(self, row: [u64], copy_number: Int) -> u64 {
  opaque

  claim result <= @width.max_offset()

  word = row.get(copy_number / @width.lanes) else return 0
  if copy_number < 0 { 0 } else { @width.lane(word, copy_number % @width.lanes) }
}

pub spec fn Layout.is_clean(self, row: [u64]) -> Bool {
  row.size == @words and every at in 0..row.size { @width.is_clean(row[at]) }
}

// Whether a row is clean, and has 0 in the lanes past these copies.
pub spec fn Layout.is_packed(self, row: [u64], copies: Int) -> Bool {
  opaque

  claim if result { row.size == @words and row[0] < stray_mark }

  @is_clean(row) and every i in copies..@words * @width.lanes { @stored(row, i) == 0 }
}

// Whether a row is a stray's.
pub spec fn Layout.is_marked(self, row: [u64]) -> Bool {
  opaque

  claim if result { row.size == @words and row[0] >= stray_mark }

  row.size == @words and every at in 0..row.size { row[at] >= stray_mark }
}

// Whether row a has an offset that's less than row b's.
pub spec fn Layout.lags(self, a: [u64], b: [u64]) -> Bool {
  any i in 0..@words * @width.lanes { @stored(a, i) < @stored(b, i) }
}

// Whether a row holds just these offsets, and 0 in its spare lanes.
pub spec fn Layout.has_offsets(self, row: [u64], offsets: [u64]) -> Bool {
  @is_clean(row)
    and every i in 0..@words * @width.lanes { @stored(row, i) == item_or_zero(offsets, i) }
}

// Whether each lane has the larger of its old offset and the given one. Unless the work is done, a
// lane may still have its old offset instead.
pub spec fn Layout.is_raised(
  self,
  row: [u64],
  before: [u64],
  offsets: [u64],
  is_done: Bool,
) -> Bool {
  @is_clean(row) and every i in 0..@words * @width.lanes {
    @stored(row, i) == max(@stored(before, i), item_or_zero(offsets, i))
      or (not is_done and @stored(row, i) == @stored(before, i))
  }
}

pub spec fn item_or_zero(items: [u64], at: Int) -> u64 {
  if 0 <= at < items.size { items[at] } else { 0 }
}

// A counter that's below the base wraps around.
pub spec fn wrapped_offsets(counters: [u64], base: [u64]) -> [u64] {
  opaque

  claim result.size == base.size
  claim every i in 0..base.size { result[i] == item_or_zero(counters, i) -% base[i] }

  range_list(0, base.size).map(i => item_or_zero(counters, i) -% item_or_zero(base, i))
}

// A counter that's below the base has an offset of 0.
pub spec fn raising_offsets(counters: [u64], base: [u64]) -> [u64] {
  opaque

  claim result.size == base.size
  claim every i in 0..base.size { result[i] == max(item_or_zero(counters, i) - base[i], 0) }

  range_list(0, base.size).map(i => u64(max(item_or_zero(counters, i) - item_or_zero(base, i), 0)))
}
