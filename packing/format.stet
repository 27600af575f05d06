// A layout and a base, with tables that say where each copy's offset is, so that a call on one
// clock has little to work out.
//
// Such a call mostly waits for its row to come from memory. The processor overlaps those waits for
// as many calls as fit its window of instructions, so each instruction that's saved here counts.

part proofs/format

import ./chunks { chunk_of, is_same_but }
import ./lanes { stray_mark }
import ./layout as layouts { Layout, Shift, item_or_zero, raising_offsets, wrapped_offsets }
import ./windows { Vector, Windows, fewest_copies }

// Where a copy's offset is in a row. Adding `unit` to its word adds 1 to it.
pub data Place { word: Size, shift: Shift, unit: u64 }

pub type Format {
  pub readonly layout: Layout,
  pub readonly base: List<u64>,
  pub readonly places: List<Place>,
  pub readonly max_offset: u64,
  pub readonly misfit_bits: u64,  // A word that has one of these has overflowed, or is a stray's.
  row_mask: Vector,               // All ones for each of a row's words, and 0 for those after it.
  windows: Box<Windows>? = none,
}
  claim @base.size <= @layout.words * @layout.width.lanes
  claim @max_offset == @layout.width.max_offset()
  claim every i in 0..@base.size { @base[i] + @max_offset <= u64.max_value() }

  // The tables are the ones that the layout and the base give.
  claim @misfit_bits == @layout.width.guards | stray_mark
  claim are_places(@places, @layout) and @places.size == @base.size
  claim every k in 0..8 {
    @row_mask[k] == if k < @layout.words { u64.max_value() } else { 0 }
  }
  claim if @windows is some(windows) { windows.is_for(@layout, @base) }

// Lowers the base where a full lane would pass the largest u64. So no offset stands for a counter
// that has wrapped, and a counter below the base wraps to more than a lane holds.
pub fn Format.new(layout: Layout, base: [u64]) -> Format {
  require base.size <= layout.lanes()

  claim result.layout == layout and result.base.size == base.size
  claim every i in 0..base.size {
    result.base[i] == min(base[i], u64.max_value() - layout.width.max_offset())
  }

  width = layout.width
  lowered = base.map(low => min(low, u64.max_value() - width.max_offset()))
  var row_mask = [u64(0); 8]
  row_mask.first_items(layout.words).fill(u64.max_value())
  Format {
    layout,
    base: lowered,
    places: List.filled_by(base.size, i => {
      shift = layout.shift_of(i)
      Place { word: layout.word_of(i), shift, unit: u64(1) << shift }
    }),
    max_offset: width.max_offset(),
    misfit_bits: width.guards | stray_mark,
    row_mask,
  }
}

// Makes the calls that take a list of counters faster, for 2 KB of tables. Their answers are the
// same.
pub fn Format.add_windows(edit self) {
  claim @layout == old @layout and @base == old @base

  if @windows is none { @windows = Windows.new(@layout, @base) }
}

pub inline fn Format.counter(self, row: [u64], copy_number: Size) -> u64 {
  claim if row.size == @layout.words { result == @counter_in(row, copy_number) }

  place = @places[copy_number]
  @base[copy_number] + ((row[place.word] >> place.shift) & @max_offset)
}

// Adds 1 to a clock's counter. Returns false, and changes nothing, if its lane is full or the row
// is a stray's.
pub inline fn Format.increment(self, edit rows: [u64], clock: Size, copy_number: Size) -> Bool {
  proved require @is_row(@row(rows, clock))

  spec before = @row(old rows, clock)
  claim if result {
    @is_packed(before) and @has_changed_only(rows, old rows, clock) and every i in 0..@base.size {
      @counter_in(@row(rows, clock), i) == @counter_in(before, i) + Int(i == copy_number)
    }
  } else {
    rows == old rows
  }

  place = @places[copy_number]
  edit word = rows[clock * @layout.words + place.word]
  incremented = word + place.unit
  if incremented & @misfit_bits != 0 { return false }
  word = incremented
  proof word_is_incremented(self, rows, old rows, clock, copy_number)
  true
}

// Says whether clock a has an offset that's less than clock b's, and whether it has a greater one.
// Returns none if either is a stray.
pub inline fn Format.compare(self, rows: [u64], a: Size, b: Size) -> (Bool, Bool)? {
  proved require @is_row(@row(rows, a)), @is_row(@row(rows, b))

  claim if result is some(found) { @is_comparison(found, @row(rows, a), @row(rows, b)) }

  if @layout.words == 1 { return @compare_words(rows, a, b, 1) }
  if @layout.words == 2 { return @compare_words(rows, a, b, 2) }
  found = if @layout.words <= 4 {
    @compare_vectors<4>(rows, a, b)
  } else {
    @compare_vectors<8>(rows, a, b)
  }

  found else @compare_words(rows, a, b, @layout.words)
}

// Gives a clock the edits of another. Returns false, and changes nothing, if either is a stray.
pub inline fn Format.merge(self, edit rows: [u64], clock: Size, other: Size) -> Bool {
  proved require @is_row(@row(rows, clock)), @is_row(@row(rows, other))

  claim if result { @has_merged(rows, old rows, clock, other) } else { rows == old rows }

  if @layout.words == 1 { return @merge_words(edit rows, clock, other, 1) }
  if @layout.words == 2 { return @merge_words(edit rows, clock, other, 2) }
  is_merged = if @layout.words <= 4 {
    @merge_vectors<4>(edit rows, clock, other)
  } else {
    @merge_vectors<8>(edit rows, clock, other)
  }

  is_merged or @merge_words(edit rows, clock, other, @layout.words)
}

// Returns false for a stray.
pub inline fn Format.unpack(self, rows: [u64], clock: Size, edit counters: [u64]) -> Bool {
  proved require counters.size == @base.size

  spec row = @row(rows, clock)
  claim row.size > 0 and result == (row[0] < stray_mark)
  claim if result {
    every i in 0..counters.size { counters[i] == @counter_in(row, i) }
  }

  if counters.size >= fewest_copies and @windows is some(windows) {
    if windows.unpack(rows, clock, edit counters) { return true }
  }

  @unpack_each(rows.chunk(clock, @layout.words), edit counters)
}

// Says whether a row has a counter that's less than one of these, and whether it has a greater one.
// Returns none for a stray.
pub inline fn Format.compare_to(self, rows: [u64], clock: Size, counters: [u64]) -> (Bool, Bool)? {
  proved require counters.size == @base.size

  claim @is_comparison_to(result, @row(rows, clock), counters)

  if counters.size >= fewest_copies and @windows is some(windows) {
    if windows.compare(rows, clock, counters) is some(found) { return found }
  }

  @compare_each(rows.chunk(clock, @layout.words), counters)
}

// Writes counters to a row. Returns false, and changes nothing, if they don't all fit.
pub inline fn Format.pack(self, counters: [u64], edit row: [u64]) -> Bool {
  proved require counters.size == @base.size, row.size == @layout.words

  claim result == @fits(counters)
  claim if result { @holds(row, counters) } else { row == old row }

  spec offsets = wrapped_offsets(counters, @base)
  if counters.size >= fewest_copies and @windows is some(windows) {
    packed = windows.pack(counters) else return false
    for at, edit word in row { word = packed[at] }
    proof layouts.words_make_row(@layout, row, offsets)
    proof offsets_make_counters(self, row, counters)
    return true
  }

  if row.size > 1 { return @layout.pack(counters, @base, edit row) }
  var word = u64(0)
  for i, counter in counters {
    invariant every lane in 0..@layout.width.lanes {
      @layout.width.lane(word, lane) == if lane < i { offsets[lane] } else { 0 }
    }

    offset = counter -% @base[i]  // One that's below the base wraps to more than a lane holds.
    if offset > @max_offset { return false }
    proof place_in_word(self, 0, i)
    proof lanes.put_in_lane(@layout.width, word, offset, i)
    word |= offset <<% @places[i].shift
  }

  row[0] = word
  proof layouts.words_make_row(@layout, row, offsets)
  true
}

// Like `pack`, for a new row at the end.
pub inline fn Format.append(self, counters: [u64], edit rows: List<u64>) -> Bool {
  proved require counters.size == @base.size

  spec size = old rows.size
  claim if result {
    rows.size == size + @layout.words
      and rows[..size] == old rows
      and @holds(rows[size..], counters)
  } else {
    rows == old rows
  }

  start = rows.size
  for added in 0..@layout.words {
    invariant rows.size == start + added and rows[..start] == old rows

    rows.push(0)
  }

  if @pack(counters, edit rows[start..]) { return true }
  rows.truncate(start)
  false
}

// Merges counters into a row. Returns false for a stray, or if they don't all fit, and then some
// may have been merged.
pub inline fn Format.raise(self, edit rows: [u64], clock: Size, counters: [u64]) -> Bool {
  proved require counters.size == @base.size, @is_row(@row(rows, clock))

  claim is_same_but(rows, old rows, clock, @layout.words)
  claim @is_raised(@row(rows, clock), @row(old rows, clock), counters, result)

  if counters.size >= fewest_copies and @windows is some(windows) {
    if windows.raise(edit rows, clock, counters) {
      proof offsets_raise_counters(self, @row(rows, clock), @row(old rows, clock), counters, true)
      return true
    }
  }

  @raise_each(edit rows.chunk(clock, @layout.words), counters)
}

inline fn Format.compare_words(self, rows: [u64], a: Size, b: Size, words: Size) -> (Bool, Bool)? {
  proved require words == @layout.words, @is_row(@row(rows, a)), @is_row(@row(rows, b))

  claim if result is some(found) { @is_comparison(found, @row(rows, a), @row(rows, b)) }

  (row_a, row_b) = (rows.chunk(a, words), rows.chunk(b, words))
  if (row_a[0] | row_b[0]) >= stray_mark { return none }
  proof words_compare_rows(self, rows, a, b)
  (@layout.is_behind(row_a, row_b), @layout.is_behind(row_b, row_a))
}

inline fn Format.merge_words(
  self,
  edit rows: [u64],
  clock: Size,
  other: Size,
  words: Size,
) -> Bool {
  proved require words == @layout.words, @is_row(@row(rows, clock)), @is_row(@row(rows, other))

  claim if result { @has_merged(rows, old rows, clock, other) } else { rows == old rows }

  (start, other_start) = (clock * words, other * words)
  if (rows[start] | rows[other_start]) >= stray_mark { return false }
  for at in 0..words {
    invariant @has_larger_words(rows, old rows, start, other_start, at)

    rows[start + at] = @layout.width.larger(rows[start + at], rows[other_start + at])
  }

  proof words_merge_rows(self, rows, old rows, clock, other)
  true
}

// Loads each row as a vector of n words, along with any that follow it. Returns none for a stray,
// or a row that can't be loaded so.
simd fn Format.compare_vectors<n>(self, rows: [u64], a: Size, b: Size) -> (Bool, Bool)? {
  proved require n <= 8, @is_row(@row(rows, a)), @is_row(@row(rows, b))

  claim if result is some(found) { @is_comparison(found, @row(rows, a), @row(rows, b)) }

  (start_a, start_b) = (a * @layout.words, b * @layout.words)
  if @layout.words > n or start_a > rows.size - n or start_b > rows.size - n { return none }
  if (rows[start_a] | rows[start_b]) >= stray_mark { return none }

  var a_behind = u32(0), b_behind = u32(0)
  for k in 0..n {
    invariant (a_behind != 0) == @has_word_behind(rows, start_a, start_b, min(k, @layout.words))

    behind = @layout.width.behind(rows[start_a + k], rows[start_b + k]) & @row_mask[k]
    prove (behind != 0)
      == (k < @layout.words and @layout.width.behind(rows[start_a + k], rows[start_b + k]) != 0)
    a_behind |= if behind != 0 { u32(1) << k } else { 0 }
  }

  for k in 0..n {
    invariant (b_behind != 0) == @has_word_behind(rows, start_b, start_a, min(k, @layout.words))

    behind = @layout.width.behind(rows[start_b + k], rows[start_a + k]) & @row_mask[k]
    prove (behind != 0)
      == (k < @layout.words and @layout.width.behind(rows[start_b + k], rows[start_a + k]) != 0)
    b_behind |= if behind != 0 { u32(1) << k } else { 0 }
  }

  proof words_compare_rows(self, rows, a, b)
  (a_behind != 0, b_behind != 0)
}

simd fn Format.merge_vectors<n>(self, edit rows: [u64], clock: Size, other: Size) -> Bool {
  proved require n <= 8, @is_row(@row(rows, clock)), @is_row(@row(rows, other))

  claim if result { @has_merged(rows, old rows, clock, other) } else { rows == old rows }

  (start, other_start) = (clock * @layout.words, other * @layout.words)
  if @layout.words > n or start > rows.size - n or other_start > rows.size - n { return false }
  if (rows[start] | rows[other_start]) >= stray_mark { return false }

  var theirs = [u64(0); n]
  for k in 0..n {
    invariant every j in 0..k {
      theirs[j] == if j < @layout.words { rows[other_start + j] } else { 0 }
    }

    theirs[k] = rows[other_start + k] & @row_mask[k]
  }

  for k in 0..n {
    invariant @has_larger_words(rows, old rows, start, other_start, min(k, @layout.words))

    proof lanes.zero_raises_nothing(@layout.width, rows[start + k])
    rows[start + k] = @layout.width.larger(rows[start + k], theirs[k])
  }

  proof words_merge_rows(self, rows, old rows, clock, other)
  true
}

inline fn Format.unpack_each(self, row: [u64], edit counters: [u64]) -> Bool {
  proved require counters.size == @base.size, row.size == @layout.words

  claim result == (row[0] < stray_mark)
  claim if result {
    every i in 0..counters.size { counters[i] == @counter_in(row, i) }
  }

  if row[0] >= stray_mark { return false }
  if row.size > 1 {
    @layout.unpack(row, @base, edit counters)
  } else {
    for i, edit counter in counters { counter = @counter(row, i) }
  }

  true
}

fn Format.compare_each(self, row: [u64], counters: [u64]) -> (Bool, Bool)? {
  proved require counters.size == @base.size, row.size == @layout.words

  claim @is_comparison_to(result, row, counters)

  if row[0] >= stray_mark { return none }
  if row.size > 1 { return @layout.compare_to(row, @base, counters) }

  var is_behind = false, is_ahead = false
  for i, counter in counters {
    ours = @counter(row, i)
    is_behind |= ours < counter
    is_ahead |= ours > counter
  }

  (is_behind, is_ahead)
}

fn Format.raise_each(self, edit row: [u64], counters: [u64]) -> Bool {
  proved require counters.size == @base.size, @is_row(row)

  claim @is_raised(row, old row, counters, result)

  if row[0] >= stray_mark { return false }
  @layout.raise(counters, @base, edit row)
}

// The rest is only for the claims, and is never compiled.

pub spec fn Format.row(self, rows: [u64], clock: Int) -> [u64] {
  chunk_of(rows, clock, @layout.words)
}

pub spec fn Format.is_packed(self, row: [u64]) -> Bool { @layout.is_packed(row, @base.size) }

// Whether a row is packed or is a stray's.
pub spec fn Format.is_row(self, row: [u64]) -> Bool { @is_packed(row) or @layout.is_marked(row) }

pub spec fn Format.are_rows(self, rows: [u64], count: Int) -> Bool {
  every r in 0..count { @is_row(@row(rows, r)) }
}

// A packed row's counter for a copy. One that the format doesn't have has made no edits.
pub spec fn Format.counter_in(self, row: [u64], i: Int) -> Int {
  if 0 <= i < @base.size { @base[i] + @layout.stored(row, i) } else { 0 }
}

pub spec fn Format.fits(self, counters: [u64]) -> Bool {
  every i in 0..@base.size {
    @base[i] <= item_or_zero(counters, i) <= @base[i] + @max_offset
  }
}

pub spec fn Format.holds(self, row: [u64], counters: [u64]) -> Bool {
  @is_packed(row) and every i in 0..counters.size { @counter_in(row, i) == counters[i] }
}

// Whether one clock's row is packed, and the others are as they were.
pub spec fn Format.has_changed_only(self, rows: [u64], before: [u64], clock: Int) -> Bool {
  @is_packed(@row(rows, clock)) and is_same_but(rows, before, clock, @layout.words)
}

pub spec fn Format.is_comparison(self, found: (Bool, Bool), a: [u64], b: [u64]) -> Bool {
  @is_packed(a)
    and @is_packed(b)
    and found.0 == (any i in 0..@base.size { @counter_in(a, i) < @counter_in(b, i) })
    and found.1 == (any i in 0..@base.size { @counter_in(a, i) > @counter_in(b, i) })
}

pub spec fn Format.is_comparison_to(
  self,
  found: (Bool, Bool)?,
  row: [u64],
  counters: [u64],
) -> Bool {
  row.size > 0
    and if found is some(flags) {
      row[0] < stray_mark
        and flags.0 == (any i in 0..counters.size { @counter_in(row, i) < counters[i] })
        and flags.1 == (any i in 0..counters.size { @counter_in(row, i) > counters[i] })
    } else {
      row[0] >= stray_mark
    }
}

pub spec fn Format.has_merged(self, rows: [u64], before: [u64], clock: Int, other: Int) -> Bool {
  (ours, theirs) = (@row(before, clock), @row(before, other))
  @is_packed(ours)
    and @is_packed(theirs)
    and @has_changed_only(rows, before, clock)
    and every i in 0..@base.size {
      @counter_in(@row(rows, clock), i) == max(@counter_in(ours, i), @counter_in(theirs, i))
    }
}

// Whether each counter is the larger of its old value and the given one. Unless the work is done,
// it may still have its old value instead. A stray's row is left alone.
pub spec fn Format.is_raised(
  self,
  row: [u64],
  before: [u64],
  counters: [u64],
  is_done: Bool,
) -> Bool {
  if not @is_packed(before) { return row == before and not is_done }
  @is_packed(row) and every i in 0..counters.size {
    @counter_in(row, i) == max(@counter_in(before, i), counters[i])
      or (not is_done and @counter_in(row, i) == @counter_in(before, i))
  }
}
