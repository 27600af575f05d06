// A layout and a base, with tables that say where each copy's offset is, so that a call on one
// clock has little to work out.
//
// Such a call mostly waits for its row to come from memory. The processor overlaps those waits for
// as many calls as fit its window of instructions, so each instruction that's saved here counts.

import ./lanes { stray_mark }
import ./layout { Layout, Shift }
import ./windows { Vector, Windows, fewest_copies }

// Where a copy's offset is in a row. Adding `unit` to its word adds 1 to it.
pub data Place { word: Size, shift: Shift, unit: u64 }

pub type Format {
  pub readonly layout: Layout,
  pub readonly base: List<u64>,
  pub readonly places: List<Place>,
  pub readonly max_offset: u64,
  pub readonly misfit_bits: u64,  // A word that has one of these has overflowed, or is a stray's.
  row_mask: Vector,               // All ones for each of a row's words, and 0 for those after it.
  windows: Box<Windows>? = none,
}

// Lowers the base where a full lane would pass the largest u64. So no offset stands for a counter
// that has wrapped, and a counter below the base wraps to more than a lane holds.
pub fn Format.new(layout: Layout, base: [u64]) -> Format {
  require base.size <= layout.lanes()

  width = layout.width
  lowered = base.map(low => min(low, u64.max_value() - width.max_offset()))
  var row_mask = [u64(0); 8]
  row_mask.first_items(layout.words).fill(u64.max_value())
  Format {
    layout,
    base: lowered,
    places: List.filled_by(base.size, i => {
      shift = layout.shift_of(i)
      Place { word: layout.word_of(i), shift, unit: u64(1) << shift }
    }),
    max_offset: width.max_offset(),
    misfit_bits: width.guards | stray_mark,
    row_mask,
  }
}

// Makes the calls that take a list of counters faster, for 2 KB of tables. Their answers are the
// same.
pub fn Format.add_windows(edit self) {
  if @windows is none { @windows = Windows.new(@layout, @base) }
}

pub inline fn Format.counter(self, row: [u64], copy_number: Size) -> u64 {
  place = @places[copy_number]
  @base[copy_number] + ((row[place.word] >> place.shift) & @max_offset)
}

// Adds 1 to a counter of the row at `start`. Returns false, and changes nothing, if its lane is
// full or the row is a stray's.
pub inline fn Format.increment(self, edit rows: [u64], start: Size, copy_number: Size) -> Bool {
  place = @places[copy_number]
  edit word = rows[start + place.word]
  incremented = word + place.unit
  if incremented & @misfit_bits != 0 { return false }
  word = incremented
  true
}

// Says whether clock a has an offset that's less than clock b's, and whether it has a greater one.
// Returns none if either is a stray.
pub inline fn Format.compare(self, rows: [u64], a: Size, b: Size) -> (Bool, Bool)? {
  if @layout.words == 1 { return @compare_words(rows, a, b, 1) }
  if @layout.words == 2 { return @compare_words(rows, a, b, 2) }
  found = if @layout.words <= 4 {
    @compare_vectors<4>(rows, a, b)
  } else {
    @compare_vectors<8>(rows, a, b)
  }

  found else @compare_words(rows, a, b, @layout.words)
}

// Gives a clock the edits of another. Returns false, and changes nothing, if either is a stray.
pub inline fn Format.merge(self, edit rows: [u64], clock: Size, other: Size) -> Bool {
  if @layout.words == 1 { return @merge_words(edit rows, clock, other, 1) }
  if @layout.words == 2 { return @merge_words(edit rows, clock, other, 2) }
  is_merged = if @layout.words <= 4 {
    @merge_vectors<4>(edit rows, clock, other)
  } else {
    @merge_vectors<8>(edit rows, clock, other)
  }

  is_merged or @merge_words(edit rows, clock, other, @layout.words)
}

// Returns false for a stray.
pub inline fn Format.unpack(self, rows: [u64], clock: Size, edit counters: [u64]) -> Bool {
  if counters.size >= fewest_copies and @windows is some(windows) {
    if windows.unpack(rows, clock, edit counters) { return true }
  }

  @unpack_each(rows.chunk(clock, @layout.words), edit counters)
}

// Says whether a row has a counter that's less than one of these, and whether it has a greater one.
// Returns none for a stray.
pub inline fn Format.compare_to(self, rows: [u64], clock: Size, counters: [u64]) -> (Bool, Bool)? {
  if counters.size >= fewest_copies and @windows is some(windows) {
    if windows.compare(rows, clock, counters) is some(found) { return found }
  }

  @compare_each(rows.chunk(clock, @layout.words), counters)
}

// Writes counters to a row. Returns false, and changes nothing, if they don't all fit.
pub inline fn Format.pack(self, counters: [u64], edit row: [u64]) -> Bool {
  if counters.size >= fewest_copies and @windows is some(windows) {
    packed = windows.pack(counters) else return false
    for at, edit word in row { word = packed[at] }
    return true
  }

  if row.size > 1 { return @pack_each(counters, edit row) }
  var word = u64(0)
  for i, counter in counters {
    offset = counter -% @base[i]  // One that's below the base wraps to more than a lane holds.
    if offset > @max_offset { return false }
    word |= offset <<% @places[i].shift
  }

  row[0] = word
  true
}

// Like `pack`, for a new row at the end.
pub inline fn Format.append(self, counters: [u64], edit rows: List<u64>) -> Bool {
  start = rows.size
  for _ in 0..@layout.words { rows.push(0) }
  if @pack(counters, edit rows[start..]) { return true }
  rows.truncate(start)
  false
}

// Merges counters into a row. Returns false for a stray, or if they don't all fit, and then some
// may have been merged.
pub inline fn Format.raise(self, edit rows: [u64], clock: Size, counters: [u64]) -> Bool {
  if counters.size >= fewest_copies and @windows is some(windows) {
    if windows.raise(edit rows, clock, counters) { return true }
  }

  @raise_each(edit rows.chunk(clock, @layout.words), counters)
}

inline fn Format.compare_words(self, rows: [u64], a: Size, b: Size, words: Size) -> (Bool, Bool)? {
  (row_a, row_b) = (rows.chunk(a, words), rows.chunk(b, words))
  if (row_a[0] | row_b[0]) >= stray_mark { return none }
  (@layout.is_behind(row_a, row_b), @layout.is_behind(row_b, row_a))
}

inline fn Format.merge_words(
  self,
  edit rows: [u64],
  clock: Size,
  other: Size,
  words: Size,
) -> Bool {
  (start, other_start) = (clock * words, other * words)
  if (rows[start] | rows[other_start]) >= stray_mark { return false }
  for at in 0..words {
    rows[start + at] = @layout.width.larger(rows[start + at], rows[other_start + at])
  }

  true
}

// Loads each row as a vector of n words, along with any that follow it. Returns none for a stray,
// or a row that can't be loaded so.
simd fn Format.compare_vectors<n>(self, rows: [u64], a: Size, b: Size) -> (Bool, Bool)? {
  (start_a, start_b) = (a * @layout.words, b * @layout.words)
  if @layout.words > n or start_a > rows.size - n or start_b > rows.size - n { return none }
  if (rows[start_a] | rows[start_b]) >= stray_mark { return none }

  var a_behind = u32(0), b_behind = u32(0)
  for k in 0..n {
    behind = @layout.width.behind(rows[start_a + k], rows[start_b + k]) & @row_mask[k]
    a_behind |= if behind != 0 { u32(1) << k } else { 0 }
  }

  for k in 0..n {
    behind = @layout.width.behind(rows[start_b + k], rows[start_a + k]) & @row_mask[k]
    b_behind |= if behind != 0 { u32(1) << k } else { 0 }
  }

  (a_behind != 0, b_behind != 0)
}

simd fn Format.merge_vectors<n>(self, edit rows: [u64], clock: Size, other: Size) -> Bool {
  (start, other_start) = (clock * @layout.words, other * @layout.words)
  if @layout.words > n or start > rows.size - n or other_start > rows.size - n { return false }
  if (rows[start] | rows[other_start]) >= stray_mark { return false }

  var theirs = [u64(0); n]
  for k in 0..n { theirs[k] = rows[other_start + k] & @row_mask[k] }
  for k in 0..n {
    rows[start + k] = @layout.width.larger(rows[start + k], theirs[k])
  }

  true
}

inline fn Format.unpack_each(self, row: [u64], edit counters: [u64]) -> Bool {
  if row[0] >= stray_mark { return false }
  if row.size > 1 {
    @layout.unpack(row, @base, edit counters)
  } else {
    for i, edit counter in counters { counter = @counter(row, i) }
  }

  true
}

fn Format.compare_each(self, row: [u64], counters: [u64]) -> (Bool, Bool)? {
  if row[0] >= stray_mark { return none }
  if row.size > 1 { return @layout.compare_to(row, @base, counters) }

  var is_behind = false, is_ahead = false
  for i, counter in counters {
    ours = @counter(row, i)
    is_behind |= ours < counter
    is_ahead |= ours > counter
  }

  (is_behind, is_ahead)
}

fn Format.pack_each(self, counters: [u64], edit row: [u64]) -> Bool {
  for i, counter in counters {
    if counter -% @base[i] > @max_offset { return false }
  }

  @layout.pack(counters, @base, edit row)
}

fn Format.raise_each(self, edit row: [u64], counters: [u64]) -> Bool {
  row[0] < stray_mark and @layout.raise(counters, @base, edit row)
}

// Whether the tables are the ones that the layout and the base give. This is never compiled.
pub spec fn Format.is_consistent(self) -> Bool {
  @base.size <= @layout.lanes()
    and Format { ..self, windows: none } == Format.new(@layout, @base)
    and (@windows is none or @windows == Windows.new(@layout, @base))
}
