// Packs and unpacks one clock in vector code, with no loop.
//
// A window is eight copies in a row, and the last one overlaps the one before it unless the copies
// come out even. A row is loaded as eight words, which run on into the rows after it, and tables
// say how its words are dealt out to a window's copies and gathered from them.

import ./lanes { Width, stray_mark }
import ./layout { Layout, Shift }

pub const fewest_copies = 8
const most_copies = 32

pub type Vector = [u64; 8]
type Index = Int where 0 <= it < 8

// `inner` has the windows that start at copies 0, 8 and 16, and `last` has the last eight copies.
pub type Windows { width: Width, words: Size, max_offset: u64, inner: [Window; 3], last: Window }

type Window {
  // These have an item for each copy.
  words: [Index; 8] = [0; 8],
  shifts: [Shift; 8] = [0; 8],
  base: Vector = [0; 8],
  partners: [[Index; 8]; 3] = [[0; 8]; 3],  // The copy 1, 2 and 4 along, if it has the same word.

  // These have an item for each word.
  leaders: [Index; 8] = [0; 8],  // Its first copy in the window.
  is_used: Vector = [0; 8],      // All ones if it has any.
}

pub Windows is Equal
pub Window is Equal

// Returns none if the clocks are too short or too long for windows. No base plus a full lane may
// pass the largest u64.
pub fn Windows.new(layout: Layout, base: [u64]) -> Box<Windows>? {
  if not fewest_copies <= base.size <= most_copies or layout.words > 8 { return none }

  var windows = Box.of(Windows {
    width: layout.width,
    words: layout.words,
    max_offset: layout.width.max_offset(),
    inner: [Window {}; 3],
    last: Window.new(layout, base, base.size - 8),
  })

  for n in 0..(base.size - 1) / 8 { windows.inner[n] = Window.new(layout, base, 8 * n) }
  windows
}

fn Window.new(layout: Layout, base: [u64], first_copy: Size) -> Window {
  var window = Window {}
  for k in reverse 0..8 {
    word = layout.word_of(first_copy + k)
    window.words[k] = word
    window.shifts[k] = layout.shift_of(first_copy + k)
    window.base[k] = base[first_copy + k]
    window.leaders[word] = k
    window.is_used[word] = u64.max_value()
    for step in 0..3 {
      along = k + (1 << step)
      window.partners[step][k] = if along < 8 and window.words[along] == word { along } else { k }
    }
  }

  window
}

// Returns false for a stray, or for a row that's too near the end to be loaded.
pub simd fn Windows.unpack(self, rows: [u64], clock: Size, edit counters: [u64]) -> Bool {
  require counters.size >= fewest_copies

  @each_unpacked(rows, clock, counters.size, (first_copy, ours) => {
    for k in 0..8 { counters[first_copy + k] = ours[k] }
  })
}

// Says whether a row has a counter that's less than one of these, and whether it has a greater one.
// Returns none where `unpack` returns false.
pub simd fn Windows.compare(self, rows: [u64], clock: Size, counters: [u64]) -> (Bool, Bool)? {
  require counters.size >= fewest_copies

  var lacking = [u64(0); 8], extra = [u64(0); 8]
  is_done = @each_unpacked(rows, clock, counters.size, (first_copy, ours) => {
    for k in 0..8 {
      larger = max(ours[k], counters[first_copy + k])
      lacking[k] |= larger ^ ours[k]
      extra[k] |= larger ^ counters[first_copy + k]
    }
  })

  if is_done { (has_above(lacking, 0), has_above(extra, 0)) } else { none }
}

// Returns a row and some more words, or none if the counters don't all fit.
pub simd fn Windows.pack(self, counters: [u64]) -> Vector? {
  require counters.size >= fewest_copies

  // A counter that's below the base wraps around to more than a lane holds.
  @packed(counters, (counter, base) => counter -% base)
}

// Merges counters into a row. Returns false, and changes nothing, if they don't all fit or where
// `unpack` returns false.
pub simd fn Windows.raise(self, edit rows: [u64], clock: Size, counters: [u64]) -> Bool {
  require counters.size >= fewest_copies

  // A counter that's below the base can't raise anything, just as an offset of 0 can't.
  theirs = @packed(counters, (counter, base) => max(counter, base) - base) else return false
  start = clock * @words
  if start > rows.size - 8 or rows[start] >= stray_mark { return false }

  if @words == 1 {
    rows[start] = @width.larger(rows[start], theirs[0])
  } else if @words == 2 {
    for k in 0..2 { rows[start + k] = @width.larger(rows[start + k], theirs[k]) }
  } else if @words <= 4 {
    for k in 0..4 { rows[start + k] = @width.larger(rows[start + k], theirs[k]) }
  } else {
    for k in 0..8 { rows[start + k] = @width.larger(rows[start + k], theirs[k]) }
  }

  true
}

// Calls `use` with each window's first copy and its counters.
inline fn Windows.each_unpacked(
  self,
  rows: [u64],
  clock: Size,
  copies: Size,
  use: fn(Size, Vector),
) -> Bool {
  require copies >= fewest_copies

  start = clock * @words
  if start > rows.size - 8 or rows[start] >= stray_mark { return false }

  // Loading fewer words often saves fetching the next line of memory too.
  var row = [rows[start]; 8]
  if @words > 4 {
    for k in 0..8 { row[k] = rows[start + k] }
  } else if @words > 2 {
    for k in 0..8 { row[k] = rows[start + k % 4] }
  } else if @words > 1 {
    for k in 0..8 { row[k] = rows[start + k % 2] }
  }

  @each_window(copies, (window, first_copy) => {
    var counters = [u64(0); 8]
    for k in 0..8 { counters[k] = row[window.words[k]] }
    for k in 0..8 {
      // This never wraps, since the base leaves room for a full lane.
      counters[k] = window.base[k] +% ((counters[k] >> window.shifts[k]) & @max_offset)
    }

    use(first_copy, counters)
  })

  true
}

inline fn Windows.packed(self, counters: [u64], offset: fn(u64, u64) -> u64) -> Vector? {
  require counters.size >= fewest_copies

  var row = [u64(0); 8], all_offsets = [u64(0); 8]
  @each_window(counters.size, (window, first_copy) => {
    var fields = [u64(0); 8]
    for k in 0..8 {
      found = offset(counters[first_copy + k], window.base[k])
      all_offsets[k] |= found
      fields[k] = found <<% window.shifts[k]
    }

    if @words > 1 { fields = window.gathered(fields) }
    for k in 0..8 { row[k] |= fields[k] }
  })

  if has_above(all_offsets, @max_offset) { return none }
  if @words == 1 {
    var word = u64(0)
    for k in 0..8 { word |= row[k] }
    row = [word; 8]
  }

  row
}

inline fn Windows.each_window(self, copies: Size, use: fn(Window, Size)) {
  require copies >= fewest_copies

  use(@last, copies - 8)
  if copies <= 8 { return }
  use(@inner[0], 0)
  if copies <= 16 { return }
  use(@inner[1], 8)
  if copies <= 24 { return }
  use(@inner[2], 16)
}

// Joins the fields of the copies that share a word, and returns the words.
inline fn Window.gathered(self, fields: Vector) -> Vector {
  var joined = copy fields, moved = [u64(0); 8]
  for step in 0..3 {
    for k in 0..8 { moved[k] = joined[@partners[step][k]] }
    for k in 0..8 { joined[k] |= moved[k] }
  }

  for k in 0..8 { moved[k] = joined[@leaders[k]] & @is_used[k] }
  moved
}

inline fn has_above(vector: Vector, limit: u64) -> Bool {
  var found = u32(0)
  for k in 0..8 {
    found |= if vector[k] > limit { u32(1) << k } else { 0 }
  }

  found != 0
}
