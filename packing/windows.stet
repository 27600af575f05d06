// Packs and unpacks one clock in vector code, with no loop.
//
// A window is eight copies in a row, and the last one overlaps the one before it unless the copies
// come out even. A row is loaded as eight words, which run on into the rows after it, and tables
// say how its words are dealt out to a window's copies and gathered from them.

part proofs/windows

import ./chunks { chunk_of, is_same_but }
import ./lanes { Width, stray_mark }
import ./layout as layouts { Layout, Shift, item_or_zero, raising_offsets, wrapped_offsets }

pub const fewest_copies = 8
const most_copies = 32

pub type Vector = [u64; 8]
type Index = Int where 0 <= it < 8

// `inner` has the windows that start at copies 0, 8 and 16, and `last` has the last eight copies.
pub type Windows {
  pub readonly width: Width,
  pub readonly words: Size,
  pub readonly base: List<u64>,  // Only the claims read this.
  max_offset: u64,
  inner: [Window; 3],
  last: Window,
}
  claim 1 <= @words <= 8 and @max_offset == @width.max_offset()
  claim fewest_copies <= @base.size <= min(most_copies, @words * @width.lanes)
  claim every i in 0..@base.size { @base[i] + @max_offset <= u64.max_value() }
  claim @last.matches(Layout { width: @width, words: @words }, @base, @base.size - 8)
  claim every n in 0..3 {
    if 8 * n + 8 < @base.size {
      @inner[n].matches(Layout { width: @width, words: @words }, @base, 8 * n)
    }
  }

type Window {
  // These have an item for each copy.
  words: [Index; 8] = [0; 8],
  shifts: [Shift; 8] = [0; 8],
  base: Vector = [0; 8],
  partners: [[Index; 8]; 3] = [[0; 8]; 3],  // The copy 1, 2 and 4 along, if it has the same word.

  // These have an item for each word.
  leaders: [Index; 8] = [0; 8],  // Its first copy in the window.
  is_used: Vector = [0; 8],      // All ones if it has any.
}

pub Windows is Equal
pub Window is Equal

// Returns none if the clocks are too short or too long for windows.
pub fn Windows.new(layout: Layout, base: [u64]) -> Box<Windows>? {
  proved require base.size <= layout.words * layout.width.lanes
  proved require every i in 0..base.size { base[i] + layout.width.max_offset() <= u64.max_value() }

  claim if result is some(windows) { windows.is_for(layout, base) }

  if not fewest_copies <= base.size <= most_copies or layout.words > 8 { return none }

  var inner = [Window {}; 3]
  for n in 0..(base.size - 1) / 8 { inner[n] = Window.new(layout, base, 8 * n) }

  Box.of(Windows {
    width: layout.width,
    words: layout.words,
    base: copy base,
    max_offset: layout.width.max_offset(),
    inner,
    last: Window.new(layout, base, base.size - 8),
  })
}

pub spec fn Windows.is_for(self, layout: Layout, base: [u64]) -> Bool {
  @width == layout.width and @words == layout.words and @base == base
}

fn Window.new(layout: Layout, base: [u64], first_copy: Size) -> Window {
  claim result.matches(layout, base, first_copy)

  var window = Window {}
  for k in reverse 0..8 {
    invariant k == 8 or first_copy + 8 <= base.size
    invariant every j in k..8 { window.has_partners(j) }
    invariant every w in 0..8 { window.has_leader(w, k) }

    word = layout.word_of(first_copy + k)
    window.words[k] = word
    window.shifts[k] = layout.shift_of(first_copy + k)
    window.base[k] = base[first_copy + k]
    window.leaders[word] = k
    window.is_used[word] = u64.max_value()
    for step in 0..3 {
      along = k + (1 << step)
      window.partners[step][k] = if along < 8 and window.words[along] == word { along } else { k }
    }
  }

  window
}

// Returns false for a stray, or for a row that's too near the end to be loaded.
pub simd fn Windows.unpack(self, rows: [u64], clock: Size, edit counters: [u64]) -> Bool {
  require counters.size >= fewest_copies
  proved require counters.size == @base.size

  spec row = chunk_of(rows, clock, @words)
  claim if result {
    row.size > 0
      and row[0] < stray_mark
      and every i in 0..counters.size { counters[i] == @base[i] + @layout().stored(row, i) }
  }

  @each_unpacked(rows, clock, counters.size, (first_copy, ours) => {
    for k in 0..8 { counters[first_copy + k] = ours[k] }
  })
}

// Says whether a row has a counter that's less than one of these, and whether it has a greater one.
// Returns none where `unpack` returns false.
pub simd fn Windows.compare(self, rows: [u64], clock: Size, counters: [u64]) -> (Bool, Bool)? {
  require counters.size >= fewest_copies
  proved require counters.size == @base.size

  spec row = chunk_of(rows, clock, @words)
  claim if result is some(found) {
    row.size > 0
      and row[0] < stray_mark
      and found.0
        == (any i in 0..counters.size { @base[i] + @layout().stored(row, i) < counters[i] })
      and found.1
        == (any i in 0..counters.size { @base[i] + @layout().stored(row, i) > counters[i] })
  }

  var lacking = [u64(0); 8], extra = [u64(0); 8]
  is_done = @each_unpacked(rows, clock, counters.size, (first_copy, ours) => {
    note_differences(ours, counters, first_copy, edit lacking, edit extra)
  })

  if is_done { (has_above(lacking, 0), has_above(extra, 0)) } else { none }
}

// Returns a row and some more words, or none if the counters don't all fit.
pub simd fn Windows.pack(self, counters: [u64]) -> Vector? {
  require counters.size >= fewest_copies
  proved require counters.size == @base.size

  spec offsets = wrapped_offsets(counters, @base)
  claim (result is not none) == every i in 0..offsets.size { offsets[i] <= @width.max_offset() }
  claim if result is some(row) {
    every at in 0..@words { @layout().is_word_of(row[at], at, offsets) }
  }

  // A counter that's below the base wraps around to more than a lane holds.
  @packed(counters, (counter, base) => counter -% base, proof_only(offsets))
}

// Merges counters into a row. Returns false, and changes nothing, if they don't all fit or where
// `unpack` returns false.
pub simd fn Windows.raise(self, edit rows: [u64], clock: Size, counters: [u64]) -> Bool {
  require counters.size >= fewest_copies
  proved require counters.size == @base.size

  spec before = chunk_of(old rows, clock, @words)
  spec offsets = raising_offsets(counters, @base)
  claim if result { before.size > 0 and before[0] < stray_mark } else { rows == old rows }
  claim if result { is_same_but(rows, old rows, clock, @words) }
  claim if result and @layout().is_clean(before) {
    @layout().is_raised(chunk_of(rows, clock, @words), before, offsets, true)
  }

  // A counter that's below the base can't raise anything, just as an offset of 0 can't.
  theirs = @packed(counters, (counter, base) => max(counter, base) - base, proof_only(offsets))
    else return false
  start = clock * @words
  if start > rows.size - 8 or rows[start] >= stray_mark { return false }

  if @words == 1 {
    raise_words(@width, 1, edit rows, start, theirs)
  } else if @words == 2 {
    raise_words(@width, 2, edit rows, start, theirs)
  } else if @words <= 4 {
    raise_words(@width, 4, edit rows, start, theirs)
  } else {
    raise_words(@width, 8, edit rows, start, theirs)
  }

  proof row_is_raised(@layout(), rows, old rows, clock, theirs, offsets)
  true
}

inline fn raise_words(width: Width, count: Size, edit rows: [u64], start: Size, theirs: Vector) {
  require count <= 8, start + count <= rows.size

  claim every at in 0..rows.size {
    rows[at]
      == if start <= at < start + count {
        width.larger((old rows)[at], theirs[at - start])
      } else {
        (old rows)[at]
      }
  }

  for k in 0..count { rows[start + k] = width.larger(rows[start + k], theirs[k]) }
}

// Calls `use` with each window's first copy and its counters.
inline fn Windows.each_unpacked(
  self,
  rows: [u64],
  clock: Size,
  copies: Size,
  use: fn(Size, Vector),
) -> Bool {
  require copies >= fewest_copies
  proved require copies == @base.size

  start = clock * @words
  if start > rows.size - 8 or rows[start] >= stray_mark { return false }

  row = @load(rows, start)
  proof chunks.chunk_is_slice(rows, clock, @words)
  stored: ProofOnly<List<u64>> = proof_only(chunk_of(rows, clock, @words))
  @each_window(copies, (window, first_copy) => {
    use(first_copy, @unpacked(window, row, stored, first_copy))
  })

  true
}

// Loading fewer words often saves fetching the next line of memory too.
inline fn Windows.load(self, rows: [u64], start: Size) -> Vector {
  require start + 8 <= rows.size

  claim every k in 0..@words { result[k] == rows[start + k] }

  var row = [rows[start]; 8]
  if @words > 4 {
    for k in 0..8 { row[k] = rows[start + k] }
  } else if @words > 2 {
    for k in 0..8 { row[k] = rows[start + k % 4] }
  } else if @words > 1 {
    for k in 0..8 { row[k] = rows[start + k % 2] }
  }

  row
}

// Returns a window's counters, given the loaded words of the row `stored`.
inline fn Windows.unpacked(
  self,
  window: Window,
  row: Vector,
  stored: ProofOnly<List<u64>>,
  first_copy: Size,
) -> Vector {
  proved require window.matches(@layout(), @base, first_copy) and first_copy + 8 <= @base.size
  proved require stored.size == @words and every k in 0..@words { row[k] == stored[k] }

  claim every i in first_copy..first_copy + 8 {
    result[i - first_copy] == @base[i] + @layout().stored(stored, i)
  }

  var counters = [u64(0); 8]
  for k in 0..8 { counters[k] = row[window.words[k]] }
  for k in 0..8 {
    invariant every j in 0..k {
      counters[j] == @base[first_copy + j] + @layout().stored(stored, first_copy + j)
    }

    prove window.has_place(@layout(), @base, first_copy, k)
    proof layouts.word_of_copy(@layout(), stored, first_copy + k)

    // This never wraps, since the base leaves room for a full lane.
    counters[k] = window.base[k] +% ((counters[k] >> window.shifts[k]) & @max_offset)
  }

  counters
}

// Makes `lacking` nonzero if one of our counters is less than theirs, and `extra` if one is
// greater.
inline fn note_differences(
  ours: Vector,
  theirs: [u64],
  first_copy: Size,
  edit lacking: Vector,
  edit extra: Vector,
) {
  require first_copy + 8 <= theirs.size

  claim is_within(lacking, 0)
    == (is_within(old lacking, 0)
      and every i in first_copy..first_copy + 8 { ours[i - first_copy] >= theirs[i] })
  claim is_within(extra, 0)
    == (is_within(old extra, 0)
      and every i in first_copy..first_copy + 8 { ours[i - first_copy] <= theirs[i] })

  for k in 0..8 {
    invariant every j in 0..8 {
      (lacking[j] == 0) == ((old lacking)[j] == 0 and (j >= k or ours[j] >= theirs[first_copy + j]))
    }

    invariant every j in 0..8 {
      (extra[j] == 0) == ((old extra)[j] == 0 and (j >= k or ours[j] <= theirs[first_copy + j]))
    }

    larger = max(ours[k], theirs[first_copy + k])
    lacking[k] |= larger ^ ours[k]
    extra[k] |= larger ^ theirs[first_copy + k]
  }
}

// `offsets` has what `offset` gives for each counter and its base.
inline fn Windows.packed(
  self,
  counters: [u64],
  offset: fn(u64, u64) -> u64,
  offsets: ProofOnly<List<u64>>,
) -> Vector? {
  require counters.size >= fewest_copies
  proved require counters.size == @base.size and offsets.size == @base.size
  proved require every i in 0..offsets.size { offsets[i] == offset(counters[i], @base[i]) }

  claim (result is not none) == fits(offsets, @max_offset)
  claim if result is some(row) {
    every at in 0..8 { @layout().is_word_of(row[at], @word_at(at), offsets) }
  }

  var row = [u64(0); 8], all_offsets = [u64(0); 8]
  proof zero_is_part(@width, offsets)
  @each_window(counters.size, (window, first_copy) => {
    var found = [u64(0); 8]
    for k in 0..8 { found[k] = offset(counters[first_copy + k], window.base[k]) }
    @draft(window, found, edit row, edit all_offsets, offsets, first_copy)
  })

  if has_above(all_offsets, @max_offset) { return none }
  prove every i in 0..offsets.size { @has_drafted(row, i, offsets) }
  if @words == 1 {
    var word = u64(0)
    for k in 0..8 {
      invariant every j in 0..k { covers(@width, word, row[j], 0, offsets) }

      proof parts_join(@width, word, row[k], 0, offsets)
      word |= row[k]
    }

    proof parts_make_word(@layout(), word, 0, offsets)
    row = [word; 8]
  } else {
    prove every at in 0..8 { @layout().is_word_of(row[at], at, offsets) } by {
      parts_make_word(@layout(), row[at], at, offsets)
    }
  }

  row
}

// Adds a window's offsets, which are `found`, to a row that's being packed.
inline fn Windows.draft(
  self,
  window: Window,
  found: Vector,
  edit row: Vector,
  edit all_offsets: Vector,
  offsets: ProofOnly<List<u64>>,
  first_copy: Size,
) {
  proved require window.matches(@layout(), @base, first_copy)
  proved require offsets.size == @base.size and first_copy + 8 <= offsets.size
  proved require every k in 0..8 { found[k] == offsets[first_copy + k] }
  proved require if fits(offsets, @max_offset) { @is_draft(row, offsets) }

  claim is_within(all_offsets, @max_offset)
    == (is_within(old all_offsets, @max_offset)
      and every i in first_copy..first_copy + 8 { offsets[i] <= @max_offset })
  claim if fits(offsets, @max_offset) { @is_draft(row, offsets) }
  claim if fits(offsets, @max_offset) {
    every i in 0..offsets.size {
      if first_copy <= i < first_copy + 8 or @has_drafted(old row, i, offsets) {
        @has_drafted(row, i, offsets)
      }
    }
  }

  spec is_fit = fits(offsets, @max_offset)
  var fields = [u64(0); 8]
  for k in 0..8 {
    invariant if is_fit {
      every j in 0..k {
        is_part(@width, fields[j], window.words[j], offsets)
          and has_copy(@width, fields[j], first_copy + j, offsets)
      }
    }

    prove window.has_place(@layout(), @base, first_copy, k)
    proof lanes.union_fits(@width, all_offsets[k], found[k])
    proof if is_fit { field_is_part(@width, first_copy + k, offsets) }
    all_offsets[k] |= found[k]
    fields[k] = found[k] <<% window.shifts[k]
  }

  prove every k in 0..8 {
    window.words[k] == (first_copy + k) / @width.lanes and window.words[k] < @words
  }

  if @words > 1 { fields = @gathered(window, fields, offsets, first_copy) }
  prove if is_fit {
    every k in 0..8 { @has_drafted(fields, first_copy + k, offsets) }
  }

  for k in 0..8 { row[k] |= fields[k] }
  proof if is_fit { drafts_join(self, row, old row, fields, offsets) }
}

inline fn Windows.each_window(self, copies: Size, use: fn(Window, Size)) {
  require copies >= fewest_copies

  use(@last, copies - 8)
  if copies <= 8 { return }
  use(@inner[0], 0)
  if copies <= 16 { return }
  use(@inner[1], 8)
  if copies <= 24 { return }
  use(@inner[2], 16)
}

// Joins the fields of the copies that share a word, and returns the words.
inline fn Windows.gathered(
  self,
  window: Window,
  fields: Vector,
  offsets: ProofOnly<List<u64>>,
  first_copy: Size,
) -> Vector {
  proved require window.matches(@layout(), @base, first_copy) and offsets.size == @base.size

  spec is_fit = window.has_joined(@width, fields, 1, offsets, first_copy)
  claim if is_fit {
    every k in 0..8 {
      is_part(@width, result[k], k, offsets)
        and has_copy(@width, result[window.words[k]], first_copy + k, offsets)
    }
  }

  var joined = copy fields, moved = [u64(0); 8]
  for step in 0..3 {
    spec before = joined
    for k in 0..8 { moved[k] = joined[window.partners[step][k]] }
    for k in 0..8 { joined[k] |= moved[k] }
    proof if is_fit {
      reach_doubles(self, window, joined, before, step, offsets, first_copy)
    }
  }

  for k in 0..8 { moved[k] = joined[window.leaders[k]] & window.is_used[k] }
  proof if is_fit {
    leaders_have_words(self, window, moved, joined, offsets, first_copy)
  }

  moved
}

inline fn has_above(vector: Vector, limit: u64) -> Bool {
  claim result == not is_within(vector, limit)

  var found = u32(0)
  for k in 0..8 {
    found |= if vector[k] > limit { u32(1) << k } else { 0 }
  }

  found != 0
}
