// How the fields of a window's copies come together in a row's words.

part of windows

spec fn Windows.layout(self) -> Layout { Layout { width: @width, words: max(@words, 1) } }

// Whether the tables are those for the eight copies from `first_copy`.
spec fn Window.matches(self, layout: Layout, base: [u64], first_copy: Int) -> Bool {
  opaque
  0 <= first_copy <= base.size - 8
    and (every k in 0..8 { @has_place(layout, base, first_copy, k) })
    and (every k in 0..8 { @has_partners(k) })
    and every word in 0..8 { @has_leader(word, 0) }
}

spec fn Window.has_place(self, layout: Layout, base: [u64], first_copy: Int, k: Int) -> Bool {
  0 <= k < 8
    and @words[k] == (first_copy + k) / layout.width.lanes
    and @shifts[k] == (first_copy + k) % layout.width.lanes * layout.width.bits
    and @base[k] == item_or_zero(base, first_copy + k)
}

spec fn Window.has_partners(self, k: Int) -> Bool {
  0 <= k < 8
    and @partners[0][k] == @partner(k, 1)
    and @partners[1][k] == @partner(k, 2)
    and @partners[2][k] == @partner(k, 4)
}

spec fn Window.partner(self, k: Int, distance: Int) -> Int {
  if 0 <= k <= k + distance < 8 and @words[k + distance] == @words[k] { k + distance } else { k }
}

// Whether a word's leader is the first of its copies from k = `start` on.
spec fn Window.has_leader(self, word: Int, start: Int) -> Bool {
  0 <= word < 8
    and 0 <= start
    and if @is_used[word] == 0 {
      every k in start..8 { @words[k] != word }
    } else {
      @is_used[word] == u64.max_value()
        and start <= @leaders[word]
        and @words[@leaders[word]] == word
        and every k in start..@leaders[word] { @words[k] != word }
    }
}

// The copies that share a word are next to each other.
proof fn words_are_in_order(window: Window, layout: Layout, base: [u64], first_copy: Int) {
  require window.matches(layout, base, first_copy)

  claim every j in 0..8 {
    every k in 0..j { window.words[k] <= window.words[j] }
  }
}

// Whether each lane of a word is empty, or has the offset that belongs there in word `at`.
spec fn is_part(width: Width, word: u64, at: Int, offsets: [u64]) -> Bool {
  opaque
  width.is_clean(word) and every lane in 0..width.lanes {
    width.lane(word, lane) == 0
      or width.lane(word, lane) == item_or_zero(offsets, at * width.lanes + lane)
  }
}

// Whether a copy's lane has its offset.
spec fn has_copy(width: Width, word: u64, i: Int, offsets: [u64]) -> Bool {
  opaque
  width.lane(word, i % width.lanes) == item_or_zero(offsets, i)
}

// Whether `word` has the offsets of all the copies of word `at` that `other` has.
spec fn covers(width: Width, word: u64, other: u64, at: Int, offsets: [u64]) -> Bool {
  every i in 0..offsets.size {
    if i / width.lanes == at and has_copy(width, other, i, offsets) {
      has_copy(width, word, i, offsets)
    }
  }
}

proof fn zero_is_part(width: Width, offsets: [u64]) {
  claim every at in 0..8 { is_part(width, 0, at, offsets) }
}

proof fn field_is_part(width: Width, i: Int, offsets: [u64]) {
  require 0 <= i < offsets.size, offsets[i] <= width.max_offset()

  spec field = offsets[i] <<% (i % width.lanes * width.bits)
  claim is_part(width, field, i / width.lanes, offsets) and has_copy(width, field, i, offsets)

  lanes.shifted_to_lane(width, offsets[i], i % width.lanes)
}

proof fn union_of_alike(a: u64, b: u64) {
  claim if a == 0 or b == 0 or a == b { a | b == max(a, b) }
}

proof fn parts_join(width: Width, a: u64, b: u64, at: Int, offsets: [u64]) {
  require is_part(width, a, at, offsets), is_part(width, b, at, offsets)

  claim is_part(width, a | b, at, offsets)
  claim covers(width, a | b, a, at, offsets) and covers(width, a | b, b, at, offsets)

  lanes.union_matches_lanes(width, a, b)
  prove every lane in 0..width.lanes {
    width.lane(a | b, lane) == max(width.lane(a, lane), width.lane(b, lane))
  } by {
    union_of_alike(width.lane(a, lane), width.lane(b, lane))
  }
}

proof fn parts_make_word(layout: Layout, word: u64, at: Int, offsets: [u64]) {
  require 0 <= at, is_part(layout.width, word, at, offsets)
  require every i in 0..offsets.size {
    if i / layout.width.lanes == at { has_copy(layout.width, word, i, offsets) }
  }

  claim layout.is_word_of(word, at, offsets)
}

// While a row of one word is being packed, all eight items are parts of that word.
spec fn Windows.word_at(self, k: Int) -> Int {
  if @words == 1 { 0 } else { k }
}

spec fn Windows.is_draft(self, row: Vector, offsets: [u64]) -> Bool {
  every k in 0..8 { is_part(@width, row[k], @word_at(k), offsets) }
}

// Whether a draft has a copy's offset.
spec fn Windows.has_drafted(self, row: Vector, i: Int, offsets: [u64]) -> Bool {
  opaque
  any k in 0..8 {
    @word_at(k) == i / @width.lanes and has_copy(@width, row[k], i, offsets)
  }
}

spec fn fits(offsets: [u64], limit: u64) -> Bool {
  every i in 0..offsets.size { offsets[i] <= limit }
}

spec fn is_within(vector: Vector, limit: u64) -> Bool {
  every k in 0..8 { vector[k] <= limit }
}

proof fn drafts_join(windows: Windows, row: Vector, a: Vector, b: Vector, offsets: [u64]) {
  require windows.is_draft(a, offsets), windows.is_draft(b, offsets)
  require every k in 0..8 { row[k] == a[k] | b[k] }

  claim windows.is_draft(row, offsets)
  claim every i in 0..offsets.size {
    if windows.has_drafted(a, i, offsets) or windows.has_drafted(b, i, offsets) {
      windows.has_drafted(row, i, offsets)
    }
  }

  prove every k in 0..8 {
    is_part(windows.width, row[k], windows.word_at(k), offsets)
      and covers(windows.width, row[k], a[k], windows.word_at(k), offsets)
      and covers(windows.width, row[k], b[k], windows.word_at(k), offsets)
  } by {
    parts_join(windows.width, a[k], b[k], windows.word_at(k), offsets)
  }
}

// Whether each item is a part of its copy's word, with the offsets of that word's copies among the
// next `reach`.
spec fn Window.has_joined(
  self,
  width: Width,
  joined: Vector,
  reach: Int,
  offsets: [u64],
  first_copy: Int,
) -> Bool {
  (every k in 0..8 { is_part(width, joined[k], @words[k], offsets) }) and every k in 0..8 {
    every j in k..min(k + reach, 8) {
      if @words[j] == @words[k] { has_copy(width, joined[k], first_copy + j, offsets) }
    }
  }
}

proof fn reach_doubles(
  windows: Windows,
  window: Window,
  joined: Vector,
  before: Vector,
  step: Int,
  offsets: [u64],
  first_copy: Int,
) {
  require 0 <= step < 3, offsets.size == windows.base.size
  require window.matches(windows.layout(), windows.base, first_copy)
  require window.has_joined(windows.width, before, 1 << step, offsets, first_copy)
  require every k in 0..8 { joined[k] == before[k] | before[window.partners[step][k]] }

  claim window.has_joined(windows.width, joined, 2 << step, offsets, first_copy)

  width = windows.width
  words_are_in_order(window, windows.layout(), windows.base, first_copy)
  prove every k in 0..8 { window.partners[step][k] == window.partner(k, 1 << step) }

  prove every k in 0..8 {
    is_part(width, joined[k], window.words[k], offsets)
      and covers(width, joined[k], before[k], window.words[k], offsets)
      and covers(width, joined[k], before[window.partners[step][k]], window.words[k], offsets)
  } by {
    parts_join(width, before[k], before[window.partners[step][k]], window.words[k], offsets)
  }
}

proof fn leaders_have_words(
  windows: Windows,
  window: Window,
  row: Vector,
  joined: Vector,
  offsets: [u64],
  first_copy: Int,
) {
  require window.matches(windows.layout(), windows.base, first_copy)
  require window.has_joined(windows.width, joined, 8, offsets, first_copy)
  require every k in 0..8 { row[k] == joined[window.leaders[k]] & window.is_used[k] }

  claim every k in 0..8 { is_part(windows.width, row[k], k, offsets) }

  claim every k in 0..8 {
    has_copy(windows.width, row[window.words[k]], first_copy + k, offsets)
  }
}

// The words past a row's end hold no copies, so they're 0 and leave the rows after it alone.
proof fn row_is_raised(
  layout: Layout,
  rows: [u64],
  before: [u64],
  clock: Int,
  theirs: Vector,
  offsets: [u64],
) {
  spec (start, words) = (clock * layout.words, layout.words)

  require 0 <= clock, words <= 8, start + words <= rows.size, rows.size == before.size
  require offsets.size <= words * layout.width.lanes
  require every at in 0..(if words == 1 { 1 } else { 8 }) {
    layout.is_word_of(theirs[at], at, offsets)
  }

  require every at in 0..rows.size {
    (at < start or at >= start + words) and rows[at] == before[at]
      or start <= at < start + (if words == 1 { 1 } else { 8 })
        and rows[at] == layout.width.larger(before[at], theirs[at - start])
  }

  spec (row, old_row) = (chunk_of(rows, clock, words), chunk_of(before, clock, words))
  claim is_same_but(rows, before, clock, words)
  claim old_row.size > 0 and old_row[0] == before[start]
  claim if layout.is_clean(old_row) { layout.is_raised(row, old_row, offsets, true) }

  prove every at in words..(if words == 1 { 1 } else { 8 }) { theirs[at] == 0 } by {
    lanes.lanes_decide_word(layout.width, theirs[at], 0)
  }

  prove every at in 0..rows.size { start <= at < start + words or rows[at] == before[at] } by {
    lanes.zero_raises_nothing(layout.width, before[at])
  }

  if layout.is_clean(old_row) {
    prove every at in 0..words { layout.is_word_raised(row[at], old_row[at], at, offsets) } by {
      layouts.larger_raises_word(layout, old_row[at], theirs[at], at, offsets)
    }

    layouts.words_raise_row(layout, row, old_row, offsets, true)
  }
}
