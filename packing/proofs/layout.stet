// How facts about a row's words become facts about its copies.

part of layout

// Which word and lane a copy has.
pub proof fn place_of_copy(layout: Layout, i: Int) {
  require 0 <= i < layout.words * layout.width.lanes

  spec (at, lane) = (i / layout.width.lanes, i % layout.width.lanes)
  claim 0 <= at < layout.words and 0 <= lane < layout.width.lanes
  claim i == at * layout.width.lanes + lane
}

pub proof fn copy_in_word(layout: Layout, row: [u64], at: Int, i: Int) {
  require 0 <= at < row.size, at * layout.width.lanes <= i < (at + 1) * layout.width.lanes

  spec lane = i - at * layout.width.lanes
  claim 0 <= i < row.size * layout.width.lanes
  claim layout.stored(row, i) == layout.width.lane(row[at], lane)
  claim layout.stored(row, i) == layout.width.offset(row[at], lane)
}

pub proof fn word_of_copy(layout: Layout, row: [u64], i: Int) {
  require row.size == layout.words, 0 <= i < layout.words * layout.width.lanes

  spec (at, lane) = (i / layout.width.lanes, i % layout.width.lanes)
  claim 0 <= at < layout.words and 0 <= lane < layout.width.lanes
  claim i == at * layout.width.lanes + lane
  claim layout.stored(row, i) == layout.width.lane(row[at], lane)
}

// Looking at whole words finds an offset that's behind just when looking at each copy would.
pub proof fn words_match_copies(layout: Layout, a: [u64], b: [u64]) {
  require layout.is_clean(a), layout.is_clean(b)

  spec width = layout.width
  claim (any j in 0..a.size { width.behind(a[j], b[j]) != 0 }) == layout.lags(a, b)

  prove every j in 0..a.size {
    (width.behind(a[j], b[j]) != 0)
      == any lane in 0..width.lanes { width.lane(a[j], lane) < width.lane(b[j], lane) }
  } by {
    lanes.behind_matches_lanes(width, a[j], b[j])
  }

  prove every j in 0..a.size {
    every lane in 0..width.lanes {
      if width.lane(a[j], lane) < width.lane(b[j], lane) { layout.lags(a, b) }
    }
  } by {
    copy_in_word(layout, a, j, j * width.lanes + lane)
  }
}

// Whether this is word `at` of the row that holds these offsets.
pub spec fn Layout.is_word_of(self, word: u64, at: Int, offsets: [u64]) -> Bool {
  opaque
  @width.is_clean(word) and every lane in 0..@width.lanes {
    @width.lane(word, lane) == item_or_zero(offsets, at * @width.lanes + lane)
  }
}

pub proof fn words_are_unique(layout: Layout, a: u64, b: u64, at: Int, offsets: [u64]) {
  require layout.is_word_of(a, at, offsets), layout.is_word_of(b, at, offsets)

  claim a == b

  lanes.lanes_decide_word(layout.width, a, b)
}

pub proof fn words_make_row(layout: Layout, row: [u64], offsets: [u64]) {
  require row.size == layout.words
  require every at in 0..row.size { layout.is_word_of(row[at], at, offsets) }

  claim layout.has_offsets(row, offsets)
}

pub spec fn Layout.is_word_raised(self, word: u64, before: u64, at: Int, offsets: [u64]) -> Bool {
  opaque
  @width.is_clean(word) and every lane in 0..@width.lanes {
    @width.lane(word, lane)
      == max(@width.lane(before, lane), item_or_zero(offsets, at * @width.lanes + lane))
  }
}

pub proof fn larger_raises_word(layout: Layout, word: u64, other: u64, at: Int, offsets: [u64]) {
  require layout.width.is_clean(word), layout.is_word_of(other, at, offsets)

  claim layout.is_word_raised(layout.width.larger(word, other), word, at, offsets)

  lanes.larger_matches_lanes(layout.width, word, other)
}

pub proof fn words_raise_row(
  layout: Layout,
  row: [u64],
  before: [u64],
  offsets: [u64],
  is_done: Bool,
) {
  require layout.is_clean(before), row.size == before.size
  require every at in 0..row.size {
    layout.is_word_raised(row[at], before[at], at, offsets)
      or (not is_done and row[at] == before[at])
  }

  claim layout.is_raised(row, before, offsets, is_done)
}

// Whether a word has the offsets from `start` up to `end` in its lowest lanes, and nothing else.
spec fn Layout.has_run(self, word: u64, offsets: [u64], start: Int, end: Int) -> Bool {
  opaque
  @width.is_clean(word) and every lane in 0..@width.lanes {
    @width.lane(word, lane)
      == if start + lane < end { item_or_zero(offsets, start + lane) } else { 0 }
  }
}

proof fn run_grows(layout: Layout, word: u64, offsets: [u64], i: Int, end: Int) {
  require 0 <= i < end <= offsets.size, end - i <= layout.width.lanes
  require layout.has_run(word, offsets, i + 1, end), offsets[i] <= layout.width.max_offset()

  claim layout.has_run(word.rotate_left(layout.width.bits) | offsets[i], offsets, i, end)

  lanes.rotated_up(layout.width, word, offsets[i])
}

pub proof fn larger_words_make_row(layout: Layout, row: [u64], a: [u64], b: [u64]) {
  require layout.is_clean(a), layout.is_clean(b), row.size == layout.words
  require every at in 0..row.size { row[at] == layout.width.larger(a[at], b[at]) }

  claim layout.is_clean(row)
  claim every i in 0..layout.words * layout.width.lanes {
    layout.stored(row, i) == max(layout.stored(a, i), layout.stored(b, i))
  } by {
    lanes.larger_matches_lanes(layout.width, a[i / layout.width.lanes], b[i / layout.width.lanes])
  }

  prove every at in 0..row.size { layout.width.is_clean(row[at]) } by {
    lanes.larger_matches_lanes(layout.width, a[at], b[at])
  }
}

// Whether word `at` has the offsets of its copies before `end`, and nothing else.
pub spec fn Layout.has_lanes(self, word: u64, at: Int, offsets: [u64], end: Int) -> Bool {
  opaque
  @width.is_clean(word) and every lane in 0..@width.lanes {
    i = at * @width.lanes + lane
    @width.lane(word, lane) == if i < end { item_or_zero(offsets, i) } else { 0 }
  }
}

pub proof fn one_more_lane(layout: Layout, word: u64, at: Int, offsets: [u64], i: Int) {
  require 0 <= at, 0 <= i < offsets.size, offsets[i] <= layout.width.max_offset()
  require layout.has_lanes(word, at, offsets, i)

  spec field = offsets[i] <<% (i % layout.width.lanes * layout.width.bits)
  claim layout.has_lanes(
    if i / layout.width.lanes == at { word | field } else { word },
    at,
    offsets,
    i + 1,
  )

  if i / layout.width.lanes == at {
    lanes.put_in_lane(layout.width, word, offsets[i], i % layout.width.lanes)
  }
}

pub proof fn lanes_make_word(layout: Layout, word: u64, at: Int, offsets: [u64], end: Int) {
  require layout.has_lanes(word, at, offsets, end)
  require end >= min((at + 1) * layout.width.lanes, offsets.size)

  claim layout.is_word_of(word, at, offsets)
}

// A clean row's spare lanes hold 0 just when its last word has no bits past the lanes in use.
proof fn last_word_has_spares(layout: Layout, row: [u64], copies: Int) {
  spec width = layout.width
  spec used = copies - (layout.words - 1) * width.lanes

  require row.size == layout.words, 0 <= used <= width.lanes

  claim layout.is_packed(row, copies)
    == (layout.is_clean(row)
      and (used * width.bits >= 64 or row[layout.words - 1] >> (used * width.bits) == 0))

  if layout.is_clean(row) {
    last = layout.words - 1
    lanes.high_lanes_are_empty(width, row[last], used)
    prove every lane in used..width.lanes {
      layout.stored(row, last * width.lanes + lane) == width.lane(row[last], lane)
    }
  }
}
