// How facts about words and offsets become facts about a row's counters.

part of format

spec fn are_places(places: [Place], layout: Layout) -> Bool {
  opaque
  every i in 0..places.size {
    places[i].word == i / layout.width.lanes
      and places[i].shift == i % layout.width.lanes * layout.width.bits
      and places[i].unit == u64(1) <<% places[i].shift
  }
}

pub proof fn place_in_word(format: Format, at: Int, i: Int) {
  spec width = format.layout.width

  require 0 <= i < format.base.size, at * width.lanes <= i < (at + 1) * width.lanes

  claim i / width.lanes == at and i % width.lanes == i - at * width.lanes
  claim format.places[i].word == at
    and format.places[i].shift == (i - at * width.lanes) * width.bits
}

proof fn offsets_make_counters(format: Format, row: [u64], counters: [u64]) {
  require counters.size == format.base.size, format.fits(counters)
  require format.layout.has_offsets(row, wrapped_offsets(counters, format.base))

  claim format.holds(row, counters)
}

pub proof fn words_hold_counters(format: Format, row: [u64], counters: [u64]) {
  spec offsets = wrapped_offsets(counters, format.base)

  require counters.size == format.base.size, row.size == format.layout.words
  require every at in 0..row.size { format.layout.is_word_of(row[at], at, offsets) }

  claim format.holds(row, counters)

  layouts.words_make_row(format.layout, row, offsets)
}

pub proof fn zeros_hold_base(format: Format, row: [u64]) {
  require row.size == format.layout.words, every word in row { word == 0 }

  claim format.holds(row, format.base)
}

proof fn offsets_raise_counters(
  format: Format,
  row: [u64],
  before: [u64],
  counters: [u64],
  is_done: Bool,
) {
  require counters.size == format.base.size, format.is_packed(before)
  require format.layout.is_raised(row, before, raising_offsets(counters, format.base), is_done)

  claim format.is_raised(row, before, counters, is_done)
}

proof fn word_is_incremented(
  format: Format,
  rows: [u64],
  before: [u64],
  clock: Int,
  copy_number: Int,
) {
  require 0 <= copy_number < format.base.size, format.is_row(format.row(before, clock))

  spec place = format.places[copy_number]
  spec at = clock * format.layout.words + place.word

  require rows.size == before.size, 0 <= at < rows.size
  require every j in 0..rows.size {
    rows[j] == before[j] + if j == at { place.unit } else { 0 }
  }

  require rows[at] & format.misfit_bits == 0

  spec row = format.row(rows, clock)
  spec old_row = format.row(before, clock)
  claim format.is_packed(old_row) and format.has_changed_only(rows, before, clock)
  claim every i in 0..format.base.size {
    format.counter_in(row, i) == format.counter_in(old_row, i) + Int(i == copy_number)
  }

  (layout, width) = (format.layout, format.layout.width)
  layouts.place_of_copy(layout, copy_number)
  chunks.chunk_is_slice(rows, clock, layout.words)
  chunks.others_are_same(rows, before, clock, layout.words)
  prove rows[at] < stray_mark and rows[at] & width.guards == 0
  prove old_row[place.word] == before[at]
  prove format.is_packed(old_row)
  lanes.shifted_to_lane(width, 1, copy_number % width.lanes)
  prove rows[at] == before[at] +% place.unit
  lanes.sum_matches_lanes(width, before[at], place.unit)
  prove layout.is_clean(row)
  prove every i in 0..layout.words * width.lanes {
    layout.stored(row, i) == layout.stored(old_row, i) + Int(i == copy_number)
  } by {
    layouts.word_of_copy(layout, old_row, i)
  }
}

// Whether one of the first `count` words at `a` is behind its partner at `b`.
spec fn Format.has_word_behind(self, rows: [u64], a: Int, b: Int, count: Int) -> Bool {
  any k in 0..count {
    @layout.width.behind(item_or_zero(rows, a + k), item_or_zero(rows, b + k)) != 0
  }
}

proof fn neither_is_marked(format: Format, rows: [u64], a: Int, b: Int) {
  spec words = format.layout.words

  require format.is_row(format.row(rows, a)), format.is_row(format.row(rows, b))
  require item_or_zero(rows, a * words) | item_or_zero(rows, b * words) < stray_mark

  claim format.is_packed(format.row(rows, a)) and format.is_packed(format.row(rows, b))

  chunks.chunk_is_slice(rows, a, words)
}

proof fn words_compare_rows(format: Format, rows: [u64], a: Int, b: Int) {
  spec words = format.layout.words
  spec row_a = format.row(rows, a)
  spec row_b = format.row(rows, b)

  require format.is_row(row_a), format.is_row(row_b)
  require item_or_zero(rows, a * words) | item_or_zero(rows, b * words) < stray_mark

  claim 0 <= a * words <= rows.size - words and row_a == rows[a * words..a * words + words]
  claim 0 <= b * words <= rows.size - words and row_b == rows[b * words..b * words + words]
  claim format.layout.is_clean(row_a) and format.layout.is_clean(row_b)
  claim format.has_word_behind(rows, a * words, b * words, words)
    == format.layout.lags(row_a, row_b)
  claim format.has_word_behind(rows, b * words, a * words, words)
    == format.layout.lags(row_b, row_a)
  claim format.is_comparison(
    (format.layout.lags(row_a, row_b), format.layout.lags(row_b, row_a)),
    row_a,
    row_b,
  )

  neither_is_marked(format, rows, a, b)
  prove every k in 0..words {
    row_a[k] == item_or_zero(rows, a * words + k) and row_b[k] == item_or_zero(rows, b * words + k)
  }

  layouts.words_match_copies(format.layout, row_a, row_b)
  layouts.words_match_copies(format.layout, row_b, row_a)
}

// Whether the first `count` words at `start` have been merged with those at `other`.
spec fn Format.has_larger_words(
  self,
  rows: [u64],
  before: [u64],
  start: Int,
  other: Int,
  count: Int,
) -> Bool {
  rows.size == before.size and every at in 0..rows.size {
    rows[at]
      == if start <= at < start + count {
        @layout.width.larger(before[at], item_or_zero(before, other + at - start))
      } else {
        before[at]
      }
  }
}

proof fn words_merge_rows(format: Format, rows: [u64], before: [u64], clock: Int, other: Int) {
  spec words = format.layout.words

  require format.is_row(format.row(before, clock)), format.is_row(format.row(before, other))
  require item_or_zero(before, clock * words) | item_or_zero(before, other * words) < stray_mark
  require format.has_larger_words(rows, before, clock * words, other * words, words)

  claim format.has_merged(rows, before, clock, other)

  (row, ours, theirs) =
    (format.row(rows, clock), format.row(before, clock), format.row(before, other))
  neither_is_marked(format, before, clock, other)
  chunks.chunk_is_slice(rows, clock, words)
  chunks.others_are_same(rows, before, clock, words)
  layouts.larger_words_make_row(format.layout, row, ours, theirs)
}
