// How a block's words and bits stand for its rows.

part of blocks

// How far each of one base's counters is above another's.
spec fn gaps(base: [u64], other: [u64]) -> [u64] {
  opaque

  claim result.size == max(base.size, other.size)
  claim every i in 0..result.size {
    result[i] == max(item_or_zero(base, i) - item_or_zero(other, i), 0)
  }

  range_list(0, max(base.size, other.size))
    .map(i => u64(max(item_or_zero(base, i) - item_or_zero(other, i), 0)))
}

spec fn has_lifts(lifts: [u64; 64], layout: Layout, all: [u64], end: Int) -> Bool {
  every at in 0..64 { layout.has_lanes(lifts[at], at, all, end) }
}

// Whether each row of a block has these offsets.
spec fn are_lifts(lifts: [u64; 64], layout: Layout, all: [u64]) -> Bool {
  opaque
  every j in 0..min(8 * layout.words, 64) { layout.is_word_of(lifts[j], j % layout.words, all) }
}

spec fn is_run_of_bits(bits: u64, start: Int, count: Int) -> Bool {
  opaque
  every j in 0..64 { has_bit(bits, j) == (start <= j < start + count) }
}

// These are about word x of the two lists.

spec fn Pairing.our_lift(self, x: Int) -> u64 { item_or_zero(@our_lifts, x % @words) }

spec fn Pairing.their_lift(self, x: Int) -> u64 { item_or_zero(@their_lifts, x % @words) }

spec fn Pairing.our_sum(self, ours: [u64], x: Int) -> u64 { item_or_zero(ours, x) +% @our_lift(x) }

spec fn Pairing.their_sum(self, theirs: [u64], x: Int) -> u64 {
  item_or_zero(theirs, x) +% @their_lift(x)
}

spec fn Pairing.fits_at(self, ours: [u64], theirs: [u64], x: Int) -> Bool {
  opaque
  (item_or_zero(ours, x) | item_or_zero(theirs, x)) & stray_mark == 0
    and (@our_sum(ours, x) | @their_sum(theirs, x)) & @width.guards == 0
}

spec fn Pairing.is_behind_at(self, ours: [u64], theirs: [u64], x: Int) -> Bool {
  opaque
  @width.behind(@our_sum(ours, x), @their_sum(theirs, x)) != 0
}

spec fn Pairing.is_ahead_at(self, ours: [u64], theirs: [u64], x: Int) -> Bool {
  opaque
  @width.behind(@their_sum(theirs, x), @our_sum(ours, x)) != 0
}

spec fn Pairing.merged_at(self, ours: [u64], theirs: [u64], x: Int) -> u64 {
  opaque
  if not @fits_at(ours, theirs, x) { return item_or_zero(ours, x) }
  @width.larger(@our_sum(ours, x), @their_sum(theirs, x)) -% @our_lift(x)
}

proof fn lifts_repeat(paired: Pairing, first_row: Int, j: Int) {
  require 0 <= first_row, 0 <= j < 8 * paired.words

  spec x = first_row * paired.words + j
  claim paired.our_lifts[j] == paired.our_lift(x) and paired.their_lifts[j] == paired.their_lift(x)

  (layout, at) = (paired.ours.layout, j % paired.words)
  layouts.words_are_unique(
    layout,
    paired.our_lifts[j],
    paired.our_lifts[at],
    at,
    gaps(paired.ours.base, paired.theirs.base),
  )
  layouts.words_are_unique(
    layout,
    paired.their_lifts[j],
    paired.their_lifts[at],
    at,
    gaps(paired.theirs.base, paired.ours.base),
  )
}

// Whether there's a bit in each of these for each word of the block at `start`, from its word
// `from`.
spec fn Pairing.has_findings(
  self,
  behind: u64,
  ahead: u64,
  misfits: u64,
  ours: [u64],
  theirs: [u64],
  start: Int,
  from: Int,
) -> Bool {
  every j in 0..min(8 * @words - from, 64) {
    has_bit(behind, j) == @is_behind_at(ours, theirs, start + from + j)
      and has_bit(ahead, j) == @is_ahead_at(ours, theirs, start + from + j)
      and has_bit(misfits, j) == not @fits_at(ours, theirs, start + from + j)
  }
}

spec fn Pairing.has_misfits(
  self,
  misfits: u64,
  ours: [u64],
  theirs: [u64],
  start: Int,
  count: Int,
) -> Bool {
  every j in 0..64 {
    has_bit(misfits, j) == (j < count and not @fits_at(ours, theirs, start + j))
  }
}

spec fn Pairing.has_merged_words(
  self,
  ours: [u64],
  before: [u64],
  theirs: [u64],
  end: Int,
) -> Bool {
  ours.size == before.size and every x in 0..ours.size {
    ours[x] == if x < end { @merged_at(before, theirs, x) } else { before[x] }
  }
}

spec fn Pairing.fits_row(self, ours: [u64], theirs: [u64], r: Int) -> Bool {
  opaque
  every x in r * @words..r * @words + @words { @fits_at(ours, theirs, x) }
}

proof fn bits_of_row(paired: Pairing, bits: u64, k: Int) {
  require 0 <= k < 8

  claim 0 <= k * paired.words and k * paired.words + paired.words <= 8 * paired.words
  claim (bits & paired.row_bits[k] != 0)
    == any j in k * paired.words..k * paired.words + paired.words { has_bit(bits, j) }
}

proof fn bits_fit_row(
  paired: Pairing,
  ours: [u64],
  theirs: [u64],
  block: Int,
  k: Int,
  misfits: u64,
) {
  spec start = block * paired.words * 8

  require 0 <= k < 8, misfits & paired.row_bits[k] == 0
  require every j in 0..8 * paired.words {
    has_bit(misfits, j) == not paired.fits_at(ours, theirs, start + j)
  }

  claim paired.fits_row(ours, theirs, block * 8 + k)
}

// A pair of words that fits is from two packed rows, and lifting them adds each copy's gap.
proof fn word_is_lifted(paired: Pairing, ours: [u64], theirs: [u64], r: Int, at: Int) {
  spec a = paired.ours.row(ours, r)
  spec b = paired.theirs.row(theirs, r)
  spec x = r * paired.words + at
  spec width = paired.width

  require paired.ours.is_row(a), paired.theirs.is_row(b), 0 <= at < paired.words
  require paired.fits_at(ours, theirs, x)

  claim paired.ours.is_packed(a) and paired.theirs.is_packed(b)
  claim width.is_clean(paired.our_sum(ours, x)) and width.is_clean(paired.their_sum(theirs, x))
  claim paired.ours.layout.is_word_of(
    paired.our_lift(x),
    at,
    gaps(paired.ours.base, paired.theirs.base),
  )
  claim every lane in 0..width.lanes {
    i = at * width.lanes + lane
    width.lane(paired.our_sum(ours, x), lane)
      == paired.ours.layout.stored(a, i)
        + item_or_zero(gaps(paired.ours.base, paired.theirs.base), i)
  }

  claim every lane in 0..width.lanes {
    i = at * width.lanes + lane
    width.lane(paired.their_sum(theirs, x), lane)
      == paired.ours.layout.stored(b, i)
        + item_or_zero(gaps(paired.theirs.base, paired.ours.base), i)
  }

  prove a[at] == item_or_zero(ours, x) and b[at] == item_or_zero(theirs, x)
  prove a[at] < stray_mark and b[at] < stray_mark
  prove paired.ours.is_packed(a) and paired.theirs.is_packed(b)
  prove paired.ours.layout.is_word_of(
    paired.our_lift(x),
    at,
    gaps(paired.ours.base, paired.theirs.base),
  )
  prove paired.ours.layout.is_word_of(
    paired.their_lift(x),
    at,
    gaps(paired.theirs.base, paired.ours.base),
  )
  lanes.sum_matches_lanes(width, a[at], paired.our_lift(x))
  lanes.sum_matches_lanes(width, b[at], paired.their_lift(x))
}

// How far a copy's counter in our row is above its counter in theirs.
spec fn Pairing.lead(self, ours: [u64], theirs: [u64], r: Int, i: Int) -> Int {
  opaque
  @ours.counter_in(@ours.row(ours, r), i) - @theirs.counter_in(@theirs.row(theirs, r), i)
}

proof fn word_is_compared(paired: Pairing, ours: [u64], theirs: [u64], r: Int, at: Int) {
  spec x = r * paired.words + at
  spec width = paired.width

  require paired.ours.is_row(paired.ours.row(ours, r)),
    paired.theirs.is_row(paired.theirs.row(theirs, r))
  require 0 <= at < paired.words, paired.fits_at(ours, theirs, x)

  claim paired.is_behind_at(ours, theirs, x)
    == any lane in 0..width.lanes { paired.lead(ours, theirs, r, at * width.lanes + lane) < 0 }
  claim paired.is_ahead_at(ours, theirs, x)
    == any lane in 0..width.lanes { paired.lead(ours, theirs, r, at * width.lanes + lane) > 0 }

  word_is_lifted(paired, ours, theirs, r, at)
  (a, b) = (paired.our_sum(ours, x), paired.their_sum(theirs, x))
  prove every lane in 0..width.lanes {
    width.lane(a, lane) - width.lane(b, lane)
      == paired.lead(ours, theirs, r, at * width.lanes + lane)
  } by {
    layouts.copy_in_word(paired.ours.layout, paired.ours.row(ours, r), at, at * width.lanes + lane)
  }

  lanes.behind_matches_lanes(width, a, b)
  lanes.behind_matches_lanes(width, b, a)
}

proof fn words_judge_row(paired: Pairing, ours: [u64], theirs: [u64], r: Int, code: u8) {
  spec first = r * paired.words
  spec is_behind = any x in first..first + paired.words { paired.is_behind_at(ours, theirs, x) }
  spec is_ahead = any x in first..first + paired.words { paired.is_ahead_at(ours, theirs, x) }

  require paired.ours.is_row(paired.ours.row(ours, r)),
    paired.theirs.is_row(paired.theirs.row(theirs, r))
  require paired.fits_row(ours, theirs, r), code == Int(is_behind) + 2 * Int(is_ahead)

  claim paired.is_judged(code, ours, theirs, r)

  copies = max(paired.ours.base.size, paired.theirs.base.size)
  (a, b) = (paired.ours.row(ours, r), paired.theirs.row(theirs, r))
  lacks_edits = any i in 0..copies {
    paired.ours.counter_in(a, i) < paired.theirs.counter_in(b, i)
  }

  has_extra_edits = any i in 0..copies {
    paired.ours.counter_in(a, i) > paired.theirs.counter_in(b, i)
  }

  word_is_lifted(paired, ours, theirs, r, 0)
  prove every x in first..first + paired.words {
    (if paired.is_behind_at(ours, theirs, x) { lacks_edits })
      and if paired.is_ahead_at(ours, theirs, x) { has_extra_edits }
  } by {
    word_is_compared(paired, ours, theirs, r, x - first)
  }

  prove every i in 0..copies {
    (if paired.ours.counter_in(a, i) < paired.theirs.counter_in(b, i) { is_behind })
      and if paired.ours.counter_in(a, i) > paired.theirs.counter_in(b, i) { is_ahead }
  } by {
    layouts.place_of_copy(paired.ours.layout, i)
    (at, lane) = (i / paired.width.lanes, i % paired.width.lanes)
    word_is_compared(paired, ours, theirs, r, at)
    prove paired.lead(ours, theirs, r, at * paired.width.lanes + lane)
      == paired.ours.counter_in(a, i) - paired.theirs.counter_in(b, i)
  }
}

proof fn bits_judge_row(
  paired: Pairing,
  ours: [u64],
  theirs: [u64],
  block: Int,
  k: Int,
  behind: u64,
  ahead: u64,
  misfits: u64,
) {
  spec r = block * 8 + k
  spec start = block * paired.words * 8

  require 0 <= k < 8, misfits & paired.row_bits[k] == 0
  require paired.ours.is_row(paired.ours.row(ours, r)),
    paired.theirs.is_row(paired.theirs.row(theirs, r))
  require paired.has_findings(behind, ahead, misfits, ours, theirs, start, 0)

  spec code = code_of(behind & paired.row_bits[k], ahead & paired.row_bits[k])
  claim paired.is_judged(code, ours, theirs, r)

  bits_of_row(paired, behind, k)
  bits_of_row(paired, ahead, k)
  first = r * paired.words
  prove every x in first..first + paired.words {
    paired.is_behind_at(ours, theirs, x) == has_bit(behind, x - start)
      and paired.is_ahead_at(ours, theirs, x) == has_bit(ahead, x - start)
  }

  words_judge_row(paired, ours, theirs, r, code)
}

proof fn word_is_merged(paired: Pairing, ours: [u64], theirs: [u64], r: Int, at: Int) {
  spec a = paired.ours.row(ours, r)
  spec x = r * paired.words + at
  spec width = paired.width

  require paired.ours.is_row(a), paired.theirs.is_row(paired.theirs.row(theirs, r))
  require 0 <= at < paired.words, paired.fits_at(ours, theirs, x)

  spec merged = paired.merged_at(ours, theirs, x)
  claim paired.ours.is_packed(a) and paired.theirs.is_packed(paired.theirs.row(theirs, r))
  claim width.is_clean(merged)
  claim every lane in 0..width.lanes {
    i = at * width.lanes + lane
    width.lane(merged, lane)
      == paired.ours.layout.stored(a, i) + max(-paired.lead(ours, theirs, r, i), 0)
  } by {
    layouts.copy_in_word(paired.ours.layout, a, at, at * width.lanes + lane)
  }

  word_is_lifted(paired, ours, theirs, r, at)
  larger = width.larger(paired.our_sum(ours, x), paired.their_sum(theirs, x))
  lanes.larger_matches_lanes(width, paired.our_sum(ours, x), paired.their_sum(theirs, x))
  unfold paired.ours.layout.is_word_of(
    paired.our_lift(x),
    at,
    gaps(paired.ours.base, paired.theirs.base),
  )
  lanes.behind_matches_lanes(width, larger, paired.our_lift(x))
  lanes.difference_matches_lanes(width, larger, paired.our_lift(x))
  prove merged == larger -% paired.our_lift(x)
}

proof fn words_merge_row(
  paired: Pairing,
  ours: [u64],
  before: [u64],
  theirs: [u64],
  blocks: Int,
  r: Int,
  is_done: Bool,
) {
  spec a = paired.ours.row(before, r)
  spec b = paired.theirs.row(theirs, r)

  require paired.ours.is_row(a),
    paired.theirs.is_row(b),
    paired.theirs.base.size <= paired.ours.base.size
  require paired.has_merged_words(ours, before, theirs, blocks * paired.words * 8)
  require if is_done { r < blocks * 8 and paired.fits_row(before, theirs, r) }

  spec row = paired.ours.row(ours, r)
  claim is_merged(paired.ours, row, a, paired.theirs, b, is_done)

  (layout, first) = (paired.ours.layout, r * paired.words)
  chunks.chunk_is_slice(ours, r, paired.words)
  chunks.chunk_is_slice(before, r, paired.words)
  prove every at in 0..paired.words {
    (paired.fits_at(before, theirs, first + at)
        and row[at] == paired.merged_at(before, theirs, first + at))
      or (not is_done and row[at] == a[at])
  }

  if not (paired.ours.is_packed(a) and paired.theirs.is_packed(b)) {
    prove every at in 0..paired.words { not paired.fits_at(before, theirs, first + at) } by {
      if paired.fits_at(before, theirs, first + at) {
        word_is_lifted(paired, before, theirs, r, at)
      }
    }

    return
  }

  prove every at in 0..paired.words { paired.width.is_clean(row[at]) } by {
    if paired.fits_at(before, theirs, first + at) { word_is_merged(paired, before, theirs, r, at) }
  }

  prove every i in 0..paired.words * paired.width.lanes {
    layout.stored(row, i)
        == layout.stored(a, i)
          + max(paired.theirs.counter_in(b, i) - paired.ours.counter_in(a, i), 0)
      or (not is_done and layout.stored(row, i) == layout.stored(a, i))
  } by {
    at = i / paired.width.lanes
    if paired.fits_at(before, theirs, first + at) { word_is_merged(paired, before, theirs, r, at) }
  }

  prove paired.ours.is_packed(row)
}
