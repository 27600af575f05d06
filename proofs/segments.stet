// How work that's done a segment at a time adds up to work on the whole list.

part of laneclocks

proof fn clock_is_in(segment: Int, row: Int, segment_bits: SegmentBits) {
  require 0 <= segment, 0 <= row < 1 << segment_bits

  claim (segment * (1 << segment_bits) + row) >> segment_bits == segment
}

proof fn segments_keep_order(smaller: Int, larger: Int, segment_bits: SegmentBits) {
  require 0 <= smaller <= larger

  claim 0 <= segments_for(smaller, segment_bits) <= segments_for(larger, segment_bits)
}

proof fn segments_cover(
  smaller: Int,
  size: Int,
  segment_bits: SegmentBits,
  segments: Int,
  words: Int,
) {
  require 0 <= smaller <= size, segments_for(size, segment_bits) <= segments, words >= 0

  claim smaller <= segments * (1 << segment_bits)
  claim smaller * words <= segments * ((1 << segment_bits) * words)
}

// A segment's rows.
spec fn Stored.piece(self, segment: Int) -> [u64] {
  piece_of(@rows, segment, (1 << @segment_bits) * @format.layout.words)
}

// Whether these rows and strays are a segment that has the list's clocks from `first` on.
spec fn Stored.has_rows(self, rows: [u64], whole: [u64], first: Int) -> Bool {
  strays.is_segment(@format, rows, whole) and every r in 0..rows.size / @format.layout.words {
    every i: Size {
      strays.edits(@format, @format.row(rows, r), whole, i) == @edits(first + r, i)
    }
  }
}

proof fn list_has_segment(stored: Stored, segment: Int) {
  require stored.is_valid(), 0 <= segment < stored.strays.size

  spec size = 1 << stored.segment_bits
  spec rows = stored.piece(segment)
  claim stored.has_rows(rows, stored.strays[segment], segment * size)

  unfold stored.is_valid()
  chunks.piece_has_chunks(stored.rows, stored.size, segment, size, stored.format.layout.words)
  prove every r in 0..rows.size / stored.format.layout.words {
    clock = segment * size + r
    0 <= clock < stored.size
      and clock >> stored.segment_bits == segment
      and stored.format.row(rows, r) == stored.row(clock)
  } by {
    clock_is_in(segment, r, stored.segment_bits)
  }
}

// Where a clock is in its segment.
spec fn row_of(clock: Int, segment_bits: SegmentBits) -> Int {
  opaque
  clock - (clock >> segment_bits) * (1 << segment_bits)
}

proof fn clock_has_row(stored: Stored, clock: Int) {
  require stored.rows.size == stored.size * stored.format.layout.words, 0 <= clock < stored.size

  spec segment = clock >> stored.segment_bits
  spec row = row_of(clock, stored.segment_bits)
  claim 0 <= segment < segments_for(stored.size, stored.segment_bits)
  claim clock == segment * (1 << stored.segment_bits) + row
  claim 0 <= row < stored.piece(segment).size / stored.format.layout.words
  claim stored.row(clock) == stored.format.row(stored.piece(segment), row)
}

proof fn segments_make_list(stored: Stored) {
  require stored.rows.size == stored.size * stored.format.layout.words
  require stored.strays.size == segments_for(stored.size, stored.segment_bits)
  require every s in 0..stored.strays.size {
    strays.is_segment(stored.format, stored.piece(s), stored.strays[s])
  }

  claim stored.is_valid()

  prove every clock in 0..stored.size {
    strays.is_sound(stored.format, stored.row(clock), stored.strays_near(clock))
  } by {
    clock_has_row(stored, clock)
  }

  prove every a in 0..stored.size {
    every b in 0..stored.size {
      a == b
        or a >> stored.segment_bits != b >> stored.segment_bits
        or strays.are_apart(stored.row(a), stored.row(b))
    }
  } by {
    clock_has_row(stored, a)
    clock_has_row(stored, b)
  }
}

// Repacking.

// Whether these are the old rows of `count` clocks from `first` on, or as many as there were.
spec fn Repack.are_old_rows(self, rows: Rows, first: Int, count: Int) -> Bool {
  identical(rows.format, @from) and every r in 0..count { rows.row(r) == @was.row(first + r) }
}

spec fn Repack.is_row_done(self, row: [u64], whole: [u64], clock: Int) -> Bool {
  every i: Size {
    strays.edits(@to, row, whole, i) == merged_edits(@was, @other, clock, i)
  }
}

// Whether the rows from clock `first` on are sound, apart and right, unless they're in `left`.
spec fn Repack.has_done_rows(self, rows: [u64], whole: [u64], first: Int, left: [Size]) -> Bool {
  count = rows.size / @to.layout.words
  chunks.is_whole(whole, @to.base.size)
    and (every r in 0..count {
      left.has(r)
        or (strays.is_sound(@to, @to.row(rows, r), whole)
          and @is_row_done(@to.row(rows, r), whole, first + r))
    })
    and every a in 0..count {
      every b in 0..count {
        a == b or left.has(a) or left.has(b) or strays.are_apart(@to.row(rows, a), @to.row(rows, b))
      }
    }
}

spec fn Repack.is_done(self, rows: [u64], whole: [u64], segment: Int) -> Bool {
  opaque
  @has_done_rows(rows, whole, segment * (1 << @segment_bits), [])
}

// Whether the segments from `start` up to `end` are done.
spec fn Repack.has_done(self, rows: [u64], all_strays: [List<u64>], start: Int, end: Int) -> Bool {
  every s in max(start, 0)..min(end, all_strays.size) {
    @is_done(piece_of(rows, s, (1 << @segment_bits) * @to.layout.words), all_strays[s], s)
  }
}

spec fn is_overwritten(
  format: Format,
  rows: [u64],
  whole: [u64],
  old_rows: [u64],
  old_whole: [u64],
  clock: Int,
  counters: [u64],
) -> Bool {
  row = format.row(rows, clock)
  chunks.is_same_but(rows, old_rows, clock, format.layout.words)
    and strays.is_rewritten(format, row, whole, [], old_whole)
    and every i: Size {
      strays.edits(format, row, whole, i) == item_or_zero(counters, i)
    }
}

// A packed row has a clock's stored counters, and a row that's past the end has none.
proof fn source_has_edits(stored: Stored, clock: Int) {
  require stored.is_valid(), 0 <= clock

  spec row = stored.row(clock)
  claim (row.size > 0) == (clock < stored.size)
  claim if row.size > 0 and strays.number_of(row) < 0 {
    every i: Size { stored.edits(clock, i) == stored.format.counter_in(row, i) }
  }
}

proof fn sources_are_merged(
  repack: Repack,
  before: Rows,
  sources: [Rows],
  row: [u64],
  first: Int,
  count: Int,
  r: Int,
) {
  spec has_ours = before.words.size / before.format.layout.words > 0
  spec has_theirs = repack.other is some(peer) and peer.size > first

  require 0 <= first, 0 <= r < count, repack.are_old_rows(before, first, count)
  require sources.size == Int(has_ours) + Int(has_theirs),
    if has_ours { identical(sources[0], before) }
  require if repack.other is some(peer) and has_theirs {
    identical(sources[sources.size - 1].format, peer.format)
      and sources[sources.size - 1].row(r) == peer.stored().row(first + r)
  }

  require columns.is_highest(repack.to, row, sources, r)

  claim repack.to.is_packed(row) and repack.is_row_done(row, [], first + r)

  source_has_edits(repack.was, first + r)
  if repack.other is some(peer) { source_has_edits(peer.stored(), first + r) }
  chunks.chunks_are_counted(before.words, before.format.layout.words)
  prove every i in 0..repack.to.base.size {
    columns.highest_of(sources, sources.size, r, i)
      == merged_edits(repack.was, repack.other, first + r, i)
  } by {
    unfold columns.highest_of(sources, sources.size, r, i) 3
  }
}

proof fn one_more_row_done(
  repack: Repack,
  rows: [u64],
  whole: [u64],
  old_rows: [u64],
  old_whole: [u64],
  first: Int,
  left: [Size],
  counters: [u64],
) {
  require left.size > 0, repack.has_done_rows(old_rows, old_whole, first, left)
  require is_overwritten(repack.to, rows, whole, old_rows, old_whole, left[0], counters)
  require counters.size == repack.to.base.size, rows.size <= 1 << 56
  require every i in 0..counters.size {
    counters[i] == merged_edits(repack.was, repack.other, first + left[0], i)
  }

  claim repack.has_done_rows(rows, whole, first, left[1..])

  (format, row) = (repack.to, repack.to.row(rows, left[0]))
  prove every r: Size { left.has(r) == (r == left[0] or left[1..].has(r)) }
  prove repack.is_row_done(row, whole, first + left[0])
  prove every r in 0..rows.size / format.layout.words {
    left.has(r)
      or (format.row(rows, r) == format.row(old_rows, r)
        and strays.is_sound(format, format.row(rows, r), whole)
        and strays.are_apart(format.row(rows, r), row)
        and repack.is_row_done(format.row(rows, r), whole, first + r))
  }
}

proof fn repack_is_done(repack: Repack, now: Stored) {
  require identical(now.format, repack.to),
    now.size == repack.size,
    now.segment_bits == repack.segment_bits
  require now.rows.size == now.size * now.format.layout.words
  require now.strays.size == segments_for(now.size, now.segment_bits)
  require repack.has_done(now.rows, now.strays, 0, now.strays.size)

  claim now.is_valid()
  claim every clock: Size {
    every i: Size {
      now.edits(clock, i) == merged_edits(repack.was, repack.other, clock, i)
    }
  } by {
    if clock < now.size {
      clock_has_row(now, clock)
      segment = clock >> now.segment_bits
      unfold repack.is_done(now.piece(segment), now.strays[segment], segment)
      unfold now.edits(clock, i)
      row = row_of(clock, now.segment_bits)
      prove repack.is_row_done(now.format.row(now.piece(segment), row), now.strays[segment], clock)
    }
  }

  prove every s in 0..now.strays.size {
    strays.is_segment(now.format, now.piece(s), now.strays[s])
  } by {
    unfold repack.is_done(now.piece(s), now.strays[s], s)
  }

  segments_make_list(now)
}

// Comparing two lists.

spec fn is_decoded(found: Verdict, code: u8) -> Bool {
  code > 3 or found.means(code % 2 == 1, code >= 2)
}

spec fn Clocks.is_judged_unless_held(self, found: Verdict, other: Clocks, clock: Int) -> Bool {
  @holds_tick(clock) or other.holds_tick(clock) or @has_verdict(found, clock, other, clock)
}

proof fn code_is_verdict(ours: Clocks, theirs: Clocks, clock: Size, code: u8, found: Verdict) {
  spec a = ours.stored().row(clock)
  spec b = theirs.stored().row(clock)

  require blocks.is_code(code, ours.format, a, theirs.format, b), is_decoded(found, code)

  claim ours.is_judged_unless_held(found, theirs, clock)

  if ours.holds_tick(clock) or theirs.holds_tick(clock) { return }
  source_has_edits(ours.stored(), clock)
  source_has_edits(theirs.stored(), clock)
  prove every i in 0..max(ours.base.size, theirs.base.size) {
    ours.edits(clock, i) == ours.format.counter_in(a, i)
      and theirs.edits(clock, i) == theirs.format.counter_in(b, i)
  }
}

// Merging two lists.

// Whether a counter is the larger of two. Unless the work is done, it may still be the first.
spec fn is_raised(now: Int, ours: Int, theirs: Int, is_done: Bool) -> Bool {
  now == max(ours, theirs) or (not is_done and now == ours)
}

// Whether the list has all the edits that it had before, and no others but the other list's.
spec fn Clocks.is_between(self, before: Clocks, other: Clocks) -> Bool {
  every clock: Size {
    every i: Size {
      before.edits(clock, i)
        <= @edits(clock, i)
        <= max(before.edits(clock, i), other.edits(clock, i))
    }
  }
}

spec fn Clocks.has_room_for(self, before: Clocks, other: Clocks) -> Bool {
  @size == max(before.size, other.size) and @base.size == max(before.base.size, other.base.size)
}

// Whether the first `count` clocks have all of the other list's edits but its held ticks.
spec fn Clocks.includes_stored(self, other: Clocks, count: Int) -> Bool {
  every clock: Size {
    every i: Size {
      clock >= count or @edits(clock, i) >= other.stored().edits(clock, i)
    }
  }
}

spec fn Merge.is_row_done(self, row: [u64], whole: [u64], clock: Int, is_done: Bool) -> Bool {
  every i: Size {
    is_raised(
      strays.edits(@format, row, whole, i),
      @was.edits(clock, i),
      @other.stored().edits(clock, i),
      is_done,
    )
  }
}

// Whether the rows from clock `first` on are merged, though those in `left` may be only partly.
spec fn Merge.has_done_rows(self, rows: [u64], whole: [u64], first: Int, left: [Size]) -> Bool {
  strays.is_segment(@format, rows, whole) and every r in 0..rows.size / @format.layout.words {
    @is_row_done(@format.row(rows, r), whole, first + r, not left.has(r))
  }
}

spec fn Merge.is_done(self, rows: [u64], whole: [u64], segment: Int, is_finished: Bool) -> Bool {
  opaque
  strays.is_segment(@format, rows, whole) and every r in 0..rows.size / @format.layout.words {
    @is_row_done(@format.row(rows, r), whole, segment * (1 << @segment_bits) + r, is_finished)
  }
}

// Whether the first `count` segments have been worked on, and the others haven't changed.
spec fn Merge.has_done(
  self,
  rows: [u64],
  all_strays: [List<u64>],
  is_merged: [Bool],
  count: Int,
) -> Bool {
  rows.size == @was.rows.size
    and all_strays.size == @was.strays.size
    and every s in 0..all_strays.size {
      piece = piece_of(rows, s, (1 << @segment_bits) * @format.layout.words)
      if s < min(count, is_merged.size) {
        @is_done(piece, all_strays[s], s, is_merged[s])
      } else {
        piece == @was.piece(s) and all_strays[s] == @was.strays[s]
      }
    }
}

proof fn packed_rows_are_merged(
  merge: Merge,
  rows: [u64],
  before: [u64],
  whole: [u64],
  first: Size,
  count: Int,
  left: [Size],
) {
  spec format = merge.format
  spec total = rows.size / format.layout.words

  require rows.size <= 1 << 56, rows.size == before.size, merge.was.has_rows(before, whole, first)
  require count == (merge.other.size - first).clamp(0, total)
  require every r in count..total { format.row(rows, r) == format.row(before, r) }
  require every r in 0..count {
    blocks.is_merged(
      format,
      format.row(rows, r),
      format.row(before, r),
      merge.other.format,
      merge.other.stored().row(first + r),
      not left.has(r),
    )
  }

  claim merge.has_done_rows(rows, whole, first, left)

  // A program that imports the package proves this again, and only just does without the step.
  prove total <= rows.size
  prove every r in 0..total {
    row = format.row(rows, r)
    strays.is_sound(format, row, whole)
      and strays.number_of(row) == strays.number_of(format.row(before, r))
      and merge.is_row_done(row, whole, first + r, not left.has(r))
  }
}

proof fn one_more_row_merged(
  merge: Merge,
  rows: [u64],
  whole: [u64],
  old_rows: [u64],
  old_whole: [u64],
  first: Int,
  left: [Size],
  theirs: [u64],
) {
  spec format = merge.format

  require left.size > 0, left[0] < rows.size / format.layout.words, rows.size <= 1 << 56
  require merge.has_done_rows(old_rows, old_whole, first, left)
  require chunks.is_same_but(rows, old_rows, left[0], format.layout.words)

  spec row = format.row(rows, left[0])
  spec old_row = format.row(old_rows, left[0])

  require strays.is_rewritten(format, row, whole, old_row, old_whole),
    theirs.size == format.base.size
  require every i in 0..theirs.size {
    theirs[i] == merge.other.stored().edits(first + left[0], i)
      and strays.edits(format, row, whole, i)
        == max(strays.edits(format, old_row, old_whole, i), theirs[i])
  }

  claim merge.has_done_rows(rows, whole, first, left[1..])

  prove every r: Size { left.has(r) == (r == left[0] or left[1..].has(r)) }
  prove merge.is_row_done(row, whole, first + left[0], true)
  prove every r in 0..rows.size / format.layout.words {
    r == left[0]
      or (format.row(rows, r) == format.row(old_rows, r)
        and strays.is_sound(format, format.row(rows, r), whole)
        and strays.are_apart(format.row(rows, r), row)
        and merge.is_row_done(format.row(rows, r), whole, first + r, not left.has(r)))
  } by {
    if r != left[0] {
      strays.other_is_kept(format, row, whole, old_row, old_whole, format.row(old_rows, r))
    }
  }
}

proof fn merge_is_done(merge: Merge, now: Stored, is_merged: [Bool], is_done: Bool) {
  spec was = merge.was

  require identical(now.format, merge.format),
    now.size == was.size,
    now.segment_bits == was.segment_bits
  require is_merged.size == segments_for(min(was.size, merge.other.size), was.segment_bits)
  require merge.has_done(now.rows, now.strays, is_merged, is_merged.size)
  require if is_done {
    every s in 0..is_merged.size { is_merged[s] }
  }

  claim now.is_valid()
  claim every clock: Size {
    every i: Size {
      is_raised(
        now.edits(clock, i),
        was.edits(clock, i),
        merge.other.stored().edits(clock, i),
        is_done and clock < now.size,
      )
    }
  } by {
    if clock < now.size {
      clock_has_row(now, clock)
      clock_has_row(was, clock)
      segment = clock >> now.segment_bits
      unfold now.edits(clock, i)
      if segment < is_merged.size {
        unfold merge.is_done(now.piece(segment), now.strays[segment], segment, is_merged[segment])
      } else {
        unfold was.edits(clock, i)
        if clock < merge.other.size {
          segment_is_there(clock, min(was.size, merge.other.size), was.segment_bits)
        }
      }
    }
  }

  prove was.rows.size == was.size * was.format.layout.words
  prove was.strays.size == segments_for(was.size, was.segment_bits)
  prove every s in 0..now.strays.size {
    strays.is_segment(now.format, now.piece(s), now.strays[s])
  } by {
    list_has_segment(was, s)
    if s < is_merged.size {
      unfold merge.is_done(now.piece(s), now.strays[s], s, is_merged[s])
    }
  }

  segments_make_list(now)
}
