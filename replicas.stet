// Work on two replicas' whole lists, in which clocks with the same number belong to the same
// record. A clock that's past the end of the shorter list counts as having no edits.
//
// Each segment is a job for one core. Vector code does most of its clocks, and leaves the rest to
// be unpacked one at a time.

part of laneclocks

// How many clocks ahead the strays are fetched.
const prefetch_distance = 8

// A merge that keeps the list's base and lanes. Each segment may add `room` words of strays.
type Merge {
  format: read Format,
  other: read Clocks,
  pairing: read Pairing?,
  segment_bits: SegmentBits,
  segment_words: Size,
  room: Size,
  was: ProofOnly<Stored>,
}
  claim @was.is_valid() and identical(@was.format, @format) and @was.segment_bits == @segment_bits
  claim @segment_words == (1 << @segment_bits) * @format.layout.words
  claim @other.base.size <= @format.base.size
  claim if @pairing is some(paired) { paired.is_for(@format, @other.format) }

// Says how each clock stands to the one with its number in the other list.
pub fn Clocks.compare_all(self, other: Clocks) -> List<Verdict> {
  claim result.size == max(@size, other.size)
  claim every clock in 0..result.size { @has_verdict(result[clock], clock, other, clock) }

  var verdicts = List.filled(max(@size, other.size), Verdict.equal)
  pairing = @pairing_with(other)
  verdicts.parallel_chunks(@segment_size(), (first, edit found) => {
    invariant every clock in 0..min(first, verdicts.size) {
      @is_judged_unless_held(verdicts[clock], other, clock)
    }

    @compare_segment(other, pairing, first, edit found)
  })

  held = @held_clocks() + other.held_clocks()
  for n, clock in held {
    invariant verdicts.size == max(@size, other.size)
    invariant every c in 0..verdicts.size {
      held[n..].has(c) or @has_verdict(verdicts[c], c, other, c)
    }

    verdicts[clock] = @compare_unpacked(clock, other, clock)
  }

  verdicts
}

// Merges each of the other list's clocks into the one with its number here. Any clocks and copies
// that only the other list has are added. Each copy takes a lane in every clock, so check a peer's
// numbers of both first.
pub fn Clocks.merge_all(edit self, other: Clocks) {
  claim @size == max(old @size, other.size) and @copies() == max(old @copies(), other.copies())
  claim every clock: Size {
    every i: Size {
      @edits(clock, i) == max((old self).edits(clock, i), other.edits(clock, i))
    }
  }

  @settle_all()
  @merge_stored(other)
  held = other.held_clocks()
  for n, clock in held {
    invariant @is_between(old self, other) and @holds_no_ticks() and @has_room_for(old self, other)
    invariant every c: Size {
      every i: Size { held[n..].has(c) or @edits(c, i) >= other.edits(c, i) }
    }

    @raise_to(clock, other.counters(clock))
  }

  @count_changes(other.size)
}

// Merges all but the other list's held ticks.
fn Clocks.merge_stored(edit self, other: Clocks) {
  proved require @holds_no_ticks()

  claim @is_between(old self, other) and @holds_no_ticks() and @has_room_for(old self, other)
  claim @includes_stored(other, other.size)

  copies = max(@copies(), other.copies())
  if copies <= @format.layout.lanes() { _ = @add_copies(copies - @copies()) }
  if @copies() < copies or not @merge_in_place(other) {
    @refit(copies, other)
    return
  }

  for clock in @size..other.size {
    invariant @size == clock and @base.size == copies

    @append(other.counters(clock))
  }

  @repack_if_strays_pile_up()
}

fn Clocks.compare_segment(
  self,
  other: Clocks,
  pairing: Pairing?,
  first: Size,
  edit found: [Verdict],
) {
  proved require if pairing is some(paired) { paired.is_for(@format, other.format) }

  claim every clock in first..first + found.size {
    @is_judged_unless_held(found[clock - first], other, clock)
  }

  done = (min(@size, other.size) - first).clamp(0, found.size)
  (our_rows, their_rows) = (@rows_of(first, done), other.rows_of(first, done))
  var codes = List.filled(done, u8(0)), left = List<Size>()
  if pairing is some(paired) {
    paired.compare(our_rows.words, their_rows.words, edit codes, edit left)
  } else {
    columns.compare(our_rows, their_rows, edit codes, edit left)
  }

  decode(codes, edit found[..done])
  prove every r in 0..done {
    left.has(r) or @is_judged_unless_held(found[r], other, first + r)
  } by {
    if not left.has(r) { code_is_verdict(self, other, first + r, codes[r], found[r]) }
  }

  push_range(done, found.size, edit left)
  for n, row in left {
    invariant every r in 0..found.size {
      left[n..].has(r) or @is_judged_unless_held(found[r], other, first + r)
    }

    if left.get(n + prefetch_distance) is some(later) {
      @prefetch_stray(first + later)
      other.prefetch_stray(first + later)
    }

    found[row] = @compare_unpacked(first + row, other, first + row)
  }
}

simd fn decode(codes: [u8], edit verdicts: [Verdict]) {
  require verdicts.size == codes.size

  claim every r in 0..codes.size { is_decoded(verdicts[r], codes[r]) }

  // Looking each one up, as `verdict` does, wouldn't become vector code.
  for i, code in codes {
    verdicts[i] = if code < 2 {
      if code == 0 { :equal } else { :earlier }
    } else {
      if code == 2 { :later } else { :conflicting }
    }
  }
}

// Merges the clocks that both lists have, keeping the base and the lanes. It gives up, perhaps
// partway, where it's better to choose those again. Making strays of many clocks would set off a
// repack with lanes wide enough to span both old and new counters.
fn Clocks.merge_in_place(edit self, other: Clocks) -> Bool {
  proved require @holds_no_ticks() and other.base.size <= @base.size

  claim @size == old @size and @base == old @base and @holds_no_ticks()
  claim every clock: Size {
    every i: Size {
      is_raised(
        @stored().edits(clock, i),
        (old self).stored().edits(clock, i),
        other.stored().edits(clock, i),
        result and clock < @size,
      )
    }
  }

  few = max(@size, other.size) / 16
  common = min(@size, other.size)
  pairing = @pairing_with(other)
  if other.size - common > few or (pairing is none and common > max(few, block_size)) {
    return false
  }

  if common == 0 { return true }

  spec was = @stored()
  var is_merged = List.filled(common.ceil_div(@segment_size()), false)
  room = few / is_merged.size * @copies()
  merge = Merge {
    format: @format,
    other,
    pairing,
    segment_bits: @segment_bits,
    segment_words: @segment_size() * @format.layout.words,
    room,
    was: proof_only(was),
  }

  proof segments_grow(common, @segment_bits)
  proof segments_keep_order(common, @size, @segment_bits)
  merge.merge_segments(edit @rows, edit @strays, edit is_merged)
  is_done = not is_merged.has(false)
  proof merge_is_done(merge, @stored(), is_merged, is_done)
  @may_be_full |= other.may_be_full
  @stray_words = words_in(@strays)
  is_done
}

// Merges a segment for each item of `is_merged`, which says whether it finished.
fn Merge.merge_segments(
  self,
  edit rows: [u64],
  edit all_strays: [List<u64>],
  edit is_merged: [Bool],
) {
  proved require rows == @was.rows
    and all_strays == @was.strays
    and is_merged.size <= all_strays.size

  claim @has_done(rows, all_strays, is_merged, is_merged.size)

  parallel.each_index(is_merged.size, segment => {
    invariant @has_done(rows, all_strays, is_merged, segment)

    spec rows_before = rows
    proof chunks.piece_is_slice(@was.rows, segment, @segment_words)
    is_merged[segment] = @merge_segment(
      segment,
      edit rows.chunk_up_to(segment, @segment_words),
      edit all_strays[segment],
    )
    proof chunks.piece_is_slice(rows, segment, @segment_words)
    proof chunks.other_pieces_are_same(rows, rows_before, segment, segment + 1, @segment_words)
  })
}

// Gives up once it has added more than `room` words of strays.
fn Merge.merge_segment(self, segment: Size, edit rows: [u64], edit our_strays: List<u64>) -> Bool {
  spec start = segment * @segment_words
  proved require segment < @was.strays.size and our_strays == @was.strays[segment]
  proved require rows.size == @was.piece(segment).size
  proved require every at in 0..rows.size { @was.rows.get(start + at) == rows[at] }

  claim @is_done(rows, our_strays, segment, result)

  proof chunks.piece_is_slice(@was.rows, segment, @segment_words)
  first = segment * (1 << @segment_bits)
  var left = List<Size>()
  @merge_packed(segment, edit rows, edit left)

  limit = our_strays.size + @room
  with_zeros(@format.base.size, (edit theirs) => {
    for n, row in left {
      invariant @has_done_rows(rows, our_strays, first, left[n..])

      if left.get(n + prefetch_distance) is some(later) {
        strays.prefetch(@format, rows, our_strays, later)
        @other.prefetch_stray(first + later)
      }

      spec rows_before = rows
      spec strays_before = our_strays
      @other.read_stored(first + row, edit theirs)
      strays.raise(@format, edit rows, edit our_strays, row, theirs)
      proof one_more_row_merged(
        self,
        rows,
        our_strays,
        rows_before,
        strays_before,
        first,
        left[n..],
        theirs,
      )
      if our_strays.size > limit { return false }
    }

    true
  })
}

// Merges a segment's rows in vector code, and adds those that it can't to `left`.
inline fn Merge.merge_packed(self, segment: Size, edit rows: [u64], edit left: List<Size>) {
  proved require left.is_empty() and segment < @was.strays.size and rows == @was.piece(segment)

  spec whole = @was.strays[segment]
  claim every r in left {
    r < rows.size / @format.layout.words and segment * (1 << @segment_bits) + r < @other.size
  }

  claim @has_done_rows(rows, whole, segment * (1 << @segment_bits), left)

  proof list_has_segment(@was, segment)
  (first, words) = (segment * (1 << @segment_bits), @format.layout.words)
  count = (@other.size - first).clamp(0, rows.size / words)
  if @pairing is some(paired) {
    theirs = @other.rows_of(first, count).words
    proof chunks.count_of_chunks(theirs, count, words)
    proof chunks.front_has_chunks(rows, count, words)
    paired.merge(edit rows[..count * words], theirs, edit left)
    proof chunks.front_has_chunks(rows, count, words)
    proof chunks.end_is_same(rows, old rows, count, words)
    proof packed_rows_are_merged(self, rows, old rows, whole, first, count, left)
  } else {
    push_range(0, count, edit left)
  }
}

fn Clocks.pairing_with(self, other: Clocks) -> Pairing? {
  claim if result is some(paired) { paired.is_for(@format, other.format) }

  if min(@size, other.size) < block_size { none } else { Pairing.new(@format, other.format) }
}

fn Clocks.rows_of(self, first: Size, count: Size) -> Rows {
  claim identical(result.format, @format)
  claim every r in 0..count { result.row(r) == @stored().row(first + r) }
  claim if count == 0 or first + count <= @size {
    result.words.size == count * @format.layout.words and @format.are_rows(result.words, count)
  }

  Rows { format: @format, words: @rows }.within(first, count)
}

inline fn Clocks.prefetch_stray(self, clock: Size) {
  if clock < @size { strays.prefetch(@format, @rows, @strays_near(clock), clock) }
}
