// Chooses the base and the lanes again, and rewrites the rows to match. schedule.stet says when a
// list does that by itself.

part of laneclocks

// The rows are rewritten where they are, this many segments at a time, so only those are copied.
const wave_segments = 32

// A change from one format to another, which merges in the other list if there is one.
type Repack {
  from: read Format,
  to: read Format,
  old_size: Size,
  size: Size,
  segment_bits: SegmentBits,
  other: read Clocks?,
  was: ProofOnly<Stored>,
}
  claim @was.is_valid() and identical(@was.format, @from)
  claim @was.size == @old_size and @was.segment_bits == @segment_bits
  claim @size == max(@old_size, @other?.size else 0)
  claim @to.base.size >= max(@from.base.size, @other?.base.size else 0)

// Advances the base to the oldest clocks, and chooses the lanes' width again. This happens by
// itself when clocks outgrow their lanes. When they draw together, it only does to get a very long
// list down to two words a clock, so call it once replicas have caught up. It reads every clock at
// least twice, and changes none.
pub fn Clocks.repack(edit self) {
  claim @is_like(old self)

  @settle_all()
  @rewrite(@copies(), @fit_for(@copies(), none, @size, is_snug: true), none)
}

// Like `repack`, but it chooses from a sample of a long list. It may also add copies, and merge in
// another list.
fn Clocks.refit(edit self, copies: Size, other: read Clocks?) {
  proved require @can_take(copies, other)

  claim @has_taken(old self, copies, other)

  @rewrite(copies, @fit_for(copies, other, @segment_size(), @suits_snug_fit(other)), other)
}

// Finding a snug fit can take much longer than rewriting a short list. And where strays have piled
// up, the clocks are moving on, and would outgrow it at once.
fn Clocks.suits_snug_fit(self, other: read Clocks?) -> Bool {
  max(@size, other?.size else 0) >= 4 * @segment_size()
    and @stray_words <= stray_allowance(@rows.size)
}

fn Clocks.fit_for(
  self,
  copies: Size,
  other: read Clocks?,
  sample_size: Size,
  is_snug: Bool,
) -> Fit {
  fit.choose_by_sample(
    max(@size, other?.size else 0),
    sample_size,
    copies,
    is_snug,
    (clock, edit counters) => {
      @read_or_zero(clock, edit counters)
      if other is some(peer) { peer.raise_buffer(clock, edit counters) }
    },
  )
}

// Packs the clocks as `chosen` says, each merged with the other list's if there is one.
fn Clocks.rewrite(edit self, copies: Size, chosen: Fit, other: read Clocks?) {
  require chosen.base.size == copies
  proved require @can_take(copies, other)

  claim @has_taken(old self, copies, other)

  spec was = @stored()
  format = Format.new(chosen.layout, chosen.base)
  size = max(@size, other?.size else 0)
  repack = Repack {
    from: @format,
    to: format,
    old_size: @size,
    size,
    segment_bits: @segment_bits,
    other,
    was: proof_only(was),
  }

  proof segments_grow(size, @segment_bits)
  proof segments_keep_order(@size, size, @segment_bits)
  @strays.grow_to(size.ceil_div(@segment_size()), [])
  @rows.grow_to(size * format.layout.words, 0)
  repack.rewrite_rows(edit @rows, edit @strays)
  if @rows.size > size * format.layout.words {
    @rows.truncate(size * format.layout.words)
    @rows.shrink_to_fit()
  }

  proof repack_is_done(repack, Stored {
    format,
    rows: @rows,
    strays: @strays,
    segment_bits: @segment_bits,
    size,
  })

  @size = size
  @base = format.base
  @format = format
  @may_be_full |= @base.has(u64.max_value() - @format.max_offset) or (other?.may_be_full else false)
  @stray_words = words_in(@strays)
  @schedule = @schedule.after_repack(size, @rows.size, @stray_words)
  @enable_speedups()
}

// `rows` starts with the old rows, and has room for the new ones.
fn Repack.rewrite_rows(self, edit rows: [u64], edit all_strays: [List<u64>]) {
  spec end = @size * @to.layout.words
  proved require @was.rows.is_prefix_of(rows) and end <= rows.size
  proved require all_strays.size == segments_for(@size, @segment_bits)
  proved require every s in 0..all_strays.size { all_strays[s] == (@was.strays.get(s) else []) }

  claim @has_done(rows[..end], all_strays, 0, all_strays.size)

  segment_size = 1 << @segment_bits
  (old_words, words) = (@from.layout.words, @to.layout.words)
  (old_piece, piece) = (segment_size * old_words, segment_size * words)
  (old_end, new_end) = (@old_size * old_words, @size * words)
  prove old_end == @was.rows.size
  proof mul_monotonic(min(words, old_words), max(words, old_words), segment_size)

  // Going in this direction, a wave never writes over rows that a later one has yet to read.
  is_growing = words > old_words
  waves = all_strays.size.ceil_div(wave_segments)
  var copied = List.filled(min(old_end, wave_segments * old_piece), u64(0))
  for n in 0..waves {
    spec low = wave_segments * if is_growing { waves - n } else { 0 }
    spec high = wave_segments * if is_growing { waves } else { n }

    invariant @has_done(rows[..end], all_strays, low, high)
    invariant every s in 0..all_strays.size {
      low <= s < high or all_strays[s] == (old all_strays)[s]
    }

    invariant every at in 0..old_end {
      (if is_growing { at >= low * old_piece } else { at < high * old_piece })
        or rows[at] == @was.rows[at]
    }

    first = wave_segments * if is_growing { waves - 1 - n } else { n }
    last = first + wave_segments
    proof mul_monotonic(min(piece, old_piece), max(piece, old_piece), first)
    proof mul_monotonic(min(piece, old_piece), max(piece, old_piece), last)
    proof chunks.same_or_apart(last, waves * wave_segments, old_piece)
    proof segments_cover(@old_size, @size, @segment_bits, waves * wave_segments, old_words)
    old_rows = rows[min(first * old_piece, old_end)..min(last * old_piece, old_end)]
    count = old_rows.size
    copy_in_parallel(edit copied[..count], old_rows, old_piece)

    spec rows_before = rows
    before = Rows { format: @from, words: copied[..count] }
    proof chunks.part_has_chunks(
      @was.rows,
      before.words,
      first * segment_size,
      wave_segments * segment_size,
      old_words,
    )
    @rewrite_wave(
      first,
      before,
      edit rows[min(first * piece, new_end)..min(last * piece, new_end)],
      edit all_strays[first..min(last, all_strays.size)],
    )

    proof chunks.part_has_pieces(rows[..end], first, wave_segments, piece)
    proof chunks.other_pieces_are_same(rows[..end], rows_before[..end], first, last, piece)
    prove @has_done(rows[..end], all_strays, first, last)
  }
}

inline fn copy_in_parallel(edit to: [u64], from: [u64], piece: Size) {
  require to.size == from.size

  claim to == from

  to.parallel_chunks(piece, (at, edit words) => words.copy_from(from[at..at + words.size]))
}

// Rewrites the segments from `first` on, given a copy of their old rows.
fn Repack.rewrite_wave(
  self,
  first: Size,
  before: Rows,
  edit rows: [u64],
  edit all_strays: [List<u64>],
) {
  spec size = 1 << @segment_bits
  proved require @are_old_rows(before, first * size, wave_segments * size)
    and all_strays.size <= wave_segments
  proved require every s in 0..all_strays.size {
    all_strays[s] == (@was.strays.get(first + s) else [])
  }

  claim every s in 0..all_strays.size {
    @is_done(piece_of(rows, s, size * @to.layout.words), all_strays[s], first + s)
  }

  segment_size = 1 << @segment_bits
  piece = segment_size * @to.layout.words
  parallel.each_index(all_strays.size, segment => {
    invariant every s in 0..segment { @is_done(piece_of(rows, s, piece), all_strays[s], first + s) }
    invariant every s in segment..all_strays.size { all_strays[s] == (old all_strays)[s] }

    spec rows_before = rows
    proof chunks.piece_is_slice(rows, segment, piece)
    proof chunks.piece_is_short(rows, segment, segment_size, @to.layout.words)
    proof chunks.same_or_apart(segment, wave_segments, segment_size)
    all_strays[segment] = @rewrite_segment(
      first + segment,
      before.within(segment * segment_size, segment_size),
      all_strays[segment],
      edit rows.chunk_up_to(segment, piece),
    )

    proof chunks.piece_is_slice(rows, segment, piece)
    proof chunks.other_pieces_are_same(rows, rows_before, segment, segment + 1, piece)
  })
}

// Fills in a segment's rows, and returns its strays.
fn Repack.rewrite_segment(
  self,
  segment: Size,
  before: Rows,
  old_strays: [u64],
  edit rows: [u64],
) -> List<u64> {
  spec size = 1 << @segment_bits
  proved require @are_old_rows(before, segment * size, size)
    and rows.size / @to.layout.words <= size
  proved require old_strays == (@was.strays.get(segment) else [])

  claim @is_done(rows, result, segment)

  first = segment * (1 << @segment_bits)
  count = rows.size / @to.layout.words
  var sources = List<Rows>(), left = List<Size>(), new_strays = List<u64>()
  if before.count() > 0 { sources.push(before) }
  if @other is some(peer) and peer.size > first { sources.push(peer.rows_of(first, count)) }
  columns.pack(sources, @to, edit rows, edit left)
  prove every r in 0..count {
    left.has(r)
      or (@to.is_packed(@to.row(rows, r)) and @is_row_done(@to.row(rows, r), [], first + r))
  } by {
    if not left.has(r) {
      sources_are_merged(self, before, sources, @to.row(rows, r), first, count, r)
    }
  }

  with_zeros(@to.base.size, (edit counters) => {
    for n, row in left {
      invariant @has_done_rows(rows, new_strays, first, left[n..])

      @read_merged(before, old_strays, segment, row, edit counters)
      spec rows_before = rows
      spec strays_before = new_strays
      overwrite(@to, edit rows, edit new_strays, row, counters)
      proof one_more_row_done(
        self,
        rows,
        new_strays,
        rows_before,
        strays_before,
        first,
        left[n..],
        counters,
      )
    }
  })

  new_strays
}

// Reads what a row of a segment should hold.
inline fn Repack.read_merged(
  self,
  before: Rows,
  old_strays: [u64],
  segment: Size,
  row: Size,
  edit counters: [u64],
) {
  spec size = 1 << @segment_bits
  proved require @are_old_rows(before, segment * size, size) and row < size
  proved require old_strays == (@was.strays.get(segment) else [])

  claim every i in 0..counters.size {
    counters[i] == merged_edits(@was, @other, segment * size + row, i)
  }

  clock = segment * (1 << @segment_bits) + row
  if clock < @old_size {
    proof clock_is_in(segment, row, @segment_bits)
    proof clock_is_sound(@was, clock)
    strays.read(before.format, before.words, old_strays, row, edit counters)
  } else {
    counters.fill(0)
  }

  if @other is some(peer) { peer.raise_buffer(clock, edit counters) }
}

// Writes a clock over a row whose contents mean nothing.
inline fn overwrite(
  format: Format,
  edit rows: [u64],
  edit whole: List<u64>,
  clock: Size,
  counters: [u64],
) {
  proved require chunks.is_whole(whole, format.base.size)

  claim is_overwritten(format, rows, whole, old rows, old whole, clock, counters)

  edit row = rows.chunk(clock, format.layout.words)
  row.fill(0)
  strays.write(format, edit row, edit whole, counters)
  proof chunks.chunk_is_slice(rows, clock, format.layout.words)
  proof chunks.others_are_same(rows, old rows, clock, format.layout.words)
}

// Merges a clock into a buffer that has room for all the copies.
fn Clocks.raise_buffer(self, clock: Size, edit counters: [u64]) {
  claim every i in 0..counters.size {
    counters[i] == max((old counters)[i], @stored().edits(clock, i))
  }

  with_zeros(counters.size, (edit own) => {
    @read_or_zero(clock, edit own)
    for i, edit counter in counters { counter = max(counter, own[i]) }
  })
}
