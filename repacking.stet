// Chooses the base and the lanes again, and rewrites the rows to match.

part of laneclocks

// The rows are rewritten where they are, this many segments at a time, so only those are copied.
const wave_segments = 32

// Checking the lanes' width as a list grows only needs a rough idea of its clocks.
const review_sample_size = 1000

// Advances the base to the oldest clocks, and chooses the lanes' width again. This happens by
// itself when clocks outgrow their lanes, but not when they draw together and could do with
// narrower ones, so call it once replicas have caught up. It reads every clock twice, and changes
// none.
pub fn Clocks.repack(edit self) {
  @settle_all()
  @rewrite(@fit_for(@copies(), none, @size), none)
}

// Like `repack`, but it chooses from a sample of a long list. It may also add copies, and merge in
// another list.
fn Clocks.refit(edit self, copies: Size, other: read Clocks?) {
  @rewrite(@fit_for(copies, other, @segment_size()), other)
}

inline fn Clocks.limit_strays(edit self) {
  if @stray_words > @stray_limit { @refit(@copies(), none) }
}

// A clock that was worth wider lanes in a short list may be a rarity in a long one.
fn Clocks.review_width(edit self) {
  @reviewed_size = @size
  if @fit_for(@copies(), none, review_sample_size).layout.words < @format.layout.words {
    @refit(@copies(), none)
  }
}

// Sets up the ways of saving time that would cost a short list more than they saved.
fn Clocks.review_length(edit self) {
  if @size >= @segment_size() / 64 { @format.add_windows() }
  if @size >= 4 * @segment_size() { @start_holding() }
}

// Waiting for new strays in proportion to the rows spreads a repack's cost over many changes. Rows
// that are pushed later don't add to this, or a base that was chosen from the first few clocks
// could stay for good.
fn stray_allowance(row_words: Size) -> Size { row_words / 4 }

fn Clocks.fit_for(self, copies: Size, other: read Clocks?, sample_size: Size) -> Fit {
  fit.choose_by_sample(
    max(@size, other?.size else 0),
    sample_size,
    copies,
    (clock, edit counters) => {
      @read_or_zero(clock, edit counters)
      if other is some(peer) { peer.raise_buffer(clock, edit counters) }
    },
  )
}

// Packs the clocks as `chosen` says, each merged with the other list's if there is one.
fn Clocks.rewrite(edit self, chosen: Fit, other: read Clocks?) {
  old_format = replace(edit @format, Format.new(chosen.layout, chosen.base))
  old_size = replace(edit @size, max(@size, other?.size else 0))
  (old_words, words) = (old_format.layout.words, @format.layout.words)
  @rows.grow_to(@size * words, 0)
  @strays.grow_to(@size.ceil_div(@segment_size()), [])

  // Going in this direction, a wave never writes over rows that a later one has yet to read.
  wave_size = wave_segments * @segment_size()
  waves = @size.ceil_div(wave_size)
  var copied = List.filled(min(old_size, wave_size) * old_words, u64(0))
  for n in 0..waves {
    first = wave_size * if words > old_words { waves - 1 - n } else { n }
    old_rows = @rows[min(first, old_size) * old_words..min(first + wave_size, old_size) * old_words]
    count = old_rows.size
    copied[..count].parallel_chunks(@segment_size() * old_words, (at, edit words_here) => {
      words_here.copy_from(old_rows[at..at + words_here.size])
    })

    @rewrite_wave(first, Rows { format: old_format, words: copied[..count] }, other)
  }

  if @rows.size > @size * words {
    @rows.truncate(@size * words)
    @rows.shrink_to_fit()
  }

  @base = @format.base
  @count_strays()
  @stray_limit = @stray_words + stray_allowance(@rows.size)
  @reviewed_size = @size
  @may_be_full |= @base.has(u64.max_value() - @format.max_offset)
  @review_length()
}

fn Clocks.rewrite_wave(edit self, first: Size, before: Rows, other: read Clocks?) {
  (segment_size, words) = (@segment_size(), @format.layout.words)
  count = min(@size - first, wave_segments * segment_size)
  format = @format
  edit rows = @rows[first * words..(first + count) * words]
  edit all_strays = @strays[first >> @segment_bits..]
  parallel.each_index(count.ceil_div(segment_size), segment => {
    edit new_rows = rows.chunk_up_to(segment, segment_size * words)
    start = segment * segment_size
    all_strays[segment] = rewrite_segment(
      format,
      edit new_rows,
      before.within(start, segment_size),
      all_strays[segment],
      other,
      first + start,
    )
  })
}

// Fills in the rows of the segment that starts at clock `first`, and returns its strays.
fn rewrite_segment(
  format: Format,
  edit rows: [u64],
  before: Rows,
  old_strays: [u64],
  other: read Clocks?,
  first: Size,
) -> List<u64> {
  words = format.layout.words
  count = rows.size / words
  var sources = List<Rows>(), left = List<Size>(), new_strays = List<u64>()
  if before.count() > 0 { sources.push(before) }
  if other is some(peer) and peer.size > first { sources.push(peer.rows_of(first, count)) }
  columns.pack(sources, format, edit rows, edit left)

  old_count = before.count()
  with_zeros(format.base.size, (edit counters) => {
    for row in left {
      if row < old_count {
        strays.read(before.format, before.words, old_strays, row, edit counters)
      } else {
        counters.fill(0)
      }

      if other is some(peer) { peer.raise_buffer(first + row, edit counters) }
      edit new_row = rows.chunk(row, words)
      new_row.fill(0)
      strays.write(format, edit new_row, edit new_strays, counters)
    }
  })

  new_strays
}

// Merges a clock into a buffer that has room for all the copies.
fn Clocks.raise_buffer(self, clock: Size, edit counters: [u64]) {
  with_zeros(counters.size, (edit own) => {
    @read_or_zero(clock, edit own)
    for i, edit counter in counters { counter = max(counter, own[i]) }
  })
}
