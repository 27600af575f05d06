// Work on two replicas' whole lists, in which clocks with the same number belong to the same
// record. A clock that's past the end of the shorter list counts as having no edits.
//
// Each segment is a job for one core. Vector code does most of its clocks, and leaves the rest to
// be unpacked one at a time.

part of laneclocks

// How many clocks ahead the strays are fetched.
const prefetch_distance = 8

// Says how each clock stands to the one with its number in the other list.
pub fn Clocks.compare_all(self, other: Clocks) -> List<Verdict> {
  var verdicts = List.filled(max(@size, other.size), Verdict.equal)
  pairing = @pairing_with(other)
  verdicts.parallel_chunks(@segment_size(), (first, edit found) => {
    @compare_segment(other, pairing, first, edit found)
  })

  for clock in @held_clocks() + other.held_clocks() {
    verdicts[clock] = @compare_unpacked(clock, other, clock)
  }

  verdicts
}

// Merges each of the other list's clocks into the one with its number here. Any clocks and copies
// that only the other list has are added.
pub fn Clocks.merge_all(edit self, other: Clocks) {
  @settle_all()
  @may_be_full |= other.may_be_full
  @merge_stored(other)
  for clock in other.held_clocks() { @raise_to(clock, other.counters(clock)) }
}

// Merges all but the other list's held ticks.
fn Clocks.merge_stored(edit self, other: Clocks) {
  copies = max(@copies(), other.copies())
  if copies <= @format.layout.lanes() { _ = @add_copies(copies - @copies()) }
  if @copies() < copies or not @merge_in_place(other) {
    @refit(copies, other)
    return
  }

  for clock in @size..other.size { @append(other.counters(clock)) }
  @limit_strays()
}

fn Clocks.compare_segment(
  self,
  other: Clocks,
  pairing: Pairing?,
  first: Size,
  edit found: [Verdict],
) {
  done = (min(@size, other.size) - first).clamp(0, found.size)
  (our_rows, their_rows) = (@rows_of(first, done), other.rows_of(first, done))
  var codes = List.filled(done, u8(0)), left = List<Size>()
  if pairing is some(paired) {
    paired.compare(our_rows.words, their_rows.words, edit codes, edit left)
  } else {
    columns.compare(our_rows, their_rows, edit codes, edit left)
  }

  decode(codes, edit found[..done])
  for row in done..found.size { left.push(row) }
  for n, row in left {
    if left.get(n + prefetch_distance) is some(later) {
      @prefetch_stray(first + later)
      other.prefetch_stray(first + later)
    }

    found[row] = @compare_unpacked(first + row, other, first + row)
  }
}

simd fn decode(codes: [u8], edit verdicts: [Verdict]) {
  require verdicts.size == codes.size

  // Looking each one up, as `verdict` does, wouldn't become vector code.
  for i, code in codes {
    verdicts[i] = if code < 2 {
      if code == 0 { :equal } else { :earlier }
    } else {
      if code == 2 { :later } else { :conflicting }
    }
  }
}

// Merges the clocks that both lists have, keeping the base and the lanes. It gives up, perhaps
// partway, where it's better to choose those again. Making strays of many clocks would set off a
// repack with lanes wide enough to span both old and new counters.
fn Clocks.merge_in_place(edit self, other: Clocks) -> Bool {
  few = max(@size, other.size) / 16
  common = min(@size, other.size)
  pairing = @pairing_with(other)
  if other.size - common > few or (pairing is none and common > max(few, block_size)) {
    return false
  }

  if common == 0 { return true }

  (segment_size, words) = (@segment_size(), @format.layout.words)
  var is_merged = List.filled(common.ceil_div(segment_size), false)
  room = few / is_merged.size * @copies()
  format = @format
  edit rows = @rows[..common * words]
  edit all_strays = @strays[..is_merged.size]
  parallel.each_index(is_merged.size, segment => {
    edit our_rows = rows.chunk_up_to(segment, segment_size * words)
    is_merged[segment] = merge_segment(
      format,
      edit our_rows,
      edit all_strays[segment],
      other,
      pairing,
      segment * segment_size,
      room,
    )
  })

  @count_strays()
  not is_merged.has(false)
}

// Gives up once it has added more than `room` words of strays.
fn merge_segment(
  format: Format,
  edit rows: [u64],
  edit our_strays: List<u64>,
  other: Clocks,
  pairing: Pairing?,
  first: Size,
  room: Size,
) -> Bool {
  count = rows.size / format.layout.words
  var left = List<Size>()
  if pairing is some(paired) {
    paired.merge(edit rows, other.rows_of(first, count).words, edit left)
  } else {
    for row in 0..count { left.push(row) }
  }

  limit = our_strays.size + room
  with_zeros(format.base.size, (edit theirs) => {
    for n, row in left {
      if left.get(n + prefetch_distance) is some(later) {
        strays.prefetch(format, rows, our_strays, later)
        other.prefetch_stray(first + later)
      }

      other.read_stored(first + row, edit theirs)
      strays.raise(format, edit rows, edit our_strays, row, theirs)
      if our_strays.size > limit { return false }
    }

    true
  })
}

fn Clocks.pairing_with(self, other: Clocks) -> Pairing? {
  if min(@size, other.size) < block_size { none } else { Pairing.new(@format, other.format) }
}

fn Clocks.rows_of(self, first: Size, count: Size) -> Rows {
  Rows { format: @format, words: @rows }.within(first, count)
}

inline fn Clocks.prefetch_stray(self, clock: Size) {
  if clock < @size { strays.prefetch(@format, @rows, @strays_near(clock), clock) }
}

inline fn Clocks.read_or_zero(self, clock: Size, edit counters: [u64]) {
  if clock < @size { @read_stored(clock, edit counters) } else { counters.fill(0) }
}
