// Turns a list of clocks into bytes, and reads it back. FORMAT.md describes them.

part of laneclocks

pub type BadBytes = frames.BadBytes

// Returns bytes that `from_bytes` can read on any machine, in this release or a later one.
pub fn Clocks.to_bytes(self) -> List<u8> {
  claim list_in(result) is some(saved) and @has_contents(saved)

  var snapshot = @new_snapshot(@size)
  for clock in 0..@size {
    invariant snapshot.size == clock and @is_source_of(snapshot)
    invariant every done in 0..clock {
      every i: Size { snapshot.edits(done, i) == @edits(done, i) }
    }

    @add_to(edit snapshot, clock)
  }

  var bytes = frames.start(snapshot.byte_size())
  snapshot.write(edit bytes)
  frames.finish(edit bytes, :clocks)
  bytes
}

// Reads what `to_bytes` returned. It's safe to give this any bytes at all.
pub fn Clocks.from_bytes(bytes: [u8]) -> Clocks fails BadBytes {
  claim succeeds == (list_in(bytes) is not none)
  claim if succeeds { list_in(bytes) is some(saved) and result.has_contents(saved) }

  // The prover can't tell that the count of strays' words, which this adds to, fits a Size.
  claim never panics except [note_strays]

  Clocks.read_with_segments(bytes, usual_segment_bits)
}

internal fn Clocks.read_with_segments(bytes: [u8], segment_bits: SegmentBits) -> Clocks
    fails BadBytes {
  claim succeeds == (list_in(bytes) is not none)
  claim if succeeds { list_in(bytes) is some(saved) and result.has_contents(saved) }

  Clocks.from_snapshot(Snapshot.read(frames.open(bytes, :clocks)), segment_bits)
}

// Makes an empty snapshot that this list's clocks can be added to.
internal fn Clocks.new_snapshot(self, capacity: Size) -> Snapshot {
  claim result.size == 0 and @is_source_of(result)

  Snapshot.new(@format, capacity)
}

internal inline fn Clocks.add_to(self, edit snapshot: Snapshot, clock: Size) {
  proved require clock < @size and @is_source_of(snapshot)

  claim snapshot.has_one_more(old snapshot)
  claim every i: Size { snapshot.edits(old snapshot.size, i) == @edits(clock, i) }

  proof clock_is_sound(@stored(), clock)
  row = @row(clock)
  if @is_held(clock) {
    snapshot.add_counters(@counters(clock))
  } else if is_stray(row[0]) {
    snapshot.add_counters(@stray(clock))
  } else {
    snapshot.add_row(row)
  }
}

// The list takes over the snapshot's rows, and then gets its strays one at a time.
fn Clocks.from_snapshot(take snapshot: Snapshot, segment_bits: SegmentBits) -> Clocks {
  claim result.has_contents((old snapshot).contents())

  spec saved = snapshot.contents()
  Split { format, size, rows, marks, unpacked } = snapshot.split()
  var clocks = Clocks.with_rows(format, size, rows, segment_bits)
  for n, mark in marks {
    invariant clocks.size == size
      and clocks.base.size == saved.base.size
      and clocks.holds_no_ticks()
    invariant every clock in 0..size {
      (any later in n..marks.size { marks[later].clock == clock })
        or every i: Size { clocks.edits(clock, i) == saved.edits(clock, i) }
    }

    proof if saved.base.size > 0 {
      chunks.chunk_is_slice(unpacked, mark.number, saved.base.size)
    }

    clocks.place(mark.clock, unpacked.chunk(mark.number, clocks.copies()))
  }

  clocks.enable_speedups()
  clocks
}

fn Clocks.with_rows(
  take format: Format,
  size: Size,
  take rows: List<u64>,
  segment_bits: SegmentBits,
) -> Clocks {
  proved require rows.size == size * format.layout.words
  proved require every clock in 0..size { format.is_packed(format.row(rows, clock)) }

  claim result.size == size and result.base == (old format).base and result.holds_no_ticks()
  claim every clock in 0..size {
    every i: Size {
      result.edits(clock, i) == (old format).counter_in((old format).row(old rows, clock), i)
    }
  }

  schedule = Schedule.resumed(size, rows.size)
  no_strays: List<List<u64>> = List.filled(size.ceil_div(1 << segment_bits), [])
  proof packed_rows_are_valid(Stored { format, rows, strays: no_strays, segment_bits, size })

  Clocks {
    size,
    base: format.base,
    may_be_full: format.base.has(u64.max_value() - format.max_offset),
    format,
    rows,
    segment_bits,
    strays: no_strays,
    schedule,
  }
}

// The rest is only for the claims, and is never compiled.

// The list that some bytes hold, by FORMAT.md, or none if they break any of its rules.
internal spec fn list_in(bytes: [u8]) -> Contents? {
  saved = try contents_in(frames.body_of(bytes))
  if frames.is_framed(bytes, :clocks) and saved.is_valid() { saved } else { none }
}

// Whether the list has just these clocks and copies, with the same counters.
internal spec fn Clocks.has_contents(self, saved: Contents) -> Bool {
  @size == saved.size and @base.size == saved.base.size and every clock: Size {
    every i: Size { @edits(clock, i) == saved.edits(clock, i) }
  }
}

internal spec fn Clocks.is_source_of(self, snapshot: Snapshot) -> Bool {
  identical(snapshot.format, @format)
}
