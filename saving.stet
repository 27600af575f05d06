// Turns a list of clocks into bytes, and reads it back. FORMAT.md describes them.

part of laneclocks

pub type BadBytes = frames.BadBytes

// Returns bytes that `from_bytes` can read on any machine, in this release or a later one.
pub fn Clocks.to_bytes(self) -> List<u8> {
  var snapshot = @new_snapshot(@size)
  for clock in 0..@size { @add_to(edit snapshot, clock) }

  var bytes = frames.start(snapshot.byte_size())
  snapshot.write(edit bytes)
  frames.finish(edit bytes, :clocks)
  bytes
}

// Reads what `to_bytes` returned. It's safe to give this any bytes at all.
pub fn Clocks.from_bytes(bytes: [u8]) -> Clocks fails BadBytes {
  Clocks.read_with_segments(bytes, usual_segment_bits)
}

internal fn Clocks.read_with_segments(bytes: [u8], segment_bits: SegmentBits) -> Clocks
    fails BadBytes {
  Clocks.from_snapshot(Snapshot.read(frames.open(bytes, :clocks)), segment_bits)
}

// Makes an empty snapshot that this list's clocks can be added to.
internal fn Clocks.new_snapshot(self, capacity: Size) -> Snapshot {
  Snapshot.new(@format, capacity)
}

internal inline fn Clocks.add_to(self, edit snapshot: Snapshot, clock: Size) {
  row = @row(clock)
  if @is_held(clock) {
    snapshot.add_counters(@counters(clock))
  } else if is_stray(row[0]) {
    snapshot.add_counters(@stray(clock))
  } else {
    snapshot.add_row(row)
  }
}

// The list takes over the snapshot's rows, and then gets its strays one at a time.
fn Clocks.from_snapshot(take snapshot: Snapshot, segment_bits: SegmentBits) -> Clocks {
  Split { format, size, rows, marks, unpacked } = snapshot.split()
  var clocks = Clocks.with_rows(format, size, rows, segment_bits)
  for mark in marks {
    clocks.place(mark.clock, unpacked.chunk(mark.number, clocks.copies()))
  }

  clocks.review_length()
  clocks
}

fn Clocks.with_rows(
  take format: Format,
  size: Size,
  take rows: List<u64>,
  segment_bits: SegmentBits,
) -> Clocks {
  // These two don't start afresh, or a list that's often read back might never be repacked. Its
  // strays will count towards the limit, and its lanes are reviewed at the next power of two.
  stray_limit = stray_allowance(rows.size)
  reviewed_size = (1 << size.bit_width()) / 2

  Clocks {
    size,
    base: format.base,
    may_be_full: format.base.has(u64.max_value() - format.max_offset),
    format,
    rows,
    segment_bits,
    strays: List.filled(size.ceil_div(1 << segment_bits), []),
    stray_limit,
    reviewed_size,
  }
}
