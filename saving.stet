// Turns a list of clocks into bytes, and reads it back. FORMAT.md describes them.

part of laneclocks

pub type BadBytes = frames.BadBytes

// Returns bytes that `from_bytes` can read on any machine, in this release or a later one.
pub fn Clocks.to_bytes(self) -> List<u8> {
  var snapshot = @new_snapshot(@size)
  for clock in 0..@size { @add_to(edit snapshot, clock) }

  var bytes = frames.start(snapshot.byte_size())
  snapshot.write(edit bytes)
  frames.finish(edit bytes, :clocks)
  bytes
}

// Reads what `to_bytes` returned. It's safe to give this any bytes at all.
pub fn Clocks.from_bytes(bytes: [u8]) -> Clocks fails BadBytes {
  Clocks.read_with_segments(bytes, usual_segment_bits)
}

internal fn Clocks.read_with_segments(bytes: [u8], segment_bits: SegmentBits) -> Clocks
    fails BadBytes {
  Clocks.from_snapshot(Snapshot.read(frames.open(bytes, :clocks)), segment_bits)
}

// Makes an empty snapshot that this list's clocks can be added to.
internal fn Clocks.new_snapshot(self, capacity: Size) -> Snapshot {
  Snapshot.new(@format, capacity)
}

internal inline fn Clocks.add_to(self, edit snapshot: Snapshot, clock: Size) {
  row = @row(clock)
  if @is_held(clock) {
    snapshot.add_counters(@counters(clock))
  } else if is_stray(row[0]) {
    snapshot.add_counters(@stray(clock))
  } else {
    snapshot.add_row(row)
  }
}

fn Clocks.from_snapshot(snapshot: Snapshot, segment_bits: SegmentBits) -> Clocks {
  format = snapshot.format
  var clocks = Clocks {
    size: snapshot.size,
    base: format.base,
    format,
    rows: List.filled(snapshot.rows.size, u64(0)),
    segment_bits,
    strays: List.filled(snapshot.size.ceil_div(1 << segment_bits), []),
    may_be_full: format.base.has(u64.max_value() - format.max_offset),

    // These two don't start afresh, or a list that's often read back might never be repacked. Its
    // strays count towards the limit, and its lanes are reviewed at the next power of two.
    stray_limit: stray_allowance(snapshot.rows.size),
    reviewed_size: (1 << snapshot.size.bit_width()) / 2,
  }

  for clock in 0..snapshot.size { clocks.load(snapshot, clock) }
  clocks.review_length()
  clocks
}

inline fn Clocks.load(edit self, snapshot: Snapshot, clock: Size) {
  row = snapshot.rows.chunk(clock, @format.layout.words)
  if is_stray(row[0]) {
    @place(clock, strays.counters_of(snapshot.format, snapshot.rows, snapshot.unpacked, clock))
  } else {
    for at, edit word in @rows.chunk(clock, @format.layout.words) { word = row[at] }
  }
}
