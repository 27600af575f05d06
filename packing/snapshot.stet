// Clocks that are only added to and read, in the shape that they have as bytes (see FORMAT.md).
//
// They keep the format of the list that they came from, so their rows are copied as they are. There
// are no segments or held ticks, and the strays are in one list, in the order of their rows.

import ./format { Format }
import ./frames { BadBytes }
import ./lanes { Width, stray_mark }
import ./layout { Layout }
import ./strays { is_stray }

pub type Snapshot {
  pub readonly format: Format,
  pub readonly size: Size = 0,
  pub readonly rows: List<u64> = [],
  pub readonly unpacked: List<u64> = [],
}

// A snapshot that has been taken apart. Every row is packed, and `marks` has the clocks whose rows
// are only standing in for strays.
pub data Split {
  format: Format,
  size: Size,
  rows: List<u64>,
  marks: List<Mark>,
  unpacked: List<u64>,
}

pub data Mark { clock: Size, number: Size }

// The width of a lane, the number of copies and the number of clocks.
const heading_words = 3

// With fewer clocks, a format's windows would take more memory than the rows do.
const fewest_for_windows = 256

// Makes an empty snapshot, with room for `capacity` clocks.
pub fn Snapshot.new(format: Format, capacity: Size) -> Snapshot {
  // The bytes don't give a row's size, so that a forged list can't have huge ones.
  require format.layout.words == row_words(format.layout.width, format.base.size)

  var snapshot = Snapshot { format }
  snapshot.rows.reserve_exact(capacity * format.layout.words)
  snapshot
}

pub inline fn Snapshot.add_row(edit self, row: [u64]) {
  for word in row { @rows.push(word) }
  @size += 1
}

pub fn Snapshot.add_counters(edit self, counters: [u64]) {
  start = @rows.size
  @rows.grow_by(@format.layout.words, 0)
  strays.write(@format, edit @rows[start..], edit @unpacked, counters)
  @size += 1
}

// Whether a clock has all the edits of these counters, of which there's at least one for each copy.
pub inline fn Snapshot.includes(self, clock: Size, counters: [u64]) -> Bool {
  copies = @format.base.size
  if counters[copies..].any(counter => counter != 0) { return false }
  if @format.compare_to(@rows, clock, counters[..copies]) is some(found) { return not found.0 }
  for i, counter in strays.counters_of(@format, @rows, @unpacked, clock) {
    if counter < counters[i] { return false }
  }

  true
}

pub fn Snapshot.split(take self) -> Split {
  Snapshot { format, size, rows, unpacked } = take self
  var packed = rows, marks = List<Mark>()
  for clock in 0..size {
    edit row = packed.chunk(clock, format.layout.words)
    if is_stray(row[0]) {
      marks.push(Mark { clock, number: Int(row[0] - stray_mark) })
      row.fill(0)
    }
  }

  Split { format, size, rows: packed, marks, unpacked }
}

pub fn Snapshot.byte_size(self) -> Size {
  8 * (heading_words + @format.base.size + @rows.size + @unpacked.size)
}

pub fn Snapshot.write(self, edit out: List<u8>) {
  put_words(edit out, [u64(@format.layout.width.bits), u64(@format.base.size), u64(@size)])
  put_words(edit out, @format.base)
  put_words(edit out, @rows)
  put_words(edit out, @unpacked)
}

// Each size is checked against the bytes that are left before anything is allocated for it.
pub fn Snapshot.read(bytes: [u8]) -> Snapshot fails BadBytes {
  if bytes.size % 8 != 0 or bytes.size < 8 * heading_words { fail :malformed }
  (bits, copies, size) = (bytes.load_le64(0), bytes.load_le64(8), bytes.load_le64(16))
  width = width_of(bits) else fail :malformed
  left = bytes.size / 8 - heading_words
  if copies > u64(left) { fail :malformed }
  layout = Layout { width, words: row_words(width, Int(copies)) }
  if size > u64((left - Int(copies)) / layout.words) { fail :malformed }

  rows_start = heading_words + Int(copies)
  rows_end = rows_start + Int(size) * layout.words
  base = get_words(bytes, heading_words, rows_start)
  if base.any(low => low > u64.max_value() - width.max_offset()) { fail :malformed }

  var format = Format.new(layout, base)
  if size >= fewest_for_windows { format.add_windows() }
  rows = get_words(bytes, rows_start, rows_end)
  unpacked = get_words(bytes, rows_end, bytes.size / 8)
  if not are_sound(format, Int(size), rows, unpacked) { fail :malformed }
  Snapshot { format, size: Int(size), rows, unpacked }
}

// Each row has to be packed, or lead to a later stray than the rows before it do. If rows could
// share a stray, a few bytes could stand for a huge list.
fn are_sound(format: Format, size: Size, rows: [u64], unpacked: [u64]) -> Bool {
  copies = format.base.size
  if unpacked.size > 0 and (copies == 0 or unpacked.size % copies != 0) { return false }
  stray_count = if copies == 0 { 0 } else { unpacked.size / copies }

  var next_stray = 0
  for clock in 0..size {
    row = rows.chunk(clock, format.layout.words)
    if is_stray(row[0]) {
      number = Int(row[0] - stray_mark)
      if not next_stray <= number < stray_count or not row.all(is_stray) { return false }
      next_stray = number + 1
    } else if not format.layout.has_only_offsets(row, copies) {
      return false
    }
  }

  true
}

fn width_of(bits: u64) -> Width? {
  for width in Width.all {
    if u64(width.bits) == bits { return width }
  }

  none
}

fn row_words(width: Width, copies: Size) -> Size { max(copies.ceil_div(width.lanes), 1) }

fn put_words(edit out: List<u8>, words: [u64]) {
  start = out.size
  out.grow_by(8 * words.size, 0)
  for at, word in words { out.store_le64(start + 8 * at, word) }
}

fn get_words(bytes: [u8], start: Size, end: Size) -> List<u64> {
  bytes[8 * start..8 * end].load_le64s(word => word)
}
