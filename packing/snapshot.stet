// Clocks that are only added to and read, in the shape that they have as bytes (see FORMAT.md).
//
// They keep the format of the list that they came from, so their rows are copied as they are. There
// are no segments or held ticks, and the strays are in one list, in the order of their rows.

part proofs/snapshot

import ./chunks { chunk_of, is_whole }
import ./format as formats { Format }
import ./frames { BadBytes }
import ./lanes { Width, stray_mark }
import ./layout { Layout, item_or_zero, words_for }
import ./probe { Probe, is_worth_a_probe }
import ./search { find_around }
import ./strays { is_stray, number_of }

pub type Snapshot {
  pub readonly format: Format,
  pub readonly size: Size = 0,
  rows: List<u64> = [],
  unpacked: List<u64> = [],
}
  claim @contents().is_valid()

// A snapshot that has been taken apart. Every row is packed, and `marks` has the clocks whose rows
// are only standing in for strays.
pub data Split {
  format: Format,
  size: Size,
  rows: List<u64>,
  marks: List<Mark>,
  unpacked: List<u64>,
}

pub data Mark { clock: Size, number: Size }

// The width of a lane, the number of copies and the number of clocks.
const heading_words = 3

// With fewer clocks, a format's windows would take more memory than the rows do.
const fewest_for_windows = 256

// Makes an empty snapshot, with room for `capacity` clocks.
pub fn Snapshot.new(format: Format, capacity: Size) -> Snapshot {
  // The bytes don't give a row's size, so that a forged list can't have huge ones.
  require format.layout == Layout.new(format.layout.width, format.base.size)

  claim result.size == 0 and identical(result.format, format)

  var snapshot = Snapshot { format }
  snapshot.rows.reserve_exact(capacity * format.layout.words)
  snapshot
}

pub inline fn Snapshot.add_row(edit self, row: [u64]) {
  proved require @format.is_packed(row)

  claim @has_one_more(old self)
  claim every i: Size { @edits(old @size, i) == @format.counter_in(row, i) }

  spec was = @contents()
  for word in row { @rows.push(word) }
  @size += 1
  proof row_added(@format, @contents(), was, row)
}

pub fn Snapshot.add_counters(edit self, counters: [u64]) {
  claim @has_one_more(old self)
  claim every i: Size { @edits(old @size, i) == item_or_zero(counters, i) }

  spec was = @contents()
  start = @rows.size
  @rows.grow_by(@format.layout.words, 0)
  strays.write(@format, edit @rows[start..], edit @unpacked, counters)
  @size += 1
  proof row_added(@format, @contents(), was, @rows[start..])
}

// Whether any clock from `first` up to `last` includes these counters, of which there's at least
// one for each copy.
pub inline fn Snapshot.any_includes(self, first: Size, last: Size, counters: [u64]) -> Bool {
  proved require last <= @size

  claim result == any clock in first..last { @includes(clock, counters) }

  // Both ways look for edits by other copies. Doing that once here made a sync up to 10% slower.
  if is_worth_a_probe(last - first) { return @search_by_probe(first, last, counters) }
  for clock in first..last {
    if not @is_behind(clock, counters) { return true }
  }

  false
}

inline fn Snapshot.is_behind(self, clock: Size, counters: [u64]) -> Bool {
  proved require clock < @size

  claim result == not @includes(clock, counters)

  proof clock_is_sound(@format, @contents(), clock)
  copies = @format.base.size
  if counters[copies..].any(counter => counter != 0) { return true }
  if @format.compare_to(@rows, clock, counters[..copies]) is some(found) { return found.0 }
  for i, counter in strays.counters_of(@format, @rows, @unpacked, clock) {
    if counter < counters[i] { return true }
  }

  false
}

fn Snapshot.search_by_probe(self, first: Size, last: Size, counters: [u64]) -> Bool {
  proved require last <= @size

  claim result == any clock in first..last { @includes(clock, counters) }

  copies = @format.base.size
  if counters[copies..].any(counter => counter != 0) { return false }
  probe = Probe.new(@format, counters)
  var lacking_word: Size = 0, lacking_copy: Size = 0
  for clock in first..last {
    invariant every done in first..clock { not @includes(done, counters) }

    proof clock_is_sound(@format, @contents(), clock)
    row = @rows.chunk(clock, @format.layout.words)
    proof chunks.chunk_is_slice(@rows, clock, @format.layout.words)
    if is_stray(row[0]) {
      stray = strays.counters_of(@format, @rows, @unpacked, clock)
      lacking_copy = find_around(copies, lacking_copy, i => stray[i] < counters[i]) else return true
    } else {
      lacking_word =
        probe.find_lacking(@format, row, lacking_word, proof_only(counters)) else return true
    }
  }

  false
}

pub fn Snapshot.split(take self) -> Split {
  claim result.size == (old self).size and identical(result.format, (old self).format)
  claim result.rows.size == result.size * result.format.layout.words
  claim is_split((old self).contents(), result.format, result.rows, result.marks, result.size)
  claim result.unpacked == (old self).contents().unpacked

  spec was = @contents()
  Snapshot { format, size, rows, unpacked } = take self
  var packed = rows, marks = List<Mark>()
  for clock in 0..size {
    invariant packed.size == was.rows.size and is_split(was, format, packed, marks, clock)
    invariant every later in clock..size { format.row(packed, later) == was.row(later) }

    spec before = packed
    proof clock_is_sound(format, was, clock)
    proof chunks.chunk_is_slice(packed, clock, format.layout.words)
    edit row = packed.chunk(clock, format.layout.words)
    if is_stray(row[0]) {
      marks.push(Mark { clock, number: Int(row[0] - stray_mark) })
      row.fill(0)
      proof formats.zeros_hold_base(format, row)
    }

    proof chunks.chunk_is_slice(packed, clock, format.layout.words)
    proof chunks.others_are_same(packed, before, clock, format.layout.words)
  }

  Split { format, size, rows: packed, marks, unpacked }
}

pub fn Snapshot.byte_size(self) -> Size {
  8 * (heading_words + @format.base.size + @rows.size + @unpacked.size)
}

pub fn Snapshot.write(self, edit out: List<u8>) {
  claim out.size == old out.size + @byte_size() and out[..old out.size] == old out
  claim contents_in(out[old out.size..]) == @contents()

  put_words(edit out, [u64(@format.layout.width.bits), u64(@format.base.size), u64(@size)])
  put_words(edit out, @format.base)
  put_words(edit out, @rows)
  put_words(edit out, @unpacked)
  proof words_hold_contents(out, old out.size, @contents())
}

// Each size is checked against the bytes that are left before anything is allocated for it.
pub fn Snapshot.read(bytes: [u8]) -> Snapshot fails BadBytes {
  claim succeeds == (contents_in(bytes) is some(found) and found.is_valid())
  claim if succeeds { contents_in(bytes) == result.contents() }

  if bytes.size % 8 != 0 or bytes.size < 8 * heading_words { fail :malformed }
  (bits, copies, size) = (bytes.load_le64(0), bytes.load_le64(8), bytes.load_le64(16))
  width = width_of(bits) else fail :malformed
  left = bytes.size / 8 - heading_words
  if copies > u64(left) { fail :malformed }
  layout = Layout.new(width, Int(copies))
  if size > u64((left - Int(copies)) / layout.words) { fail :malformed }

  rows_start = heading_words + Int(copies)
  rows_end = rows_start + Int(size) * layout.words
  base = get_words(bytes, heading_words, rows_start)
  if base.any(low => low > u64.max_value() - width.max_offset()) { fail :malformed }

  var format = Format.new(layout, base)
  if size >= fewest_for_windows { format.add_windows() }
  rows = get_words(bytes, rows_start, rows_end)
  unpacked = get_words(bytes, rows_end, bytes.size / 8)
  if not are_sound(format, Int(size), rows, unpacked) { fail :malformed }
  Snapshot { format, size: Int(size), rows, unpacked }
}

// Each row has to be packed, or lead to a later stray than the rows before it do. If rows could
// share a stray, a few bytes could stand for a huge list.
fn are_sound(format: Format, size: Size, rows: [u64], unpacked: [u64]) -> Bool {
  proved require rows.size == size * format.layout.words
  proved require format.layout.words == words_for(format.layout.width, format.base.size)

  spec found = Contents { layout: format.layout, size, base: format.base, rows, unpacked }
  claim result == (is_whole(unpacked, format.base.size) and found.has_sound_rows(size))

  copies = format.base.size
  if unpacked.size > 0 and (copies == 0 or unpacked.size % copies != 0) { return false }
  stray_count = if copies == 0 { 0 } else { unpacked.size / copies }

  var next_stray = 0
  for clock in 0..size {
    invariant found.has_sound_rows(clock)
    invariant every done in 0..clock { number_of(found.row(done)) < next_stray }
    invariant next_stray == 0
      or any done in 0..clock { number_of(found.row(done)) == next_stray - 1 }

    proof chunks.chunk_is_slice(rows, clock, format.layout.words)
    proof if copies > 0 { chunks.chunks_are_counted(unpacked, copies) }
    row = rows.chunk(clock, format.layout.words)
    if is_stray(row[0]) {
      number = Int(row[0] - stray_mark)
      if not next_stray <= number < stray_count or not row.all(is_stray) { return false }
      next_stray = number + 1
    } else if not format.layout.has_only_offsets(row, copies) {
      return false
    }
  }

  true
}

fn width_of(bits: u64) -> Width? {
  claim every width: Width { (result == width) == (width.bits == bits) }

  for width in Width.all {
    if u64(width.bits) == bits { return width }
  }

  none
}

fn put_words(edit out: List<u8>, words: [u64]) {
  claim out.size == old out.size + 8 * words.size and out[..old out.size] == old out
  claim has_words(out, old out.size, words)

  start = out.size
  out.grow_by(8 * words.size, 0)
  for at, word in words { out.store_le64(start + 8 * at, word) }
}

fn get_words(bytes: [u8], start: Size, end: Size) -> List<u64> {
  claim result == words_in(bytes, start, end)

  bytes[8 * start..8 * end].load_le64s(word => word)
}

// The rest is only for the claims, and is never compiled.

// All that a snapshot stands for, and all that its bytes say.
pub spec data Contents {
  layout: Layout,
  size: Int,
  base: List<u64>,
  rows: List<u64>,
  unpacked: List<u64>,
}

pub spec fn Snapshot.contents(self) -> Contents {
  Contents {
    layout: @format.layout,
    size: @size,
    base: @format.base,
    rows: @rows,
    unpacked: @unpacked,
  }
}

pub spec fn Snapshot.edits(self, clock: Int, i: Int) -> Int { @contents().edits(clock, i) }

// Whether a clock has all the edits of these counters, as `Clocks.includes` says of a list's.
pub spec fn Snapshot.includes(self, clock: Int, counters: [u64]) -> Bool {
  every i in 0..counters.size { counters[i] <= @edits(clock, i) }
}

// Whether there's one more clock, and the others are as they were.
pub spec fn Snapshot.has_one_more(self, before: Snapshot) -> Bool {
  @size == before.size + 1 and identical(@format, before.format) and every clock in 0..before.size {
    every i: Size { @edits(clock, i) == before.edits(clock, i) }
  }
}

pub spec fn Contents.row(self, clock: Int) -> [u64] { chunk_of(@rows, clock, @layout.words) }

// A clock or a copy that isn't there has no edits.
pub spec fn Contents.edits(self, clock: Int, i: Int) -> Int {
  opaque

  claim result >= 0 and ((0 <= clock < @size and 0 <= i < @base.size) or result == 0)

  if not (0 <= clock < @size and 0 <= i < @base.size) { return 0 }
  number = number_of(@row(clock))
  if number < 0 { return @base[i] + @layout.stored(@row(clock), i) }
  item_or_zero(chunk_of(@unpacked, number, @base.size), i)
}

pub spec fn Contents.is_valid(self) -> Bool {
  opaque

  claim if result {
    @size >= 0 and @rows.size == @size * @layout.words and is_whole(@unpacked, @base.size)
  }

  @layout.words == words_for(@layout.width, @base.size)
    and (every low in @base { low + @layout.width.max_offset() <= u64.max_value() })
    and @size >= 0
    and @rows.size == @size * @layout.words
    and is_whole(@unpacked, @base.size)
    and @has_sound_rows(@size)
}

// Whether each of the first rows is packed, or leads to a later stray than those before it do.
pub spec fn Contents.has_sound_rows(self, count: Int) -> Bool {
  every clock in 0..count {
    row = @row(clock)
    @layout.is_packed(row, @base.size)
      or (@layout.is_marked(row)
        and chunk_of(@unpacked, number_of(row), @base.size).size > 0
        and every earlier in 0..clock { number_of(@row(earlier)) < number_of(row) })
  }
}

// What some bytes say, by FORMAT.md, or none if its parts don't fit in them.
pub spec fn contents_in(bytes: [u8]) -> Contents? {
  opaque
  if bytes.size % 8 != 0 or bytes.size < 8 * heading_words { return none }
  width = try width_of(bytes.load_le64(0))
  (copies, size) = (Int(bytes.load_le64(8)), Int(bytes.load_le64(16)))
  rows_start = heading_words + copies
  rows_end = rows_start + size * words_for(width, copies)
  if rows_end > bytes.size / 8 or copies > Size.largest() { return none }
  Contents {
    layout: Layout { width, words: words_for(width, copies) },
    size,
    base: words_in(bytes, heading_words, rows_start),
    rows: words_in(bytes, rows_start, rows_end),
    unpacked: words_in(bytes, rows_end, bytes.size / 8),
  }
}

// Whether the first rows are packed, and each of those clocks has its counters in its row or in the
// stray of a mark.
pub spec fn is_split(
  was: Contents,
  format: Format,
  rows: [u64],
  marks: [Mark],
  count: Int,
) -> Bool {
  (every mark in marks {
    mark.clock < count
      and chunk_of(was.unpacked, mark.number, was.base.size).size > 0
      and every i: Size {
        item_or_zero(chunk_of(was.unpacked, mark.number, was.base.size), i)
          == was.edits(mark.clock, i)
      }
  })
    and every clock in 0..count {
      format.is_packed(format.row(rows, clock))
        and ((any mark in marks { mark.clock == clock }) or every i: Size {
          format.counter_in(format.row(rows, clock), i) == was.edits(clock, i)
        })
    }
}
