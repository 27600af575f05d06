// How a snapshot's rows and words add up to its contents.

part of snapshot

spec fn words_in(bytes: [u8], start: Int, end: Int) -> List<u64> {
  opaque

  claim if 0 <= start <= end and 8 * end <= bytes.size {
    result.size == end - start
      and every n in 0..result.size { result[n] == bytes.load_le64(8 * (start + n)) }
  }

  if not (0 <= start <= end and 8 * end <= bytes.size) { return [] }
  range_list(start, end).map(n => bytes.le64(8 * n) else 0)
}

spec fn has_words(bytes: [u8], at: Int, words: [u64]) -> Bool {
  0 <= at <= bytes.size - 8 * words.size
    and every n in 0..words.size { bytes.load_le64(at + 8 * n) == words[n] }
}

proof fn words_hold_contents(bytes: [u8], at: Int, contents: Contents) {
  spec rows_start = heading_words + contents.base.size
  spec rows_end = rows_start + contents.rows.size

  require contents.is_valid(), 0 <= at, contents.base.size <= Size.largest()
  require bytes.size == at + 8 * (rows_end + contents.unpacked.size)
  require bytes.load_le64(at) == contents.layout.width.bits
  require bytes.load_le64(at + 8) == contents.base.size, bytes.load_le64(at + 16) == contents.size
  require has_words(bytes, at + 8 * heading_words, contents.base)
  require has_words(bytes, at + 8 * rows_start, contents.rows)
  require has_words(bytes, at + 8 * rows_end, contents.unpacked)

  claim contents_in(bytes[at..]) == contents
}

// What valid contents say about one clock, in the words that a list's rows use.
proof fn clock_is_sound(format: Format, contents: Contents, clock: Int) {
  require contents.is_valid(), contents.layout == format.layout, contents.base == format.base
  require 0 <= clock < contents.size

  spec row = format.row(contents.rows, clock)
  claim strays.is_sound(format, row, contents.unpacked)
  claim every i: Size {
    contents.edits(clock, i) == strays.edits(format, row, contents.unpacked, i)
  }
}

proof fn row_added(format: Format, now: Contents, was: Contents, row: [u64]) {
  require was.is_valid(), was.layout == format.layout, was.base == format.base
  require now
    == Contents { ..was, size: was.size + 1, rows: was.rows + row, unpacked: now.unpacked }
  require strays.is_rewritten(format, row, now.unpacked, [], was.unpacked)

  claim now.is_valid()
  claim every i: Size {
    now.edits(was.size, i) == strays.edits(format, row, now.unpacked, i)
  }

  claim every clock in 0..was.size {
    every i: Size { now.edits(clock, i) == was.edits(clock, i) }
  }

  unfold was.is_valid()
  chunks.chunk_is_slice(now.rows, was.size, format.layout.words)
  prove every clock in 0..was.size { now.row(clock) == was.row(clock) }
}
