// Reads and writes clocks whether or not they fit their lanes.
//
// A stray is a clock that has a counter below the base or too far above it. Its counters are kept
// whole, in a list of strays, and each word of its row is `stray_mark` plus its number there. A
// stray that's replaced or removed stays in the list until the clocks are repacked.

import ./buffers { with_zeros }
import ./chunks { chunk_of, is_same_but, is_whole }
import ./format { Format }
import ./lanes { stray_mark }
import ./layout { item_or_zero }

pub inline fn is_stray(word: u64) -> Bool { word >= stray_mark }

// Where the counters start in the list of strays, given a word of the stray's row.
pub inline fn start_of(word: u64, copies: Size) -> Size {
  claim if is_stray(word) { result == (word - stray_mark) * copies }

  Int(word & ~stray_mark) * copies
}

pub inline fn counters_of(format: Format, rows: [u64], strays: [u64], clock: Size) -> [u64] {
  spec row = format.row(rows, clock)
  proved require is_sound(format, row, strays) and number_of(row) >= 0

  claim result.size == format.base.size
  claim every i in 0..result.size { result[i] == edits(format, row, strays, i) }

  start = start_of(rows[clock * format.layout.words], format.base.size)
  strays[start..start + format.base.size]
}

// Any extra counters are set to 0.
pub inline fn read(format: Format, rows: [u64], strays: [u64], clock: Size, edit counters: [u64]) {
  spec row = format.row(rows, clock)
  proved require is_sound(format, row, strays)

  claim every i in 0..counters.size { counters[i] == edits(format, row, strays, i) }

  copies = format.base.size
  if counters.size > copies { counters[copies..].fill(0) }
  if not format.unpack(rows, clock, edit counters[..copies]) {
    counters[..copies].copy_from(counters_of(format, rows, strays, clock))
  }
}

// Packs a clock if it fits, and otherwise makes it a stray.
pub fn write(format: Format, edit row: [u64], edit strays: List<u64>, counters: [u64]) {
  require counters.size == format.base.size
  proved require is_sound(format, row, strays) and is_whole(strays, format.base.size)

  claim is_rewritten(format, row, strays, old row, old strays)
  claim every i in 0..counters.size { edits(format, row, strays, i) == counters[i] }
  claim format.is_packed(row) == format.fits(counters)

  if format.pack(counters, edit row) { return }

  if is_stray(row[0]) {
    start = start_of(row[0], counters.size)
    strays[start..start + counters.size].copy_from(counters)
    proof chunks.chunk_is_replaced(strays, old strays, number_of(row), counters)
  } else {
    row.fill(stray_mark | u64(strays.size / counters.size))
    strays.extend(counters)
    proof chunks.chunk_is_added(old strays, counters)
  }
}

// Merges counters into a clock.
pub fn raise(format: Format, edit rows: [u64], edit strays: List<u64>, clock: Size, others: [u64]) {
  require others.size == format.base.size

  spec before = format.row(old rows, clock)
  proved require is_sound(format, before, strays) and is_whole(strays, format.base.size)

  claim is_same_but(rows, old rows, clock, format.layout.words)
  claim is_rewritten(format, format.row(rows, clock), strays, before, old strays)
  claim every i in 0..others.size {
    edits(format, format.row(rows, clock), strays, i)
      == max(edits(format, before, old strays, i), others[i])
  }

  if format.raise(edit rows, clock, others) { return }
  spec partway = rows
  proof chunks.chunk_is_slice(rows, clock, format.layout.words)
  with_zeros(others.size, (edit counters) => {
    read(format, rows, strays, clock, edit counters)
    for i, edit counter in counters { counter = max(counter, others[i]) }
    write(format, edit rows.chunk(clock, format.layout.words), edit strays, counters)
  })

  proof chunks.chunk_is_slice(rows, clock, format.layout.words)
  proof chunks.others_are_same(rows, partway, clock, format.layout.words)
}

// Adds 1 to one of a stray's counters, and returns it.
pub inline fn increment(
  format: Format,
  rows: [u64],
  edit strays: [u64],
  clock: Size,
  copy_number: Size,
) -> u64 {
  spec row = format.row(rows, clock)
  proved require is_sound(format, row, strays) and is_whole(strays, format.base.size)
  proved require number_of(row) >= 0 and copy_number < format.base.size

  claim is_rewritten(format, row, strays, row, old strays)
  claim every i: Size {
    edits(format, row, strays, i) == edits(format, row, old strays, i) + Int(i == copy_number)
  }

  claim result == edits(format, row, strays, copy_number)

  proof chunks.chunk_is_slice(rows, clock, format.layout.words)
  start = start_of(rows[clock * format.layout.words], format.base.size)
  strays[start + copy_number] += 1
  proof chunks.chunk_is_replaced(
    strays,
    old strays,
    number_of(row),
    strays[start..start + format.base.size],
  )
  strays[start + copy_number]
}

// Whether a clock is a stray that has the largest u64 as a counter.
pub inline fn is_full(format: Format, rows: [u64], strays: [u64], clock: Size) -> Bool {
  spec row = format.row(rows, clock)
  proved require is_sound(format, row, strays)

  claim result
    or format.is_packed(row)
    or every i: Size { edits(format, row, strays, i) < u64.max_value() }

  is_stray(rows[clock * format.layout.words])
    and counters_of(format, rows, strays, clock).has(u64.max_value())
}

// Starts to fetch a clock's counters if it's a stray.
pub inline fn prefetch(format: Format, rows: [u64], strays: [u64], clock: Size) {
  word = rows[clock * format.layout.words]
  if not is_stray(word) { return }
  start = start_of(word, format.base.size)
  for i in 0..format.base.size + 7 by 8 { strays.prefetch(start + i) }
}

// Returns the same strays, each with zeros for some more copies.
pub fn widened(strays: [u64], copies: Size, count: Size) -> List<u64> {
  claim is_widened(result, strays, copies, count)

  var wider = List<u64>()
  if strays.is_empty() { return wider }

  wider.reserve_exact(strays.size / copies * (copies + count))
  for n in 0..strays.size / copies {
    invariant wider.size == n * (copies + count)

    wider.extend(strays.chunk(n, copies))
    wider.grow_by(count, 0)
  }

  wider
}

// The rest is only for the claims, and is never compiled.

// A stray's number in its list, or -1 for a packed row.
pub spec fn number_of(row: [u64]) -> Int {
  if row.size > 0 and row[0] >= stray_mark { row[0] - stray_mark } else { -1 }
}

// A clock's counter for a copy, whether it's packed or not.
pub spec fn edits(format: Format, row: [u64], strays: [u64], i: Int) -> Int {
  if number_of(row) < 0 { return format.counter_in(row, i) }
  item_or_zero(chunk_of(strays, number_of(row), format.base.size), i)
}

// Whether a row is packed, or leads to a stray that's in the list.
pub spec fn is_sound(format: Format, row: [u64], strays: [u64]) -> Bool {
  format.is_packed(row)
    or (format.layout.is_marked(row)
      and chunk_of(strays, number_of(row), format.base.size).size > 0)
}

// Whether two rows don't lead to the same stray.
pub spec fn are_apart(a: [u64], b: [u64]) -> Bool {
  number_of(a) < 0 or number_of(a) != number_of(b)
}

// Whether a row was changed without touching or taking any other row's stray.
pub spec fn is_rewritten(
  format: Format,
  row: [u64],
  strays: [u64],
  old_row: [u64],
  old_strays: [u64],
) -> Bool {
  (number, copies) = (number_of(row), format.base.size)
  is_sound(format, row, strays)
    and is_whole(strays, copies)
    and (number < 0
      or number == number_of(old_row)
      or chunk_of(old_strays, number, copies).size == 0)
    and every n in 0..old_strays.size {
      n == number_of(old_row)
        or chunk_of(old_strays, n, copies).size == 0
        or chunk_of(strays, n, copies) == chunk_of(old_strays, n, copies)
    }
}

// Whether these rows are sound with one list of strays, and no two share a stray.
pub spec fn is_segment(format: Format, rows: [u64], strays: [u64]) -> Bool {
  count = rows.size / format.layout.words
  is_whole(strays, format.base.size)
    and (every r in 0..count { is_sound(format, format.row(rows, r), strays) })
    and every a in 0..count {
      every b in 0..count {
        a == b or are_apart(format.row(rows, a), format.row(rows, b))
      }
    }
}

pub spec fn is_widened(wider: [u64], strays: [u64], copies: Int, count: Int) -> Bool {
  is_whole(wider, copies + count) and every n in 0..strays.size {
    chunk_of(strays, n, copies).size == 0
      or is_padded(chunk_of(wider, n, copies + count), chunk_of(strays, n, copies), count)
  }
}

pub spec fn is_padded(longer: [u64], counters: [u64], count: Int) -> Bool {
  longer.size == counters.size + count
    and every i in 0..longer.size { longer[i] == item_or_zero(counters, i) }
}

// Rewriting one row leaves any other that's apart from it as it was.
pub proof fn other_is_kept(
  format: Format,
  row: [u64],
  strays: [u64],
  old_row: [u64],
  old_strays: [u64],
  other: [u64],
) {
  require is_rewritten(format, row, strays, old_row, old_strays)
  require is_sound(format, other, old_strays), are_apart(other, old_row)

  claim is_sound(format, other, strays) and are_apart(other, row)
  claim every i: Size {
    edits(format, other, strays, i) == edits(format, other, old_strays, i)
  }
}
