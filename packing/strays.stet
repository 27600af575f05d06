// Reads and writes clocks whether or not they fit their lanes.
//
// A stray is a clock that has a counter below the base or too far above it. Its counters are kept
// whole, in a list of strays, and each word of its row is `stray_mark` plus its number there. A
// stray that's replaced or removed stays in the list until the clocks are repacked.

import ./format { Format }
import ./lanes { stray_mark }

pub inline fn is_stray(word: u64) -> Bool { word >= stray_mark }

// Where the counters start in the list of strays, given a word of the stray's row.
pub inline fn start_of(word: u64, copies: Size) -> Size { Int(word & ~stray_mark) * copies }

pub inline fn counters_of(format: Format, rows: [u64], strays: [u64], clock: Size) -> [u64] {
  start = start_of(rows[clock * format.layout.words], format.base.size)
  strays[start..start + format.base.size]
}

// Any extra counters are set to 0.
pub inline fn read(format: Format, rows: [u64], strays: [u64], clock: Size, edit counters: [u64]) {
  copies = format.base.size
  if counters.size > copies { counters[copies..].fill(0) }
  if not format.unpack(rows, clock, edit counters[..copies]) {
    counters[..copies].copy_from(counters_of(format, rows, strays, clock))
  }
}

// Packs a clock if it fits, and otherwise makes it a stray.
pub fn write(format: Format, edit row: [u64], edit strays: List<u64>, counters: [u64]) {
  require counters.size == format.base.size

  if format.pack(counters, edit row) { return }

  if is_stray(row[0]) {
    start = start_of(row[0], counters.size)
    strays[start..start + counters.size].copy_from(counters)
  } else {
    row.fill(stray_mark | u64(strays.size / counters.size))
    strays.extend(counters)
  }
}

// Merges counters into a clock.
pub fn raise(format: Format, edit rows: [u64], edit strays: List<u64>, clock: Size, others: [u64]) {
  require others.size == format.base.size

  if format.raise(edit rows, clock, others) { return }
  with_zeros(others.size, (edit counters) => {
    read(format, rows, strays, clock, edit counters)
    for i, edit counter in counters { counter = max(counter, others[i]) }
    write(format, edit rows.chunk(clock, format.layout.words), edit strays, counters)
  })
}

// Starts to fetch a clock's counters if it's a stray.
pub inline fn prefetch(format: Format, rows: [u64], strays: [u64], clock: Size) {
  word = rows[clock * format.layout.words]
  if not is_stray(word) { return }
  start = start_of(word, format.base.size)
  for i in 0..format.base.size + 7 by 8 { strays.prefetch(start + i) }
}

// Returns the same strays, each with zeros for some more copies.
pub fn widened(strays: [u64], copies: Size, count: Size) -> List<u64> {
  var wider = List<u64>()
  if strays.is_empty() { return wider }

  wider.reserve_exact(strays.size / copies * (copies + count))
  for counters in strays.chunks(copies) {
    wider.extend(counters)
    wider.grow_by(count, 0)
  }

  wider
}

// Lends `use` a buffer, which is on the stack unless it's long.
pub inline fn with_zeros<R: Owned, E>(size: Size, use: fn(edit [u64]) -> R fails E) -> R fails E {
  var short = [u64(0); 32], long = List<u64>()
  if size > short.size { long.grow_by(size, 0) }
  edit buffer = if size > short.size { long[..] } else { short[..size] }
  use(edit buffer)
}
