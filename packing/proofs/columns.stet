// How a tile's columns stand for its rows.

part of columns

spec fn row_in(columns: [Column], k: Int) -> [u64] {
  opaque

  claim result.size == columns.size
  claim if 0 <= k < tile_size {
    every at in 0..columns.size { result[at] == columns[at][k] }
  }

  columns.map(column => item_or_zero(column, k))
}

// Whether these are the first `count` rows of a tile.
spec fn is_turned(rows: [u64], columns: [Column], count: Int) -> Bool {
  every at in 0..columns.size {
    every k in 0..min(count, tile_size) {
      columns[at][k] == item_or_zero(rows, k * columns.size + at)
    }
  }
}

spec fn is_tile(rows: [u64], tile: Int, columns: [Column]) -> Bool {
  (start, size) = (tile * (tile_size * columns.size), tile_size * columns.size)
  0 <= start
    and start + size <= rows.size
    and is_turned(rows[start..start + size], columns, tile_size)
}

// Whether row a has a lower counter than row b for one of the first `count` copies.
spec fn lags(ours: Format, a: [u64], theirs: Format, b: [u64], count: Int) -> Bool {
  decreases count

  count > 0
    and (lags(ours, a, theirs, b, count - 1)
      or ours.counter_in(a, count - 1) < theirs.counter_in(b, count - 1))
}

proof fn lags_is_any(ours: Format, a: [u64], theirs: Format, b: [u64], count: Int) {
  claim lags(ours, a, theirs, b, count)
    == any i in 0..count { ours.counter_in(a, i) < theirs.counter_in(b, i) }

  if count > 0 { lags_is_any(ours, a, theirs, b, count - 1) }
}

proof fn lags_make_code(code: u8, ours: Format, a: [u64], theirs: Format, b: [u64]) {
  spec copies = max(ours.base.size, theirs.base.size)

  require code == Int(lags(ours, a, theirs, b, copies)) + 2 * Int(lags(theirs, b, ours, a, copies))

  claim if ours.is_packed(a) and theirs.is_packed(b) { is_code(code, ours, a, theirs, b) }

  lags_is_any(ours, a, theirs, b, copies)
  lags_is_any(theirs, b, ours, a, copies)
}

spec fn have_room(loaded: [List<Column>], sources: [Rows]) -> Bool {
  loaded.size == sources.size
    and every n in 0..sources.size { loaded[n].size == sources[n].format.layout.words }
}

// Whether the first `count` sources have had their rows from `first` on loaded.
spec fn are_loaded(loaded: [List<Column>], sources: [Rows], first: Int, count: Int) -> Bool {
  every n in 0..min(count, min(loaded.size, sources.size)) {
    every k in 0..tile_size { row_in(loaded[n], k) == sources[n].row(first + k) }
  }
}

// The offsets that row r should get.
spec fn wanted(format: Format, sources: [Rows], r: Int) -> [u64] {
  wrapped_offsets(highest(sources, r, format.base.size), format.base)
}
