// Compares, merges and repacks long runs of rows whose formats have nothing in common.
//
// A tile is 32 rows, turned on its side so that each of their words makes a column. The rows'
// offsets for one copy then all have one place in one column, so vector code can unpack them
// together.

import ./blocks { code_of }
import ./format { Format }
import ./lanes { stray_mark }

const tile_size = 32

type Column = [u64; tile_size]

pub data Rows { format: read Format, words: [u64] }

pub fn Rows.count(self) -> Size { @words.size / @format.layout.words }

// Returns as many of these rows as there are.
pub fn Rows.within(self, first: Size, count: Size) -> Rows {
  start = min(first * @format.layout.words, @words.size)
  Rows { format: @format, words: @words[start..].first_items(count * @format.layout.words) }
}

// Fills in a code for each pair of rows, and adds those that it can't judge to `left`.
pub simd fn compare(ours: Rows, theirs: Rows, edit codes: [u8], edit left: List<Size>) {
  var our_tile = new_tile(ours.format), their_tile = new_tile(theirs.format)
  for tile in 0..codes.size / tile_size {
    misfits = ours.load(tile, edit our_tile) | theirs.load(tile, edit their_tile)
    var lacking = [u64(0); tile_size], extra = [u64(0); tile_size]
    for i in 0..max(ours.format.base.size, theirs.format.base.size) {
      (a, b) = (counters(ours.format, our_tile, i), counters(theirs.format, their_tile, i))
      for k in 0..tile_size {
        larger = max(a[k], b[k])
        lacking[k] |= larger ^ a[k]
        extra[k] |= larger ^ b[k]
      }
    }

    edit found = codes.chunk(tile, tile_size)
    for k in 0..tile_size { found[k] = code_of(lacking[k], extra[k]) }
    leave(tile, misfits, edit left)
  }

  for row in codes.size / tile_size * tile_size..codes.size { left.push(row) }
}

// Writes rows that have the largest of the sources' counters. It adds those that it can't to
// `left`, and what's in them then means nothing.
pub simd fn pack(sources: [Rows], format: Format, edit rows: [u64], edit left: List<Size>) {
  count = rows.size / format.layout.words
  var tiles = count / tile_size
  for source in sources { tiles = min(tiles, source.count() / tile_size) }

  var loaded = sources.map(source => new_tile(source.format)), packed = new_tile(format)
  for tile in 0..tiles {
    var misfits = u32(0), all_offsets = [u64(0); tile_size]
    for n, source in sources { misfits |= source.load(tile, edit loaded[n]) }
    for word, edit column in packed {
      var fields = [u64(0); tile_size]
      lanes = format.layout.width.lanes
      for i in word * lanes..min((word + 1) * lanes, format.base.size) {
        var largest = counters(sources[0].format, loaded[0], i)
        for n in 1..sources.size {
          others = counters(sources[n].format, loaded[n], i)
          for k in 0..tile_size { largest[k] = max(largest[k], others[k]) }
        }

        // A counter that's below the base wraps around to more than a lane holds.
        (base, shift) = (format.base[i], format.places[i].shift)
        for k in 0..tile_size {
          offset = largest[k] -% base
          all_offsets[k] |= offset
          fields[k] |= offset <<% shift
        }
      }

      column = fields
    }

    match packed.size {
      1 => turn_to_rows(packed, 1, edit rows.chunk(tile, tile_size))
      2 => turn_to_rows(packed, 2, edit rows.chunk(tile, 2 * tile_size))
      else => turn_to_rows(packed, packed.size, edit rows.chunk(tile, packed.size * tile_size))
    }

    leave(tile, misfits | above(all_offsets, format.max_offset), edit left)
  }

  for row in tiles * tile_size..count { left.push(row) }
}

inline fn new_tile(format: Format) -> List<Column> {
  List.filled(format.layout.words, [0; tile_size])
}

// Returns a bit for each row that's a stray's.
inline fn Rows.load(self, tile: Size, edit columns: [Column]) -> u32 {
  match columns.size {
    1 => turn_to_columns(@words, tile, 1, edit columns)
    2 => turn_to_columns(@words, tile, 2, edit columns)
    else => turn_to_columns(@words, tile, columns.size, edit columns)
  }

  above(columns[0], stray_mark - 1)
}

inline fn turn_to_columns(rows: [u64], tile: Size, words: Size, edit columns: [Column]) {
  part_rows = rows.chunk(tile, tile_size * words)
  for word in 0..words {
    edit column = columns[word]
    for k in 0..tile_size { column[k] = part_rows[k * words + word] }
  }
}

inline fn turn_to_rows(columns: [Column], words: Size, edit rows: [u64]) {
  require columns.size >= words, rows.size == words * tile_size

  for k in 0..tile_size {
    for word in 0..words { rows[k * words + word] = columns[word][k] }
  }
}

// Returns one copy's counter in each row. What it gives for a stray means nothing.
inline fn counters(format: Format, columns: [Column], copy_number: Size) -> Column {
  var found = [u64(0); tile_size]
  if format.places.get(copy_number) is some(place) {
    column = columns[place.word]
    base = format.base[copy_number]

    // This never wraps, since the base leaves room for a full lane.
    for k in 0..tile_size {
      found[k] = base +% ((column[k] >> place.shift) & format.max_offset)
    }
  }

  found
}

inline fn above(column: Column, limit: u64) -> u32 {
  var rows = u32(0)
  for k in 0..tile_size {
    rows |= if column[k] > limit { u32(1) << k } else { 0 }
  }

  rows
}

inline fn leave(tile: Size, rows: u32, edit left: List<Size>) {
  blocks.push_set_bits(rows, tile * tile_size, edit left)
}
