// Compares, merges and repacks long runs of rows whose formats have nothing in common.
//
// A tile is 32 rows, turned on its side so that each of their words makes a column. The rows'
// offsets for one copy then all have one place in one column, so vector code can unpack them
// together.

part proofs/columns

import ./blocks { code_of, is_code, push_range }
import ./chunks { chunk_of }
import ./format as formats { Format }
import ./lanes { stray_mark }
import ./layout as layouts { Shift, item_or_zero, wrapped_offsets }

const tile_size = 32

type Column = [u64; tile_size]

pub data Rows { format: read Format, words: [u64] }

pub fn Rows.count(self) -> Size { @words.size / @format.layout.words }

// Returns as many of these rows as there are.
pub fn Rows.within(self, first: Size, count: Size) -> Rows {
  claim identical(result.format, @format)
  claim every r in 0..count { result.row(r) == @row(first + r) }
  claim every size: Size {
    if @words.size == size * @format.layout.words {
      result.words.size == (size - first).clamp(0, count) * @format.layout.words
    }
  }

  start = min(first * @format.layout.words, @words.size)
  words = @words[start..].first_items(count * @format.layout.words)
  Rows { format: @format, words }
}

// Fills in a code for each pair of rows, and adds those that it can't judge to `left`.
pub simd fn compare(ours: Rows, theirs: Rows, edit codes: [u8], edit left: List<Size>) {
  proved require left.is_empty()
  proved require ours.format.are_rows(ours.words, codes.size)
  proved require theirs.format.are_rows(theirs.words, codes.size)

  claim every r in left { r < codes.size }
  claim every r in 0..codes.size { left.has(r) or is_judged(codes[r], ours, theirs, r) }

  // A tile of a list with many copies would take longer to make than a few rows do to compare.
  if codes.size < tile_size {
    push_range(0, codes.size, edit left)
    return
  }

  var our_tile = new_tile(ours.format), their_tile = new_tile(theirs.format)
  for tile in 0..codes.size / tile_size {
    invariant every r in left { r < codes.size }
    invariant every r in 0..tile * tile_size { left.has(r) or is_judged(codes[r], ours, theirs, r) }

    misfits = either(ours.load(tile, edit our_tile), theirs.load(tile, edit their_tile))
    edit found = codes.chunk(tile, tile_size)
    compare_tiles(ours.format, our_tile, theirs.format, their_tile, edit found)

    leave(tile, misfits, edit left)
  }

  push_range(codes.size / tile_size * tile_size, codes.size, edit left)
}

inline fn compare_tiles(
  ours: Format,
  our_tile: [Column],
  theirs: Format,
  their_tile: [Column],
  edit codes: [u8],
) {
  require codes.size == tile_size
  proved require our_tile.size == ours.layout.words and their_tile.size == theirs.layout.words

  claim every k in 0..tile_size {
    (a, b) = (row_in(our_tile, k), row_in(their_tile, k))
    if ours.is_packed(a) and theirs.is_packed(b) { is_code(codes[k], ours, a, theirs, b) }
  }

  var lacking = [u64(0); tile_size], extra = [u64(0); tile_size]
  for i in 0..max(ours.base.size, theirs.base.size) {
    invariant every k in 0..tile_size {
      (lacking[k] != 0) == lags(ours, row_in(our_tile, k), theirs, row_in(their_tile, k), i)
        and (extra[k] != 0) == lags(theirs, row_in(their_tile, k), ours, row_in(our_tile, k), i)
    }

    (a, b) = (counters(ours, our_tile, i), counters(theirs, their_tile, i))
    note_differences(a, b, edit lacking, edit extra)
  }

  for k in 0..tile_size { codes[k] = code_of(lacking[k], extra[k]) }
  prove every k in 0..tile_size {
    (a, b) = (row_in(our_tile, k), row_in(their_tile, k))
    if ours.is_packed(a) and theirs.is_packed(b) { is_code(codes[k], ours, a, theirs, b) }
  } by {
    lags_make_code(codes[k], ours, row_in(our_tile, k), theirs, row_in(their_tile, k))
  }
}

inline fn note_differences(a: Column, b: Column, edit lacking: Column, edit extra: Column) {
  claim every k in 0..tile_size {
    (lacking[k] != 0) == ((old lacking)[k] != 0 or a[k] < b[k])
      and (extra[k] != 0) == ((old extra)[k] != 0 or a[k] > b[k])
  }

  for k in 0..tile_size {
    larger = max(a[k], b[k])
    lacking[k] |= larger ^ a[k]
    extra[k] |= larger ^ b[k]
  }
}

// Writes rows that have the largest of the sources' counters. It adds those that it can't to
// `left`, and what's in them then means nothing.
pub simd fn pack(sources: [Rows], format: Format, edit rows: [u64], edit left: List<Size>) {
  spec size = old rows.size / format.layout.words
  proved require left.is_empty()

  claim every r in left { r < size }
  claim every r in 0..size {
    left.has(r) or is_highest(format, format.row(rows, r), sources, r)
  }

  count = rows.size / format.layout.words
  var tiles = count / tile_size
  for source in sources { tiles = min(tiles, source.count() / tile_size) }

  var loaded = sources.map(source => new_tile(source.format)), packed = new_tile(format)
  for tile in 0..tiles {
    invariant every r in left { r < count }
    invariant every r in 0..tile * tile_size {
      left.has(r) or is_highest(format, format.row(rows, r), sources, r)
    }

    stray_rows = load_all(sources, tile, edit loaded)
    misfits = pack_tile(sources, loaded, format, edit packed, proof_only(tile * tile_size))
    store(packed, tile, edit rows)

    leave(tile, either(stray_rows, misfits), edit left)
  }

  push_range(tiles * tile_size, count, edit left)
}

// Returns a bit for each row that's a stray's in any of the sources.
inline fn load_all(sources: [Rows], tile: Size, edit loaded: [List<Column>]) -> u32 {
  proved require have_room(loaded, sources)

  claim have_room(loaded, sources) and are_loaded(loaded, sources, tile * tile_size, sources.size)
  claim every k in 0..tile_size {
    has_bit32(result, k) or has_no_strays(sources, tile * tile_size + k, sources.size)
  }

  var stray_rows = u32(0)
  for n, source in sources {
    invariant every k in 0..tile_size {
      has_bit32(stray_rows, k) or has_no_strays(sources, tile * tile_size + k, n)
    }

    stray_rows = either(stray_rows, source.load(tile, edit loaded[n]))
  }

  stray_rows
}

// Packs the tile that starts at row `first`, and returns a bit for each row that doesn't fit.
inline fn pack_tile(
  sources: [Rows],
  loaded: [List<Column>],
  format: Format,
  edit packed: [Column],
  first: ProofOnly<Int>,
) -> u32 {
  proved require packed.size == format.layout.words
  proved require have_room(loaded, sources) and are_loaded(loaded, sources, first, sources.size)

  claim every k in 0..tile_size {
    has_bit32(result, k)
      or format.holds(row_in(packed, k), highest(sources, first + k, format.base.size))
  }

  var all_offsets = [u64(0); tile_size]
  for word in 0..packed.size {
    packed[word] = pack_column(sources, loaded, format, word, edit all_offsets, first)
  }

  prove every k in 0..tile_size {
    if all_offsets[k] <= format.max_offset {
      format.holds(row_in(packed, k), highest(sources, first + k, format.base.size))
    }
  } by {
    if all_offsets[k] <= format.max_offset {
      formats.words_hold_counters(
        format,
        row_in(packed, k),
        highest(sources, first + k, format.base.size),
      )
    }
  }

  above(all_offsets, format.max_offset)
}

// Returns one word of each row, and adds the bits of its offsets to `all_offsets`.
inline fn pack_column(
  sources: [Rows],
  loaded: [List<Column>],
  format: Format,
  word: Size,
  edit all_offsets: Column,
  first: ProofOnly<Int>,
) -> Column {
  proved require have_room(loaded, sources) and are_loaded(loaded, sources, first, sources.size)

  claim every k in 0..tile_size {
    if all_offsets[k] <= format.max_offset {
      (old all_offsets)[k] <= format.max_offset
        and format.layout.is_word_of(result[k], word, wanted(format, sources, first + k))
    }
  }

  var fields = [u64(0); tile_size]
  lane_count = format.layout.width.lanes
  spec end = max(word * lane_count, min((word + 1) * lane_count, format.base.size))

  for i in word * lane_count..min((word + 1) * lane_count, format.base.size) {
    invariant every k in 0..tile_size {
      if all_offsets[k] <= format.max_offset {
        (old all_offsets)[k] <= format.max_offset
          and format.layout.has_lanes(fields[k], word, wanted(format, sources, first + k), i)
      }
    }

    spec fields_before = fields
    spec offsets_before = all_offsets
    largest = largest_counters(sources, loaded, i, first)
    add_offsets(largest, format.base[i], format.places[i].shift, edit fields, edit all_offsets)
    proof formats.place_in_word(format, word, i)
    prove every k in 0..tile_size {
      if all_offsets[k] <= format.max_offset {
        offsets_before[k] <= format.max_offset
          and format.layout.has_lanes(fields[k], word, wanted(format, sources, first + k), i + 1)
      }
    } by {
      offsets = wanted(format, sources, first + k)
      prove offsets[i] == largest[k] -% format.base[i]
      lanes.union_fits(format.layout.width, offsets_before[k], offsets[i])
      if all_offsets[k] <= format.max_offset {
        layouts.one_more_lane(format.layout, fields_before[k], word, offsets, i)
      }
    }
  }

  prove every k in 0..tile_size {
    if all_offsets[k] <= format.max_offset {
      format.layout.is_word_of(fields[k], word, wanted(format, sources, first + k))
    }
  } by {
    if all_offsets[k] <= format.max_offset {
      layouts.lanes_make_word(
        format.layout,
        fields[k],
        word,
        wanted(format, sources, first + k),
        end,
      )
    }
  }

  fields
}

inline fn largest_counters(
  sources: [Rows],
  loaded: [List<Column>],
  i: Size,
  first: ProofOnly<Int>,
) -> Column {
  proved require have_room(loaded, sources) and are_loaded(loaded, sources, first, sources.size)

  claim every k in 0..tile_size { result[k] == highest_of(sources, sources.size, first + k, i) }

  var largest = counters(sources[0].format, loaded[0], i)
  for n in 1..sources.size {
    invariant every k in 0..tile_size { largest[k] == highest_of(sources, n, first + k, i) }

    spec before = largest
    others = counters(sources[n].format, loaded[n], i)
    for k in 0..tile_size {
      invariant every j in 0..tile_size {
        largest[j] == if j < k { max(before[j], others[j]) } else { before[j] }
      }

      largest[k] = max(largest[k], others[k])
    }
  }

  largest
}

// A counter that's below the base wraps around to more than a lane holds.
inline fn add_offsets(
  largest: Column,
  base: u64,
  shift: Shift,
  edit fields: Column,
  edit all_offsets: Column,
) {
  claim every k in 0..tile_size {
    all_offsets[k] == (old all_offsets)[k] | (largest[k] -% base)
      and fields[k] == (old fields)[k] | ((largest[k] -% base) <<% shift)
  }

  for k in 0..tile_size {
    offset = largest[k] -% base
    all_offsets[k] |= offset
    fields[k] |= offset <<% shift
  }
}

inline fn new_tile(format: Format) -> List<Column> {
  List.filled(format.layout.words, [0; tile_size])
}

// Returns a bit for each row that's a stray's.
inline fn Rows.load(self, tile: Size, edit columns: [Column]) -> u32 {
  proved require columns.size == @format.layout.words

  claim every k in 0..tile_size {
    row = @row(tile * tile_size + k)
    row_in(columns, k) == row and row.size > 0 and has_bit32(result, k) == (row[0] >= stray_mark)
  }

  match columns.size {
    1 => turn_to_columns(@words, tile, 1, edit columns)
    2 => turn_to_columns(@words, tile, 2, edit columns)
    else => turn_to_columns(@words, tile, columns.size, edit columns)
  }

  above(columns[0], stray_mark - 1)
}

inline fn store(columns: [Column], tile: Size, edit rows: [u64]) {
  proved require columns.size >= 1

  claim every r in 0..tile * tile_size {
    chunk_of(rows, r, columns.size) == chunk_of(old rows, r, columns.size)
  }

  claim every k in 0..tile_size {
    chunk_of(rows, tile * tile_size + k, columns.size) == row_in(columns, k)
  }

  match columns.size {
    1 => turn_to_rows(columns, 1, edit rows.chunk(tile, tile_size))
    2 => turn_to_rows(columns, 2, edit rows.chunk(tile, 2 * tile_size))
    else => turn_to_rows(columns, columns.size, edit rows.chunk(tile, columns.size * tile_size))
  }
}

inline fn turn_to_columns(rows: [u64], tile: Size, words: Size, edit columns: [Column]) {
  proved require columns.size == words

  claim is_tile(rows, tile, columns)

  part_rows = rows.chunk(tile, tile_size * words)
  for word in 0..words {
    invariant every at in 0..word {
      every k in 0..tile_size { columns[at][k] == item_or_zero(part_rows, k * words + at) }
    }

    edit column = columns[word]
    for k in 0..tile_size { column[k] = part_rows[k * words + word] }
  }
}

inline fn turn_to_rows(columns: [Column], words: Size, edit rows: [u64]) {
  require columns.size == words, rows.size == words * tile_size

  claim is_turned(rows, columns, tile_size)

  for k in 0..tile_size {
    for word in 0..words { rows[k * words + word] = columns[word][k] }
  }
}

// Returns one copy's counter in each row. What it gives for a stray means nothing.
inline fn counters(format: Format, columns: [Column], copy_number: Size) -> Column {
  proved require columns.size == format.layout.words

  claim every k in 0..tile_size {
    result[k] == format.counter_in(row_in(columns, k), copy_number)
  }

  var found = [u64(0); tile_size]
  if format.places.get(copy_number) is some(place) {
    column = columns[place.word]
    base = format.base[copy_number]

    // This never wraps, since the base leaves room for a full lane.
    for k in 0..tile_size {
      found[k] = base +% ((column[k] >> place.shift) & format.max_offset)
    }
  }

  found
}

inline fn above(column: Column, limit: u64) -> u32 {
  claim every k in 0..tile_size { has_bit32(result, k) == (column[k] > limit) }

  var rows = u32(0)
  for k in 0..tile_size {
    rows |= if column[k] > limit { u32(1) << k } else { 0 }
  }

  rows
}

inline fn either(a: u32, b: u32) -> u32 {
  claim every k in 0..32 { has_bit32(result, k) == (has_bit32(a, k) or has_bit32(b, k)) }

  a | b
}

inline fn leave(tile: Size, rows: u32, edit left: List<Size>) {
  spec first = tile * tile_size
  claim every r: Size {
    left.has(r)
      == ((old left).has(r) or (first <= r < first + tile_size and has_bit32(rows, r - first)))
  }

  blocks.push_set_bits(rows, tile * tile_size, edit left)
}

// The rest is only for the claims, and is never compiled.

pub spec fn Rows.row(self, r: Int) -> [u64] { @format.row(@words, r) }

pub spec fn is_judged(code: u8, ours: Rows, theirs: Rows, r: Int) -> Bool {
  is_code(code, ours.format, ours.row(r), theirs.format, theirs.row(r))
}

// Whether no source has a stray as row r, and this row has the largest of their counters.
pub spec fn is_highest(format: Format, row: [u64], sources: [Rows], r: Int) -> Bool {
  opaque
  has_no_strays(sources, r, sources.size)
    and format.holds(row, highest(sources, r, format.base.size))
}

// Whether the first `count` sources each have a row r, and it isn't a stray's.
pub spec fn has_no_strays(sources: [Rows], r: Int, count: Int) -> Bool {
  every n in 0..min(count, sources.size) {
    sources[n].row(r).size > 0 and sources[n].row(r)[0] < stray_mark
  }
}

// Each copy's largest counter in the sources' row r.
pub spec fn highest(sources: [Rows], r: Int, copies: Size) -> [u64] {
  opaque

  claim result.size == copies
  claim every i in 0..copies { result[i] == highest_of(sources, sources.size, r, i) }

  range_list(0, copies).map(i => highest_of(sources, sources.size, r, i))
}

// A copy's largest counter in row r of the first `count` sources.
pub spec fn highest_of(sources: [Rows], count: Int, r: Int, i: Int) -> u64 {
  decreases count

  if not 0 < count <= sources.size { return 0 }
  last = sources[count - 1]
  max(highest_of(sources, count - 1, r, i), u64(last.format.counter_in(last.row(r), i)))
}
