// Compares and merges long runs of rows from two lists, eight words at a time.
//
// The lists have one layout, but may have different bases. Adding a list's lifts to its words turns
// their offsets into offsets from the lower base. Two offsets can't carry out of their lane, so a
// sum that's too large just sets its guard.
//
// A block is eight rows, which take as many vectors as a row has words. What's found out about a
// block is gathered as a bit for each of its words.

part proofs/blocks

import ./chunks
import ./format { Format }
import ./lanes { Width, stray_mark }
import ./layout as layouts { Layout, item_or_zero }
import ./windows { Vector }

pub const block_size = 8

pub type Pairing {
  width: Width,
  words: Int where 1 <= it <= 8,
  our_lifts: [u64; 64],
  their_lifts: [u64; 64],
  row_bits: Vector,  // The bits that stand for each row's words.
  pub readonly ours: ProofOnly<Format>,
  pub readonly theirs: ProofOnly<Format>,
}
  claim @ours.layout == @theirs.layout
    and @ours.layout.width == @width
    and @ours.layout.words == @words
  claim are_lifts(@our_lifts, @ours.layout, gaps(@ours.base, @theirs.base))
  claim are_lifts(@their_lifts, @ours.layout, gaps(@theirs.base, @ours.base))
  claim every k in 0..8 { is_run_of_bits(@row_bits[k], k * @words, @words) }

// Returns none if the layouts differ, the rows are too long or the bases are too far apart.
pub fn Pairing.new(ours: Format, theirs: Format) -> Pairing? {
  claim if result is some(paired) { paired.is_for(ours, theirs) }

  layout = ours.layout
  if layout != theirs.layout or layout.words > 8 { return none }

  spec our_gaps = gaps(ours.base, theirs.base)
  spec their_gaps = gaps(theirs.base, ours.base)
  var our_lifts = [u64(0); 64], their_lifts = [u64(0); 64], row_bits = [u64(0); 8]
  for i in 0..max(ours.base.size, theirs.base.size) {
    invariant has_lifts(our_lifts, layout, our_gaps, i)
    invariant has_lifts(their_lifts, layout, their_gaps, i)

    (our_base, their_base) = (ours.base.get(i) else 0, theirs.base.get(i) else 0)
    lower = min(our_base, their_base)
    if max(our_base, their_base) - lower > layout.width.max_offset() { return none }
    add_lift(edit our_lifts, layout, i, our_base - lower, proof_only(our_gaps))
    add_lift(edit their_lifts, layout, i, their_base - lower, proof_only(their_gaps))
  }

  repeat_lifts(edit our_lifts, layout, proof_only(our_gaps))
  repeat_lifts(edit their_lifts, layout, proof_only(their_gaps))
  for k in 0..8 {
    invariant every j in 0..k { is_run_of_bits(row_bits[j], j * layout.words, layout.words) }

    row_bits[k] = ((u64(1) << layout.words) - 1) << (k * layout.words)
  }

  Pairing {
    width: layout.width,
    words: layout.words,
    our_lifts,
    their_lifts,
    row_bits,
    ours: proof_only(ours),
    theirs: proof_only(theirs),
  }
}

inline fn add_lift(
  edit lifts: [u64; 64],
  layout: Layout,
  i: Size,
  gap: u64,
  all: ProofOnly<List<u64>>,
) {
  proved require i < all.size and gap == all[i] <= layout.width.max_offset()
  proved require has_lifts(lifts, layout, all, i)

  claim has_lifts(lifts, layout, all, i + 1)

  lifts[layout.word_of(i)] |= gap <<% layout.shift_of(i)
  prove every at in 0..64 { layout.has_lanes(lifts[at], at, all, i + 1) } by {
    layouts.one_more_lane(layout, (old lifts)[at], at, all, i)
  }
}

// Gives each row of a block the lifts of the first.
inline fn repeat_lifts(edit lifts: [u64; 64], layout: Layout, all: ProofOnly<List<u64>>) {
  proved require layout.words <= 8 and has_lifts(lifts, layout, all, all.size)

  claim are_lifts(lifts, layout, all)

  for at in layout.words..block_size * layout.words { lifts[at] = lifts[at - layout.words] }
}

// Fills in a code for each pair of rows, and adds those that it can't judge to `left`.
pub simd fn Pairing.compare(
  self,
  ours: [u64],
  theirs: [u64],
  edit codes: [u8],
  edit left: List<Size>,
) {
  proved require left.is_empty()
  proved require @ours.are_rows(ours, codes.size) and @theirs.are_rows(theirs, codes.size)

  claim every r in left { r < codes.size }
  claim every r in 0..codes.size { left.has(r) or @is_judged(codes[r], ours, theirs, r) }

  blocks = codes.size / block_size
  for block in 0..blocks {
    invariant every r in left { r < codes.size }

    (behind, ahead, misfits) = @compare_block(ours, theirs, block)
    edit found = codes.chunk(block, block_size)
    for k in 0..8 {
      found[k] = code_of(behind & @row_bits[k], ahead & @row_bits[k])
    }

    prove every k in 0..8 {
      if misfits & @row_bits[k] == 0 { @is_judged(found[k], ours, theirs, block * block_size + k) }
    } by {
      bits_judge_row(self, ours, theirs, block, k, behind, ahead, misfits)
    }

    if misfits != 0 { @leave(block, misfits, edit left) }
  }

  push_range(blocks * block_size, codes.size, edit left)
}

// Returns a bit for each word in which we're behind, in which we're ahead, and that doesn't fit.
inline fn Pairing.compare_block(self, ours: [u64], theirs: [u64], block: Size) -> (u64, u64, u64) {
  spec start = block * @words * 8
  claim @has_findings(result.0, result.1, result.2, ours, theirs, start, 0)

  var behind = u64(0), ahead = u64(0), misfits = u64(0)
  for n in reverse 0..@words {
    invariant @has_findings(behind, ahead, misfits, ours, theirs, start, 8 * n)

    (our_words, their_words) =
      (ours.chunk(block * @words + n, 8), theirs.chunk(block * @words + n, 8))
    (a, b) = (lifted(our_words, @our_lifts, n), lifted(their_words, @their_lifts, n))
    prove every k in 0..8 {
      our_words[k] == item_or_zero(ours, start + 8 * n + k)
        and their_words[k] == item_or_zero(theirs, start + 8 * n + k)
    }

    prove every k in 0..8 {
      @our_lifts[8 * n + k] == @our_lift(start + 8 * n + k)
        and @their_lifts[8 * n + k] == @their_lift(start + 8 * n + k)
    } by {
      lifts_repeat(self, block * 8, 8 * n + k)
    }

    behind = shifted_in(behind, nonzero(k => @width.behind(a[k], b[k])))
    ahead = shifted_in(ahead, nonzero(k => @width.behind(b[k], a[k])))
    misfits = shifted_in(misfits, nonzero(k => @misfit(our_words[k] | their_words[k], a[k] | b[k])))
  }

  (behind, ahead, misfits)
}

// Merges each word that it can, and adds the rows that have others to `left`. Those may be partly
// merged, which does no harm, since merging twice is the same as merging once.
pub simd fn Pairing.merge(self, edit ours: [u64], theirs: [u64], edit left: List<Size>) {
  require theirs.size == ours.size

  spec count = theirs.size / @words
  proved require left.is_empty() and @theirs.base.size <= @ours.base.size
  proved require @ours.are_rows(ours, count) and @theirs.are_rows(theirs, count)

  claim every r in left { r < count }
  claim every r in 0..count {
    is_merged(
      @ours,
      @ours.row(ours, r),
      @ours.row(old ours, r),
      @theirs,
      @theirs.row(theirs, r),
      not left.has(r),
    )
  }

  rows = ours.size / @words
  for block in 0..rows / block_size {
    invariant every r in left { r < count }
    invariant every r in 0..block * block_size { left.has(r) or @fits_row(old ours, theirs, r) }

    misfits = @merge_block(edit ours, theirs, block, proof_only(old ours))
    prove every k in 0..8 {
      if misfits & @row_bits[k] == 0 { @fits_row(old ours, theirs, block * block_size + k) }
    } by {
      bits_fit_row(self, old ours, theirs, block, k, misfits)
    }

    if misfits != 0 { @leave(block, misfits, edit left) }
  }

  push_range(rows / block_size * block_size, rows, edit left)
  prove every r in 0..count {
    is_merged(
      @ours,
      @ours.row(ours, r),
      @ours.row(old ours, r),
      @theirs,
      @theirs.row(theirs, r),
      not left.has(r),
    )
  } by {
    words_merge_row(self, ours, old ours, theirs, rows / block_size, r, not left.has(r))
  }
}

// Returns a bit for each word that doesn't fit, and so isn't merged.
inline fn Pairing.merge_block(
  self,
  edit ours: [u64],
  theirs: [u64],
  block: Size,
  before: ProofOnly<List<u64>>,
) -> u64 {
  spec start = block * @words * 8
  proved require @has_merged_words(ours, before, theirs, start)

  claim @has_merged_words(ours, before, theirs, start + 8 * @words)
  claim @has_misfits(result, before, theirs, start, 8 * @words)

  var misfits = u64(0)
  for n in 0..@words {
    invariant @has_merged_words(ours, before, theirs, start + 8 * n)
    invariant @has_misfits(misfits, before, theirs, start, 8 * n)

    spec first = start + 8 * n
    edit our_words = ours.chunk(block * @words + n, 8)
    their_words = theirs.chunk(block * @words + n, 8)
    prove every k in 0..8 {
      our_words[k] == item_or_zero(before, first + k)
        and their_words[k] == item_or_zero(theirs, first + k)
    }

    prove every k in 0..8 {
      @our_lifts[8 * n + k] == @our_lift(first + k)
        and @their_lifts[8 * n + k] == @their_lift(first + k)
    } by {
      lifts_repeat(self, block * 8, 8 * n + k)
    }

    (a, b) = (lifted(our_words, @our_lifts, n), lifted(their_words, @their_lifts, n))
    var misfit = [u64(0); 8]
    for k in 0..8 {
      invariant every j in 0..k { (misfit[j] == 0) == @fits_at(before, theirs, first + j) }

      misfit[k] = @misfit(our_words[k] | their_words[k], a[k] | b[k])
    }

    for k in 0..8 {
      invariant every j in 0..8 {
        our_words[j]
          == if j < k {
            @merged_at(before, theirs, first + j)
          } else {
            item_or_zero(before, first + j)
          }
      }

      merged = @width.larger(a[k], b[k]) -% @our_lifts[8 * n + k]
      our_words[k] = if misfit[k] == 0 { merged } else { our_words[k] }
    }

    misfits = put_in(misfits, nonzero(k => misfit[k]), n)
  }

  misfits
}

inline fn Pairing.leave(self, block: Size, misfits: u64, edit left: List<Size>) {
  spec first = block * block_size
  claim every r: Size {
    left.has(r)
      == ((old left).has(r) or (first <= r < first + 8 and misfits & @row_bits[r - first] != 0))
  }

  push_set_bits(nonzero(k => misfits & @row_bits[k]), block * block_size, edit left)
}

// A code has 1 if our row lacks some edits, plus 2 if it has extra ones.
pub inline fn code_of(lacking: u64, extra: u64) -> u8 {
  claim result == Int(lacking != 0) + 2 * Int(extra != 0)

  u8(min(lacking, 1) | (min(extra, 1) << 1))
}

// Pushes `first` plus the position of each bit that's set.
pub inline fn push_set_bits(bits: u64, first: Size, edit positions: List<Size>) {
  claim every r: Size {
    positions.has(r)
      == ((old positions).has(r) or (first <= r < first + 64 and has_bit(bits, r - first)))
  }

  var rest = bits
  while rest != 0 {
    decreases rest
    invariant every j in 0..64 {
      if has_bit(rest, j) { has_bit(bits, j) }
    }

    positions.push(first + rest.trailing_zeros())
    rest &= rest - 1
  }
}

pub inline fn push_range(start: Size, end: Size, edit positions: List<Size>) {
  claim every r: Size {
    positions.has(r) == ((old positions).has(r) or start <= r < end)
  }

  for position in start..end { positions.push(position) }
}

// Moves the bits up to make room for eight more.
inline fn shifted_in(bits: u64, byte: u64) -> u64 {
  proved require byte < 256

  claim every j in 0..64 {
    has_bit(result, j) == if j < 8 { has_bit(byte, j) } else { has_bit(bits, j - 8) }
  }

  (bits <<% 8) | byte
}

// Sets some of the bits of byte n.
inline fn put_in(bits: u64, byte: u64, n: Int) -> u64 {
  proved require byte < 256, 0 <= n < 8

  claim every j in 0..64 {
    has_bit(result, j)
      == (has_bit(bits, j) or (8 * n <= j < 8 * n + 8 and has_bit(byte, j - 8 * n)))
  }

  bits | (byte <<% (8 * n))
}

inline fn Pairing.misfit(self, stored: u64, lifted_word: u64) -> u64 {
  (stored & stray_mark) | (lifted_word & @width.guards)
}

// Only a stray's word can wrap around.
inline fn lifted(words: [u64], lifts: [u64; 64], n: Int) -> Vector {
  require words.size == 8, 0 <= n < 8

  claim every k in 0..8 { result[k] == words[k] +% lifts[8 * n + k] }

  var sums = [u64(0); 8]
  for k in 0..8 { sums[k] = words[k] +% lifts[8 * n + k] }
  sums
}

// Returns a bit for each of eight numbers, which is set unless the number is 0.
inline fn nonzero(number: fn(Int) -> u64) -> u64 {
  claim result < 256
  claim every k in 0..64 { has_bit(result, k) == (k < 8 and number(k) != 0) }

  var bits = u32(0)
  for k in 0..8 {
    invariant bits < 256
    invariant every j in 0..64 { has_bit(bits, j) == (j < k and number(j) != 0) }

    bits |= if number(k) != 0 { u32(1) << k } else { 0 }
  }

  bits
}

// The rest is only for the claims, and is never compiled.

pub spec fn Pairing.is_for(self, ours: Format, theirs: Format) -> Bool {
  identical(@ours, ours) and identical(@theirs, theirs)
}

pub spec fn Pairing.is_judged(self, code: u8, ours: [u64], theirs: [u64], r: Int) -> Bool {
  is_code(code, @ours, @ours.row(ours, r), @theirs, @theirs.row(theirs, r))
}

// Whether two rows are packed, and this is the code of their counters.
pub spec fn is_code(code: u8, ours: Format, a: [u64], theirs: Format, b: [u64]) -> Bool {
  opaque
  copies = max(ours.base.size, theirs.base.size)
  lacks_edits = any i in 0..copies { ours.counter_in(a, i) < theirs.counter_in(b, i) }
  has_extra_edits = any i in 0..copies { ours.counter_in(a, i) > theirs.counter_in(b, i) }
  ours.is_packed(a) and theirs.is_packed(b) and code == Int(lacks_edits) + 2 * Int(has_extra_edits)
}

// Whether each counter is the larger of its old value and the other row's. Unless the work is done,
// it may still have its old value instead. A row is left alone if either is a stray's.
pub spec fn is_merged(
  ours: Format,
  row: [u64],
  before: [u64],
  theirs: Format,
  other: [u64],
  is_done: Bool,
) -> Bool {
  opaque
  if not (ours.is_packed(before) and theirs.is_packed(other)) {
    return row == before and not is_done
  }

  ours.is_packed(row) and every i in 0..ours.base.size {
    ours.counter_in(row, i) == max(ours.counter_in(before, i), theirs.counter_in(other, i))
      or (not is_done and ours.counter_in(row, i) == ours.counter_in(before, i))
  }
}
