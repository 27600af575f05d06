// Compares and merges long runs of rows from two lists, eight words at a time.
//
// The lists have one layout, but may have different bases. Adding a list's lifts to its words turns
// their offsets into offsets from the lower base. Two offsets can't carry out of their lane, so a
// sum that's too large just sets its guard.
//
// A block is eight rows, which take as many vectors as a row has words. What's found out about a
// block is gathered as a bit for each of its words.

import ./format { Format }
import ./lanes { Width, stray_mark }
import ./windows { Vector }

pub const block_size = 8

pub type Pairing {
  width: Width,
  words: Int where 1 <= it <= 8,
  our_lifts: [u64; 64],
  their_lifts: [u64; 64],
  row_bits: Vector,  // The bits that stand for each row's words.
}

// Returns none if the layouts differ, the rows are too long or the bases are too far apart.
pub fn Pairing.new(ours: Format, theirs: Format) -> Pairing? {
  layout = ours.layout
  if layout != theirs.layout or layout.words > 8 { return none }

  var our_lifts = [u64(0); 64], their_lifts = [u64(0); 64], row_bits = [u64(0); 8]
  for i in 0..max(ours.base.size, theirs.base.size) {
    (our_base, their_base) = (ours.base.get(i) else 0, theirs.base.get(i) else 0)
    gap = max(our_base, their_base) - min(our_base, their_base)
    if gap > layout.width.max_offset() { return none }
    edit lifts = if our_base > their_base { our_lifts } else { their_lifts }
    lifts[layout.word_of(i)] |= gap << layout.shift_of(i)
  }

  for at in layout.words..block_size * layout.words {
    our_lifts[at] = our_lifts[at - layout.words]
    their_lifts[at] = their_lifts[at - layout.words]
  }

  for k in 0..8 {
    row_bits[k] = ((u64(1) << layout.words) - 1) << (k * layout.words)
  }

  Pairing { width: layout.width, words: layout.words, our_lifts, their_lifts, row_bits }
}

// Fills in a code for each pair of rows, and adds those that it can't judge to `left`.
pub simd fn Pairing.compare(
  self,
  ours: [u64],
  theirs: [u64],
  edit codes: [u8],
  edit left: List<Size>,
) {
  blocks = codes.size / block_size
  for block in 0..blocks {
    var behind = u64(0), ahead = u64(0), misfits = u64(0)
    for n in reverse 0..@words {
      (our_words, their_words) =
        (ours.chunk(block * @words + n, 8), theirs.chunk(block * @words + n, 8))
      (a, b) = (lifted(our_words, @our_lifts, n), lifted(their_words, @their_lifts, n))
      behind = (behind <<% 8) | nonzero(k => @width.behind(a[k], b[k]))
      ahead = (ahead <<% 8) | nonzero(k => @width.behind(b[k], a[k]))
      misfits = (misfits <<% 8) | nonzero(k => @misfit(our_words[k] | their_words[k], a[k] | b[k]))
    }

    edit found = codes.chunk(block, block_size)
    for k in 0..8 {
      found[k] = code_of(behind & @row_bits[k], ahead & @row_bits[k])
    }

    if misfits != 0 { @leave(block, misfits, edit left) }
  }

  for row in blocks * block_size..codes.size { left.push(row) }
}

// Merges each word that it can, and adds the rows that have others to `left`. Those may be partly
// merged, which does no harm, since merging twice is the same as merging once.
pub simd fn Pairing.merge(self, edit ours: [u64], theirs: [u64], edit left: List<Size>) {
  require theirs.size == ours.size

  rows = ours.size / @words
  for block in 0..rows / block_size {
    var misfits = u64(0)
    for n in 0..@words {
      edit our_words = ours.chunk(block * @words + n, 8)
      their_words = theirs.chunk(block * @words + n, 8)
      (a, b) = (lifted(our_words, @our_lifts, n), lifted(their_words, @their_lifts, n))
      var misfit = [u64(0); 8]
      for k in 0..8 {
        misfit[k] = @misfit(our_words[k] | their_words[k], a[k] | b[k])
      }

      for k in 0..8 {
        merged = @width.larger(a[k], b[k]) -% @our_lifts[8 * n + k]
        our_words[k] = if misfit[k] == 0 { merged } else { our_words[k] }
      }

      misfits |= nonzero(k => misfit[k]) <<% (8 * n)
    }

    if misfits != 0 { @leave(block, misfits, edit left) }
  }

  for row in rows / block_size * block_size..rows { left.push(row) }
}

inline fn Pairing.leave(self, block: Size, misfits: u64, edit left: List<Size>) {
  push_set_bits(nonzero(k => misfits & @row_bits[k]), block * block_size, edit left)
}

// A code has 1 if our row lacks some edits, plus 2 if it has extra ones.
pub inline fn code_of(lacking: u64, extra: u64) -> u8 { u8(min(lacking, 1) | (min(extra, 1) << 1)) }

// Pushes `first` plus the position of each bit that's set.
pub inline fn push_set_bits(bits: u64, first: Size, edit positions: List<Size>) {
  var rest = bits
  while rest != 0 {
    decreases rest

    positions.push(first + rest.trailing_zeros())
    rest &= rest - 1
  }
}

inline fn Pairing.misfit(self, stored: u64, lifted_word: u64) -> u64 {
  (stored & stray_mark) | (lifted_word & @width.guards)
}

// Only a stray's word can wrap around.
inline fn lifted(words: [u64], lifts: [u64; 64], n: Int) -> Vector {
  require words.size == 8, 0 <= n < 8

  var sums = [u64(0); 8]
  for k in 0..8 { sums[k] = words[k] +% lifts[8 * n + k] }
  sums
}

// Returns a bit for each of eight numbers, which is set unless the number is 0.
inline fn nonzero(number: fn(Int) -> u64) -> u64 {
  var bits = u32(0)
  for k in 0..8 {
    bits |= if number(k) != 0 { u32(1) << k } else { 0 }
  }

  bits
}
