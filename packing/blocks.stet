// Compares and merges long runs of words from two lists, in loops that become vector code.
//
// The lists have one layout, but may have different bases. Adding a list's lifts to its words turns
// their offsets into offsets from the lower base. Two offsets can't carry out of their lane, so a
// sum that's too large just sets its guard.

import ./lanes { Width, stray_mark }

// What's found out about a word. With `needs_unpacking`, the other two flags mean nothing.
pub const we_lack_edits: u8 = 1
pub const they_lack_edits: u8 = 2
pub const needs_unpacking: u8 = 4

// Each has a word for every word of a block.
pub data Lifts { ours: List<u64>, theirs: List<u64> }

pub simd fn compare(width: Width, ours: [u64], theirs: [u64], lifts: Lifts, edit flags: [u8]) {
  require theirs.size == ours.size, flags.size >= ours.size
  require lifts.ours.size >= ours.size, lifts.theirs.size >= ours.size

  for at in 0..ours.size {
    a = ours[at] +% lifts.ours[at]
    b = theirs[at] +% lifts.theirs[at]
    flags[at] = flag_if(width.behind(a, b), we_lack_edits)
      | flag_if(width.behind(b, a), they_lack_edits)
      | flag_if(misfits(width, ours[at] | theirs[at], a | b), needs_unpacking)
  }
}

// Merges each word that it can. It flags the rest, leaves them alone, and says if there were any.
pub simd fn merge(
  width: Width,
  edit ours: [u64],
  theirs: [u64],
  lifts: Lifts,
  edit flags: [u8],
) -> Bool {
  require theirs.size == ours.size, flags.size >= ours.size
  require lifts.ours.size >= ours.size, lifts.theirs.size >= ours.size

  var all_misfits = u64(0)
  for at in 0..ours.size {
    a = ours[at] +% lifts.ours[at]
    b = theirs[at] +% lifts.theirs[at]
    misfit = misfits(width, ours[at] | theirs[at], a | b)
    ours[at] = if misfit == 0 { width.larger(a, b) -% lifts.ours[at] } else { ours[at] }
    flags[at] = flag_if(misfit, needs_unpacking)
    all_misfits |= misfit
  }

  all_misfits != 0
}

// Calls `visit` with each row's number and the flags of all its words together.
pub inline fn each_row(flags: [u8], rows: Size, words: Size, visit: fn(Size, u8)) {
  require flags.size >= rows * words

  match words {
    1 => for row in 0..rows { visit(row, flags[row]) }
    2 => for row in 0..rows { visit(row, flags[2 * row] | flags[2 * row + 1]) }
    else => for row in 0..rows {
      var combined = u8(0)
      for flag in flags[row * words..(row + 1) * words] { combined |= flag }
      visit(row, combined)
    }
  }
}

inline fn misfits(width: Width, stored: u64, lifted: u64) -> u64 {
  (stored & stray_mark) | (lifted & width.guards)
}

inline fn flag_if(bits: u64, flag: u8) -> u8 {
  if bits != 0 { flag } else { 0 }
}
