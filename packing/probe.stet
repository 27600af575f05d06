// Packs a list of counters once, so that it can be compared with many rows a word at a time.

import ./format { Format }
import ./layout as layouts { item_or_zero }
import ./search { find_around }

// A probe costs about as much to make as it saves on 8 rows.
pub inline fn is_worth_a_probe(rows: Int) -> Bool { rows > 8 }

// `row` has the nearest counters that fit the lanes. Every packed row is ahead of a counter that's
// below its lane, and behind one that's above it.
pub type Probe { row: List<u64>, is_below: Bool, is_above: Bool }

// There may be more or fewer counters than copies.
pub fn Probe.new(format: Format, counters: [u64]) -> Probe {
  claim result.is_for(format, counters)

  var nearest = copy format.base, is_below = false, is_above = false
  for i in nearest.size..counters.size { is_above |= counters[i] != 0 }
  for i, low in format.base {
    invariant is_below == any j in 0..i { item_or_zero(counters, j) < format.base[j] }
    invariant is_above == any j in 0..counters.size {
      (j < i and counters[j] > nearest[j]) or (j >= nearest.size and counters[j] != 0)
    }

    counter = counters.get(i) else 0
    nearest[i] = counter.clamp(low, low + format.max_offset)
    is_below |= counter < nearest[i]
    is_above |= counter > nearest[i]
  }

  var row = List.filled(format.layout.words, u64(0))
  _ = format.pack(nearest, edit row)
  Probe { row, is_below, is_above }
}

// Says whether a packed row has a counter that's less than the probe's, and whether it has a
// greater one.
pub inline fn Probe.compare(
  self,
  format: Format,
  row: [u64],
  counters: ProofOnly<List<u64>>,
) -> (Bool, Bool) {
  proved require @is_for(format, counters) and format.is_packed(row)

  claim result.0 == is_behind(format, row, counters)
  claim result.1
    == any i in 0..format.base.size { format.counter_in(row, i) > item_or_zero(counters, i) }

  (@is_above or format.layout.is_behind(row, @row), @is_below or format.layout.is_behind(@row, row))
}

// Returns none if a packed row has all of the probe's edits, and otherwise the word to start from
// in the next row.
pub inline fn Probe.find_lacking(
  self,
  format: Format,
  row: [u64],
  start: Size,
  counters: ProofOnly<List<u64>>,
) -> Size? {
  proved require @is_for(format, counters) and format.is_packed(row)

  claim (result is not none) == is_behind(format, row, counters)

  if @is_above { return start }
  proof layouts.words_match_copies(format.layout, row, @row)
  find_around(row.size, start, at => format.layout.width.behind(row[at], @row[at]) != 0)
}

// Suits a walk through rows whose number isn't known, and is usually one. It makes its probe once
// the walk has gone far enough to be worth it.
pub type LazyProbe { pub readonly made: Probe? = none, rows: Int = 0 }

pub fn LazyProbe.new() -> LazyProbe {
  claim result.made is none

  LazyProbe {}
}

pub inline fn LazyProbe.count_row(edit self, format: Format, counters: [u64]) {
  proved require @is_for(format, counters)

  claim @is_for(format, counters)

  @rows += 1
  if is_worth_a_probe(@rows) and @made is none { @made = Probe.new(format, counters) }
}

// The rest is only for the claims, and is never compiled.

pub spec fn is_behind(format: Format, row: [u64], counters: [u64]) -> Bool {
  any i in 0..counters.size { format.counter_in(row, i) < counters[i] }
}

pub spec fn Probe.is_for(self, format: Format, counters: [u64]) -> Bool {
  format.is_packed(@row)
    and @is_above == is_behind(format, @row, counters)
    and @is_below == (any i in 0..format.base.size { item_or_zero(counters, i) < format.base[i] })
    and every i in 0..format.base.size {
      format.counter_in(@row, i) == nearest_counter(format, counters, i)
    }
}

pub spec fn LazyProbe.is_for(self, format: Format, counters: [u64]) -> Bool {
  if @made is some(probe) { probe.is_for(format, counters) }
}

spec fn nearest_counter(format: Format, counters: [u64], i: Int) -> Int {
  low = Int(item_or_zero(format.base, i))
  max(low, min(Int(item_or_zero(counters, i)), low + format.max_offset))
}
