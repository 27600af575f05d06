// Vector clocks as plain lists of counters, for the packed ones to be checked against.

import ../laneclocks { Verdict }

pub fn edits_by(clock: [u64], copy_number: Int) -> u64 { clock.get(copy_number) else 0 }

pub fn includes(a: [u64], b: [u64]) -> Bool {
  for i, counter in b {
    if edits_by(a, i) < counter { return false }
  }

  true
}

pub fn compare(a: [u64], b: [u64]) -> Verdict {
  if includes(a, b) and includes(b, a) { return :equal }
  if includes(b, a) { return :earlier }
  if includes(a, b) { return :later }
  :conflicting
}

pub fn padded(clock: [u64], copies: Size) -> List<u64> {
  List.filled_by(copies, i => edits_by(clock, i))
}

pub fn merged(a: [u64], b: [u64]) -> List<u64> {
  List.filled_by(max(a.size, b.size), i => max(edits_by(a, i), edits_by(b, i)))
}
