// Work on two replicas' whole lists, in which clocks with the same number belong to the same
// record. A clock that's past the end of the shorter list counts as having no edits.

part of laneclocks

// Two lists with one layout may still have different bases. Adding these rows to theirs turns all
// the offsets into offsets from the lower base, unless a sum reaches its lane's guard.
type Lifts { ours: List<u64>, theirs: List<u64> }

// Says how each clock stands to the one with its number in the other list.
pub fn Clocks.compare_all(self, other: Clocks) -> List<Verdict> {
  var verdicts = List.filled(max(@size, other.size), Verdict.equal)
  var ours = List.filled(max(@copies(), other.copies()), u64(0))
  var theirs = List.filled(ours.size, u64(0))

  lifts = @lifts_to_meet(other)
  var clock = 0
  while clock < verdicts.size {
    if lifts is some(lift) { clock = @compare_packed(other, lift, clock, edit verdicts) }
    if clock == verdicts.size { break }

    @read_or_zero(clock, edit ours)
    other.read_or_zero(clock, edit theirs)
    verdicts[clock] = verdict_of(ours.size, i => ours[i], i => theirs[i])
    clock += 1
  }

  verdicts
}

// Merges each of the other list's clocks into the one with its number here. Any clocks and copies
// that only the other list has are added.
pub fn Clocks.merge_all(edit self, other: Clocks) {
  _ = @add_copies(max(other.copies() - @copies(), 0))
  size = max(@size, other.size)

  // Unpacked merges wait until the end, since one could move the base that the lifts are for.
  var unmerged = List<Size>(), clock = 0
  lifts = @lifts_to_meet(other)
  while clock < other.size {
    if lifts is some(lift) { clock = @merge_packed(other, lift, clock) }
    if clock == other.size { break }

    // Merging this many one at a time would widen the lanes to span both the old and new counters.
    if unmerged.size > size / 16 {
      self = @merged_afresh(other)
      return
    }

    unmerged.push(clock)
    clock += 1
  }

  for number in unmerged {
    counters = other.counters(number)
    if number < @size { @raise_to(number, counters) } else { @append(counters) }
  }
}

fn Clocks.merged_afresh(self, other: Clocks) -> Clocks {
  var theirs = List.filled(@copies(), u64(0))
  build(max(@size, other.size), @copies(), (clock, edit counters) => {
    @read_or_zero(clock, edit counters)
    other.read_or_zero(clock, edit theirs)
    for i, edit counter in counters { counter = max(counter, theirs[i]) }
  })
}

// Returns none if the layouts differ, or if the bases are too far apart.
fn Clocks.lifts_to_meet(self, other: Clocks) -> Lifts? {
  if @layout != other.layout { return none }

  copies = max(@copies(), other.copies())
  (our_base, their_base) = (resized(@base, copies), resized(other.base, copies))
  lower = List.filled_by(copies, i => min(our_base[i], their_base[i]))
  var ours = List.filled(@layout.words, u64(0)), theirs = List.filled(@layout.words, u64(0))
  if not @layout.pack(our_base, lower, edit ours) { return none }
  if not @layout.pack(their_base, lower, edit theirs) { return none }
  Lifts { ours, theirs }
}

// Compares clocks from `first` on, and returns the number of the first that has to be unpacked.
fn Clocks.compare_packed(
  self,
  other: Clocks,
  lifts: Lifts,
  first: Size,
  edit verdicts: [Verdict],
) -> Size {
  width = @layout.width
  words = @layout.words
  end = min(@size, other.size)
  for clock in first..end {
    start = clock * words
    if is_stray(@rows[start] | other.rows[start]) { return clock }

    var we_lack = u64(0), they_lack = u64(0), sums = u64(0)
    for at in 0..words {
      ours = @rows[start + at] + lifts.ours[at]
      theirs = other.rows[start + at] + lifts.theirs[at]
      sums |= ours | theirs
      we_lack |= width.behind(ours, theirs)
      they_lack |= width.behind(theirs, ours)
    }

    if sums & width.guards != 0 { return clock }
    verdicts[clock] = verdict(we_lack != 0, they_lack != 0)
  }

  max(first, end)
}

// Merges clocks from `first` on, and returns the number of the first that has to be unpacked. Some
// of that one's words may have been merged, which does no harm, since merging twice is the same as
// merging once.
fn Clocks.merge_packed(edit self, other: Clocks, lifts: Lifts, first: Size) -> Size {
  width = @layout.width
  words = @layout.words
  end = min(@size, other.size)
  for clock in first..end {
    start = clock * words
    if is_stray(@rows[start] | other.rows[start]) { return clock }

    for at in 0..words {
      ours = @rows[start + at] + lifts.ours[at]
      theirs = other.rows[start + at] + lifts.theirs[at]
      if (ours | theirs) & width.guards != 0 { return clock }
      @rows[start + at] = width.larger(ours, theirs) - lifts.ours[at]
    }
  }

  max(first, end)
}

fn Clocks.read_or_zero(self, clock: Size, edit counters: [u64]) {
  if clock < @size { @read_counters(clock, edit counters) } else { counters.fill(0) }
}
