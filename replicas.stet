// Work on two replicas' whole lists, in which clocks with the same number belong to the same
// record. A clock that's past the end of the shorter list counts as having no edits.

part of laneclocks

// A block's lifts and flags stay in the processor's first cache.
const block_words = 512

// Says how each clock stands to the one with its number in the other list.
pub fn Clocks.compare_all(self, other: Clocks) -> List<Verdict> {
  var verdicts = List.filled(max(@size, other.size), Verdict.equal)
  var ours = List.filled(max(@copies(), other.copies()), u64(0))
  var theirs = List.filled(ours.size, u64(0))
  @compare_packed(other, edit verdicts, clock => {
    @read_or_zero(clock, edit ours)
    other.read_or_zero(clock, edit theirs)
    (is_behind, is_ahead) = compare_counters(ours, theirs)
    verdict(is_behind, is_ahead)
  })

  verdicts
}

// Merges each of the other list's clocks into the one with its number here. Any clocks and copies
// that only the other list has are added.
pub fn Clocks.merge_all(edit self, other: Clocks) {
  _ = @add_copies(max(other.copies() - @copies(), 0))

  // Merging many clocks one at a time would widen the lanes to span both old and new counters.
  unmerged = @merge_packed(other, max(@size, other.size) / 16) else {
    self = @merged_afresh(other)
    return
  }

  for clock in unmerged {
    counters = other.counters(clock)
    if clock < @size { @raise_to(clock, counters) } else { @append(counters) }
  }
}

// Fills in every verdict, and calls `unpacked` for those that the words can't give.
fn Clocks.compare_packed(
  self,
  other: Clocks,
  edit verdicts: [Verdict],
  unpacked: fn(Size) -> Verdict,
) {
  var done = 0
  if @lifts_to_meet(other) is some(lifts) {
    var flags = List.filled(lifts.ours.size, u8(0))
    while done < min(@size, other.size) {
      count = min(@block_size(), min(@size, other.size) - done)
      (start, end) = (done * @format.layout.words, (done + count) * @format.layout.words)
      blocks.compare(
        @format.layout.width,
        @rows[start..end],
        other.rows[start..end],
        lifts,
        edit flags,
      )
      blocks.each_row(flags, count, @format.layout.words, (row, found) => {
        verdicts[done + row] = if found & blocks.needs_unpacking != 0 {
          unpacked(done + row)
        } else {
          verdict(found & blocks.we_lack_edits != 0, found & blocks.they_lack_edits != 0)
        }
      })

      done += count
    }
  }

  for clock in done..verdicts.size { verdicts[clock] = unpacked(clock) }
}

// Merges all the words that it can, and returns the clocks that are left, in order. It gives up if
// there are more than `limit`. A clock that's left may be partly merged, which does no harm, since
// merging twice is the same as merging once.
fn Clocks.merge_packed(edit self, other: Clocks, limit: Size) -> List<Size>? {
  var unmerged = List<Size>(), done = 0
  if @lifts_to_meet(other) is some(lifts) {
    var flags = List.filled(lifts.ours.size, u8(0))
    while done < min(@size, other.size) and unmerged.size <= limit {
      count = min(@block_size(), min(@size, other.size) - done)
      (start, end) = (done * @format.layout.words, (done + count) * @format.layout.words)
      if blocks.merge(
        @format.layout.width,
        edit @rows[start..end],
        other.rows[start..end],
        lifts,
        edit flags,
      ) {
        blocks.each_row(flags, count, @format.layout.words, (row, found) => {
          if found != 0 { unmerged.push(done + row) }
        })
      }

      done += count
    }
  }

  if unmerged.size + other.size - done > limit { return none }
  for clock in done..other.size { unmerged.push(clock) }
  unmerged
}

fn Clocks.merged_afresh(self, other: Clocks) -> Clocks {
  var theirs = List.filled(@copies(), u64(0))
  build(max(@size, other.size), @copies(), (clock, edit counters) => {
    @read_or_zero(clock, edit counters)
    other.read_or_zero(clock, edit theirs)
    for i, edit counter in counters { counter = max(counter, theirs[i]) }
  })
}

// Returns none if the layouts differ, or if the bases are too far apart.
fn Clocks.lifts_to_meet(self, other: Clocks) -> Lifts? {
  if @format.layout != other.format.layout { return none }

  copies = max(@copies(), other.copies())
  (our_base, their_base) = (resized(@base, copies), resized(other.base, copies))
  lower = List.filled_by(copies, i => min(our_base[i], their_base[i]))
  Lifts { ours: try @lift(our_base, lower), theirs: try @lift(their_base, lower) }
}

// Packs the distance between two bases, once for each clock of a block.
fn Clocks.lift(self, base: [u64], lower: [u64]) -> List<u64>? {
  var row = List.filled(@format.layout.words, u64(0)), block = List<u64>()
  if not @format.layout.pack(base, lower, edit row) { return none }
  for _ in 0..min(@block_size(), @size) { block.extend(row) }
  block
}

// How many clocks a block has.
fn Clocks.block_size(self) -> Size { block_words.ceil_div(@format.layout.words) }

fn Clocks.read_or_zero(self, clock: Size, edit counters: [u64]) {
  if clock < @size { @read_counters(clock, edit counters) } else { counters.fill(0) }
}
