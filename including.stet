// Asks whether one clock includes another, which means that it has all of the other's edits.
//
// A store asks that in three places, and each has one call, since each holds the other clocks in a
// different form:
//
// - `receive` has one list of counters, and needs to know both ways round. It calls `outdated_by`.
// - `write` has the versions that were seen, as plain lists. It calls `all_if_seen`.
// - `batch_lacked_by` has a summary's packed clocks. It calls `is_in_summary`.
//
// A record usually has one version, but may have thousands. Each call suits both, so its caller has
// no choice to make. packing/probe.stet and packing/search.stet have the ways of being quick with
// many.
//
// `includes` and `is_included_in` are only ever words for claims, on whichever type has them.

part of versions

// Returns the record's entries whose edits are all in these counters, or none if one of its entries
// already has all of theirs.
inline fn Versions.outdated_by(self, record: Size, counters: [u64]) -> Outdated? {
  claim (result is none) == any entry in 0..@clocks.size {
    @chains.is_of(entry, record) and @clocks.includes(entry, counters)
  }

  claim if result is some(outdated) { @are_outdated(outdated, record, counters) }

  var outdated = Outdated {}, next = @first_entry(record), probe = LazyProbe.new()
  while next is some(entry) {
    invariant @is_walking(record, next)
    invariant every at: Size {
      outdated.has(at) == (@is_passed(at, record, next) and @clocks.is_included_in(at, counters))
    }

    invariant every at: Size {
      if @is_passed(at, record, next) { not @clocks.includes(at, counters) }
    }

    next = @chains.after(entry)
    match @clocks.compare_in_turn(entry, counters, edit probe) {
      :equal | :later => return none
      :earlier => outdated.add(entry)
      :conflicting => {}
    }
  }

  outdated
}

// Returns all of a record's entries, or none if one isn't included in any of these versions.
inline fn Versions.all_if_seen(self, record: Size, seen: [Version<T>]) -> Outdated? {
  claim (result is not none) == every entry in 0..@clocks.size {
    if @chains.is_of(entry, record) { @was_seen(entry, seen) }
  }

  claim if result is some(outdated) {
    every entry: Size { outdated.has(entry) == @chains.is_of(entry, record) }
  }

  var outdated = Outdated {}, next = @first_entry(record), position: Size = 0
  while next is some(entry) {
    invariant @is_walking(record, next)
    invariant every at: Size { outdated.has(at) == @is_passed(at, record, next) }
    invariant every at: Size {
      if @is_passed(at, record, next) { @was_seen(at, seen) }
    }

    // The versions are usually still in the order that `get` gave them.
    if not @is_in_seen(entry, seen, likely: position) { return none }
    outdated.add(entry)
    next = @chains.after(entry)
    position += 1
  }

  outdated
}

// Whether an entry is included in one of these versions. The one at `likely` is tried first, since
// that needs nothing unpacked.
inline fn Versions.is_in_seen(self, entry: Size, seen: [Version<T>], likely: Size) -> Bool {
  proved require entry < @clocks.size

  claim result == @was_seen(entry, seen)

  (likely < seen.size and @clocks.compare_to(entry, seen[likely].counters) is :equal | :earlier)
    or @search_seen(entry, seen)
}

fn Versions.search_seen(self, entry: Size, seen: [Version<T>]) -> Bool {
  proved require entry < @clocks.size

  claim result == @was_seen(entry, seen)

  counters = @clocks.counters(entry)
  var lacked: Size = 0
  for version in seen {
    lacked = find_around(counters.size, lacked, i => (version.counters.get(i) else 0) < counters[i])
      else return true
  }

  false
}

// Whether an entry is included in one of a summary's clocks from `first` up to `last`. `counters`
// is a buffer with room for both sides' copies.
inline fn Versions.is_in_summary(
  self,
  entry: Size,
  theirs: Snapshot,
  first: Size,
  last: Size,
  edit counters: [u64],
) -> Bool {
  proved require last <= theirs.size

  claim result == any clock in first..last { @is_included_in(entry, theirs, clock) }

  if first == last { return false }
  @clocks.read_counters(entry, edit counters)
  theirs.any_includes(first, last, counters)
}
