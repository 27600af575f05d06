// Finds the versions that a peer lacks, from a summary of those that it has.

part of versions

// The clocks of a store's versions, without their values. It covers the records from `start` up to
// `end`, even those that its store hadn't added.
pub type Summary {
  pub readonly records: Size,  // How many its store has, whichever it covers.
  pub readonly start: Size,
  pub readonly end: Size,
  clocks: Snapshot,
  owners: List<Size>,  // Each clock's record. These are in order.
}

// How many copies its store has.
pub fn Summary.copies(self) -> Size { @clocks.format.base.size }

// Returns a summary that covers every record, even those that haven't been added here.
pub fn Versions.summary(self) -> Summary { @summary_of(0, Size.largest()) }

// Returns a summary of the records from `start` up to, but not including, `end`. The range may be
// empty, or go past the last record.
pub fn Versions.summary_of(self, start: Size, end: Size) -> Summary {
  stop = min(end, @records())

  // A whole summary's size is known, and a piece usually has a clock for each record.
  capacity = if stop - start == @records() { @clocks.size } else { max(stop - start, 0) }
  var clocks = @clocks.new_snapshot(capacity), owners = List<Size>()
  owners.reserve_exact(capacity)
  for record in start..stop {
    var next = @chains.first(record)
    while next is some(entry) {
      @clocks.add_to(edit clocks, entry)
      owners.push(record)
      next = @chains.after(entry)
    }
  }

  Summary { records: @records(), start, end, clocks, owners }
}

// Returns this store's versions that a peer lacks, among the records that its summary covers. It
// lacks a version unless one of its own for that record includes all of its edits. They're in order
// of record, and the peer can `receive` them once it has this store's records and copies.
pub fn Versions.lacked_by<T: Owned + Copy>(self, peer: Summary) -> List<Version<T>> {
  var found = List<Version<T>>(), counters = List.filled(@clocks.copies(), u64(0)), last = 0
  counters.grow_to(peer.copies(), 0)
  for record in peer.start..min(peer.end, @records()) {
    first = last
    while last < peer.owners.size and peer.owners[last] == record { last += 1 }

    var next = @chains.first(record)
    while next is some(entry) {
      if not @is_among(entry, peer.clocks, first, last, edit counters) {
        found.push(@version(record, entry))
      }

      next = @chains.after(entry)
    }
  }

  found
}

// Whether one of the clocks from `first` up to `last` includes an entry. `counters` is a buffer
// with room for both sides' copies.
inline fn Versions.is_among(
  self,
  entry: Size,
  theirs: Snapshot,
  first: Size,
  last: Size,
  edit counters: [u64],
) -> Bool {
  if first == last { return false }
  @clocks.read_counters(entry, edit counters)
  for clock in first..last {
    if theirs.includes(clock, counters) { return true }
  }

  false
}
