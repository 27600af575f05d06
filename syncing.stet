// Finds the versions that a peer lacks, from a summary of those that it has.

part of versions

// How many records ahead their entries are fetched.
const prefetch_distance = 32

// The clocks of a store's versions, without their values. It covers the records from `start` up to
// `end`, even those that its store hadn't added.
pub type Summary {
  pub readonly records: Size,  // How many its store has, whichever it covers.
  pub readonly start: Size,
  pub readonly end: Size,
  clocks: Snapshot,
  owners: List<Size>,  // Each clock's record. These are in order.
}

// How many copies its store has.
pub fn Summary.copies(self) -> Size { @clocks.format.base.size }

// In a summary's bytes, these four words come before its clocks. See FORMAT.md.
const heading_size = 32

// Returns bytes that `from_bytes` can read on any machine, in this release or a later one.
pub fn Summary.to_bytes(self) -> List<u8> {
  clock_bytes = @clocks.byte_size()
  var bytes = frames.start(heading_size + clock_bytes + gaps.most_bytes(@start, @owners))
  for number in [@records, @start, @end, clock_bytes] { bytes.put_le64(u64(number)) }
  @clocks.write(edit bytes)
  gaps.write(@start, @owners, edit bytes)
  frames.finish(edit bytes, :summary)
  bytes
}

// Reads what `to_bytes` returned. It's safe to give this any bytes at all.
pub fn Summary.from_bytes(bytes: [u8]) -> Summary fails BadBytes {
  body = frames.open(bytes, :summary)
  (records, start, end) = (size_at(body, 0), size_at(body, 8), size_at(body, 16))
  clocks_end = heading_size + size_at(body, 24)
  if clocks_end > body.size { fail :malformed }

  clocks = Snapshot.read(body[heading_size..clocks_end])
  owners = gaps.read(body[clocks_end..], start, clocks.size, min(end, records)) else fail :malformed
  Summary { records, start, end, clocks, owners }
}

fn size_at(body: [u8], at: Size) -> Size fails BadBytes {
  word = body.le64(at) else fail :malformed
  if word > u64(Size.largest()) { fail :malformed }
  Int(word)
}

// Returns a summary that covers every record, even those that haven't been added here.
pub fn Versions.summary(self) -> Summary { @summary_of(0, Size.largest()) }

// Returns a summary of the records from `start` up to, but not including, `end`. The range may be
// empty, or go past the last record.
pub fn Versions.summary_of(self, start: Size, end: Size) -> Summary {
  stop = min(end, @records())

  // A whole summary's size is known, and a piece usually has a clock for each record.
  capacity = if stop - start == @records() { @clocks.size } else { max(stop - start, 0) }
  var clocks = @clocks.new_snapshot(capacity), owners = List<Size>()
  owners.reserve_exact(capacity)
  for record in start..stop {
    @prefetch_ahead(record)
    var next = @chains.first(record)
    while next is some(entry) {
      @clocks.add_to(edit clocks, entry)
      owners.push(record)
      next = @chains.after(entry)
    }
  }

  Summary { records: @records(), start, end, clocks, owners }
}

// Returns this store's versions that a peer lacks, among the records that its summary covers. It
// lacks a version unless one of its own for that record includes all of its edits. They're in order
// of record, and the peer can `receive` them once it has this store's records and copies.
pub fn Versions.lacked_by<T: Owned + Copy>(self, peer: Summary) -> List<Version<T>> {
  var found = List<Version<T>>(), counters = List.filled(@clocks.copies(), u64(0)), last = 0
  counters.grow_to(peer.copies(), 0)
  for record in peer.start..min(peer.end, @records()) {
    @prefetch_ahead(record)
    first = last
    while last < peer.owners.size and peer.owners[last] == record { last += 1 }

    var next = @chains.first(record)
    while next is some(entry) {
      if not @is_among(entry, peer.clocks, first, last, edit counters) {
        found.push(@version(record, entry))
      }

      next = @chains.after(entry)
    }
  }

  found
}

// Unless records got their first versions in order, a walk through them would wait for each entry.
inline fn Versions.prefetch_ahead(self, record: Size) {
  if record < @records() - prefetch_distance
      and @chains.first(record + prefetch_distance) is some(entry) {
    @clocks.prefetch(entry)
    @chains.prefetch(entry)
  }
}

// Whether one of the clocks from `first` up to `last` includes an entry. `counters` is a buffer
// with room for both sides' copies.
inline fn Versions.is_among(
  self,
  entry: Size,
  theirs: Snapshot,
  first: Size,
  last: Size,
  edit counters: [u64],
) -> Bool {
  if first == last { return false }
  @clocks.read_counters(entry, edit counters)
  for clock in first..last {
    if theirs.includes(clock, counters) { return true }
  }

  false
}
