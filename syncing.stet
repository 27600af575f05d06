// Finds the versions that a peer lacks, from a summary of those that it has.

part of versions

// How many records ahead their entries are fetched.
const prefetch_distance = 32

// The clocks of a store's versions, without their values. It covers the records from `start` up to
// `end`, even those that its store hadn't added.
pub type Summary {
  pub readonly records: Size,  // How many its store has, whichever it covers.
  pub readonly start: Size,
  pub readonly end: Size,
  clocks: Snapshot,
  owners: List<Size>,  // Each clock's record.
}
  claim @owners.size == @clocks.size and gaps.are_in_order(@owners, @start, min(@end, @records))

// How many copies its store has.
pub fn Summary.copies(self) -> Size { @clocks.format.base.size }

// In a summary's bytes, these four words come before its clocks. See FORMAT.md.
const heading_size = 32

// Returns bytes that `from_bytes` can read on any machine, in this release or a later one.
pub fn Summary.to_bytes(self) -> List<u8> {
  claim frames.is_framed(result, :summary) and @is_saved_in(frames.body_of(result))

  clock_bytes = @clocks.byte_size()
  var bytes = frames.start(heading_size + clock_bytes + gaps.most_bytes(@start, @owners))
  for number in [@records, @start, @end, clock_bytes] { bytes.put_le64(u64(number)) }
  spec heading = bytes
  @clocks.write(edit bytes)
  spec with_clocks = bytes
  gaps.write(@start, @owners, edit bytes)
  spec body = bytes[frames.header_size..]
  prove body[heading_size..heading_size + clock_bytes] == with_clocks[heading.size..]
  prove body[heading_size + clock_bytes..] == bytes[with_clocks.size..]
  prove @is_saved_in(body)
  frames.finish(edit bytes, :summary)
  bytes
}

// Reads what `to_bytes` returned. It's safe to give this any bytes at all.
pub fn Summary.from_bytes(bytes: [u8]) -> Summary fails BadBytes {
  spec is_framed = frames.is_framed(bytes, :summary)
  claim if succeeds { is_framed and result.is_saved_in(frames.body_of(bytes)) }
  claim every saved: Summary {
    if is_framed and saved.is_saved_in(frames.body_of(bytes)) { succeeds and result.is_like(saved) }
  }

  claim never panics

  body = frames.open(bytes, :summary)
  (records, start, end) = (size_at(body, 0), size_at(body, 8), size_at(body, 16))
  clocks_end = heading_size + size_at(body, 24)
  if clocks_end > body.size { fail :malformed }

  clocks = Snapshot.read(body[heading_size..clocks_end])
  owners = gaps.read(body[clocks_end..], start, clocks.size, min(end, records)) else fail :malformed
  Summary { records, start, end, clocks, owners }
}

fn size_at(body: [u8], at: Size) -> Size fails BadBytes {
  word = body.le64(at) else fail :malformed
  if word > u64(Size.largest()) { fail :malformed }
  Int(word)
}

// Returns a summary that covers every record, even those that haven't been added here.
pub fn Versions.summary(self) -> Summary {
  claim result.start == 0 and result.end == Size.largest() and result.is_of(self)

  @summary_of(0, Size.largest())
}

// Returns a summary of the records from `start` up to, but not including, `end`. The range may be
// empty, or go past the last record.
pub fn Versions.summary_of(self, start: Size, end: Size) -> Summary {
  claim result.start == start and result.end == end and result.is_of(self)

  stop = min(end, @records())
  capacity = @fewest_versions(start, stop)
  var clocks = @clocks.new_snapshot(capacity), owners = List<Size>()
  owners.reserve_exact(capacity)
  for record in start..stop {
    invariant @has_summarized(clocks, owners, start, min(record, stop), none)

    @prefetch_ahead(record)
    @summarize(record, edit clocks, edit owners, proof_only(start))
  }

  Summary { records: @records(), start, end, clocks, owners }
}

// The whole store's number of versions is known, and a piece has at least one for each record
// that's in use.
fn Versions.fewest_versions(self, start: Size, stop: Size) -> Size {
  if stop - start == @records() { @clocks.size } else { @chains.used_records(start, stop) }
}

// Adds a record's clocks to those of the records before it.
inline fn Versions.summarize(
  self,
  record: Size,
  edit clocks: Snapshot,
  edit owners: List<Size>,
  start: ProofOnly<Size>,
) {
  proved require start <= record and @has_summarized(clocks, owners, start, record, none)

  claim @has_summarized(clocks, owners, start, record + 1, none)

  var next = @chains.first(record)
  while next is some(entry) {
    invariant @is_walking(record, next) and @has_summarized(clocks, owners, start, record + 1, next)

    @clocks.add_to(edit clocks, entry)
    owners.push(record)
    next = @chains.after(entry)
  }
}

// Returns this store's versions that a peer lacks, among the records that its summary covers. It
// lacks a version unless one of its own for that record includes all of its edits. They're in order
// of record, and the peer can `receive` them once it has this store's records and copies.
pub fn Versions.lacked_by<T: Owned + Copy>(self, peer: Summary) -> List<Version<T>> {
  claim @are_all_lacking(result, peer)
  claim every entry in 0..@clocks.size {
    if peer.lacks(self, entry) {
      any one in result { @is_version(entry, one) }
    }
  }

  claim every b in 0..result.size {
    every a in 0..b { result[a].record <= result[b].record }
  }

  @batch_lacked_by(peer, 0, Size.largest()).versions
}

// Some of the versions that a peer lacks, in order of record. `next` is the record to carry on
// from, or none if there's no more.
pub data Batch<T: Owned> { versions: List<Version<T>>, next: Size? }

// Returns the first versions that `lacked_by` would, from the record `start` on, up to `cap`.
//
// Carrying on from the next record would lose the rest of a record that was split, so none ever is.
// A batch stops short of a record whose lacking versions don't all fit. If it would then be empty,
// it has just those versions instead, and is over the cap.
pub fn Versions.batch_lacked_by<T: Owned + Copy>(
  self,
  peer: Summary,
  start: Size,
  cap: Size,
) -> Batch<T> {
  require cap > 0

  // It has just the lacking versions of the records that it passes, in order.
  spec stop = result.next else Size.largest()
  claim @are_just_lacking(result.versions, peer, start, stop)

  spec size = result.versions.size
  claim if result.next is some(next) {
    size > 0 and next == result.versions[size - 1].record + 1 and start < next <= @records()
  } else {
    size < cap
  }

  // Only a record that has several lacking versions takes it over the cap, or stops it short.
  claim if size > cap {
    every one in result.versions { one.record == stop - 1 }
  }

  claim if size < cap and result.next is not none { peer.lacks_several(self, stop) }

  // No list is long enough to reach the largest cap.
  claim if cap == Size.largest() { result.next is none }

  from = max(start, peer.start)
  var found = List<Version<T>>(), counters = List.filled(@clocks.copies(), u64(0))
  counters.grow_to(peer.copies(), 0)
  var first = peer.owners.partition_point(owner => owner < from)
  for record in from..min(peer.end, @records()) {
    invariant peer.is_first_of(first, record)
    invariant @are_just_lacking(found, peer, start, record) and found.size < cap

    @prefetch_ahead(record)
    last = peer.end_of(record, first)
    found_before = found.size
    @add_lacking(record, peer, first, last, edit counters, edit found)
    first = last
    if found.size >= cap {
      if found.size > cap and found_before > 0 { found.truncate(found_before) }
      return Batch { next: found[found.size - 1].record + 1, versions: found }
    }
  }

  Batch { versions: found, next: none }
}

// Returns where a record's clocks end, given where they start.
inline fn Summary.end_of(self, record: Size, first: Size) -> Size {
  proved require @is_first_of(first, record)

  claim first <= result and @is_first_of(result, record + 1)

  var last = first
  while last < @owners.size and @owners[last] == record { last += 1 }

  last
}

// Adds those of a record's versions that the peer lacks. Its clocks for the record are those from
// `first` up to `last`, and `counters` is a buffer with room for both sides' copies.
inline fn Versions.add_lacking<T: Owned + Copy>(
  self,
  record: Size,
  peer: Summary,
  first: Size,
  last: Size,
  edit counters: [u64],
  edit found: List<Version<T>>,
) {
  proved require peer.start <= record < peer.end
  proved require peer.is_first_of(first, record) and peer.is_first_of(last, record + 1)

  claim @has_added_lacking(found, old found, peer, record, none)

  var next = @chains.first(record)
  while next is some(entry) {
    invariant @is_walking(record, next) and @has_added_lacking(found, old found, peer, record, next)

    if not @is_in_summary(entry, peer.clocks, first, last, edit counters) {
      found.push(@version(record, entry))
    }

    next = @chains.after(entry)
  }
}

// Unless records got their first versions in order, a walk through them would wait for each entry.
inline fn Versions.prefetch_ahead(self, record: Size) {
  if record < @records() - prefetch_distance
      and @chains.first(record + prefetch_distance) is some(entry) {
    @clocks.prefetch(entry)
    @chains.prefetch(entry)
  }
}

// The rest is only for the claims, and is never compiled.

// Whether it tells of a store's records and copies, and has the clocks of just those of its
// versions that it covers.
pub spec fn Summary.is_of<T: Owned>(self, store: Versions<T>) -> Bool {
  @records == store.records()
    and @copies() == store.clocks.copies()
    and (every clock in 0..@owners.size {
      any entry in 0..store.clocks.size { store.has_clock(entry, @clocks, @owners, clock) }
    })
    and every entry in 0..store.clocks.size {
      if @start <= store.chains.record_of(entry) < @end {
        any clock in 0..@owners.size { store.has_clock(entry, @clocks, @owners, clock) }
      }
    }
}

// Whether two summaries say just the same.
pub spec fn Summary.is_like(self, other: Summary) -> Bool {
  (@records, @start, @end) == (other.records, other.start, other.end)
    and @owners == other.owners
    and @clocks.contents() == other.clocks.contents()
}

// Whether FORMAT.md says that this is the summary in a frame's body.
pub spec fn Summary.is_saved_in(self, body: [u8]) -> Bool {
  if body.size < heading_size { return false }
  clocks_end = heading_size + Int(body.load_le64(24))
  body.load_le64(0) == @records
    and body.load_le64(8) == @start
    and body.load_le64(16) == @end
    and clocks_end <= body.size
    and contents_in(body[heading_size..clocks_end]) == @clocks.contents()
    and gaps.are_same(@owners, gaps.numbers_in(body[clocks_end..], @start))
    and body[clocks_end..].last() != gaps.more
}

// Whether it covers the record of a store's entry, and has no clock there that includes the entry.
pub spec fn Summary.lacks<T: Owned>(self, store: Versions<T>, entry: Int) -> Bool {
  record = store.chains.record_of(entry)
  @start <= record < @end and every clock in 0..@owners.size {
    @owners[clock] != record or not store.is_included_in(entry, @clocks, clock)
  }
}

// Whether it lacks two or more versions of some record, from `start` on.
pub spec fn Summary.lacks_several<T: Owned>(self, store: Versions<T>, start: Int) -> Bool {
  any a in 0..store.clocks.size {
    @lacks(store, a) and start <= store.chains.record_of(a) and any b in 0..store.clocks.size {
      a != b and @lacks(store, b) and store.chains.record_of(a) == store.chains.record_of(b)
    }
  }
}

// Whether these are the clocks of the records from `start` up to `stop`, in order. The walk through
// the last of those has come to `next`.
spec fn Versions.has_summarized(
  self,
  clocks: Snapshot,
  owners: [Size],
  start: Int,
  stop: Int,
  next: Size?,
) -> Bool {
  @clocks.is_source_of(clocks)
    and owners.size == clocks.size
    and gaps.are_in_order(owners, start, stop)
    and (every clock in 0..owners.size {
      any at in 0..@clocks.size { @has_clock(at, clocks, owners, clock) }
    })
    and every at in 0..@clocks.size {
      if start <= @chains.record_of(at) < stop - 1
          or (start < stop and @is_passed(at, stop - 1, next)) {
        any clock in 0..owners.size { @has_clock(at, clocks, owners, clock) }
      }
    }
}

spec fn Versions.has_clock(self, entry: Int, clocks: Snapshot, owners: [Size], clock: Int) -> Bool {
  0 <= clock < owners.size
    and @chains.is_of(entry, owners[clock])
    and every i: Size { clocks.edits(clock, i) == @clocks.edits(entry, i) }
}

// Whether one of a summary's clocks has all the edits of an entry.
spec fn Versions.is_included_in(self, entry: Int, theirs: Snapshot, clock: Int) -> Bool {
  every i: Size { @clocks.edits(entry, i) <= theirs.edits(clock, i) }
}

spec fn Versions.are_all_lacking(self, found: [Version<T>], peer: Summary) -> Bool {
  every one in found {
    any entry in 0..@clocks.size { @is_version(entry, one) and peer.lacks(self, entry) }
  }
}

// Whether these are all the lacking versions of the records from `start` up to `stop`, in order of
// record, and no others.
spec fn Versions.are_just_lacking(
  self,
  found: [Version<T>],
  peer: Summary,
  start: Int,
  stop: Int,
) -> Bool {
  @are_all_lacking(found, peer)
    and are_sorted_between(found, start, stop)
    and every entry in 0..@clocks.size {
      if peer.lacks(self, entry) and start <= @chains.record_of(entry) < stop {
        any one in found { @is_version(entry, one) }
      }
    }
}

// Whether `found` has gained just the lacking versions that a walk through a record has passed.
spec fn Versions.has_added_lacking(
  self,
  found: [Version<T>],
  before: [Version<T>],
  peer: Summary,
  record: Int,
  next: Size?,
) -> Bool {
  before.size <= found.size
    and (every n in 0..before.size { identical(found[n], before[n]) })
    and (every n in before.size..found.size {
      any at in 0..@clocks.size {
        @is_version(at, found[n]) and peer.lacks(self, at) and @is_passed(at, record, next)
      }
    })
    and (every at in 0..@clocks.size {
      if peer.lacks(self, at) and @is_passed(at, record, next) {
        any n in before.size..found.size { @is_version(at, found[n]) }
      }
    })
    and (found.size <= before.size + 1 or peer.lacks_several(self, record))
}

// Whether the clocks before `first` are just those of the records before this one.
spec fn Summary.is_first_of(self, first: Int, record: Int) -> Bool {
  0 <= first <= @owners.size
    and every clock in 0..@owners.size { (clock < first) == (@owners[clock] < record) }
}

spec fn are_sorted_between<T: Owned>(found: [Version<T>], start: Int, limit: Int) -> Bool {
  every b in 0..found.size {
    start <= found[b].record < limit and every a in 0..b { found[a].record <= found[b].record }
  }
}

// Whether one of a store's versions of the same record includes this one.
pub spec fn Versions.knows(self, version: Version<T>) -> Bool {
  any entry in 0..@clocks.size {
    @chains.is_of(entry, version.record) and @clocks.includes(entry, version.counters)
  }
}

// Whether batches that carry on from `next` have yet to pass an entry's record.
pub spec fn Versions.is_to_come(self, entry: Int, next: Size?) -> Bool {
  next is some(start) and start <= @chains.record_of(entry)
}
