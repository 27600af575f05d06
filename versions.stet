// One copy's versions of many records. A record has one version, or several while they conflict,
// and a version is discarded only when another includes all of its edits.

pub module

part including, syncing, proofs/syncing

import ./laneclocks { BadBytes, Clocks, Refusal }
import ./packing/buffers { with_zeros_and }
import ./packing/chains { Chains }
import ./packing/frames
import ./packing/gaps
import ./packing/layout { item_or_zero }
import ./packing/probe { LazyProbe }
import ./packing/search { find_around }
import ./packing/snapshot { Snapshot, contents_in }

// What replicas send each other.
pub data Version<T: Owned> { record: Size, counters: List<u64>, value: T }

// Records are numbered from 0. Entry n has clock n and value n.
pub type Versions<T: Owned> {
  pub readonly own_copy: Size,
  pub readonly clocks: Clocks,
  entry_values: List<T>,
  chains: Chains,
  entries_in_order: Size = 0,  // How many entries were given their own record's number.
}
  claim @clocks.size == @chains.count() and @entry_values.size == @chains.count()
  claim @own_copy < @clocks.base.size

  // Writing as another copy would reuse its counters, and one of the two edits would be lost.
  claim every pub method { @own_copy == old @own_copy }

  // No edit is ever lost. Each version that was here is still here, or is included in one that is.
  claim every pub method {
    @records() >= old @records() and every was in 0..(old self).clocks.size {
      any entry in 0..@clocks.size { @supersedes(entry, old self, was) }
    }
  }

// The entries that a new version replaces. It takes the place of the lowest. There's seldom
// another, so this seldom allocates.
type Outdated { lowest: Size? = none, others: List<Size> = [] }
  claim every other in @others { @lowest is some(lowest) and lowest < other }
  claim every j in 0..@others.size {
    every i in 0..j { @others[i] != @others[j] }
  }

// `known` means that a version here already has all of its edits, so nothing has changed. `kept`
// has the values of the versions that it replaced.
pub type Received<T: Owned> = known | kept(List<T>)

pub data UnknownRecord { record: Size }

UnknownRecord is Shown {
  fn text(self) -> Text { "record {@record} hasn't been added" }
}

// The record has a version that the writer hasn't seen. Get its versions again, and write again.
pub data UnseenVersion { record: Size }

UnseenVersion is Shown {
  fn text(self) -> Text { "record {@record} has changed since it was read" }
}

// Makes records that have no versions yet. No two replicas may have the same `own_copy`.
pub fn Versions.new(own_copy: Size, copies: Size, records: Size) -> Versions<T> {
  require own_copy < copies

  claim result.own_copy == own_copy and result.clocks.copies() == copies
  claim result.records() == records and result.clocks.size == 0

  Versions { own_copy, clocks: Clocks.new(copies), entry_values: [], chains: Chains.new(records) }
}

pub fn Versions.records(self) -> Size { @chains.records() }

// Returns the number of the first new record.
pub fn Versions.add_records(edit self, count: Size) -> Size {
  claim result == old @records() and @records() == result + count and @keeps_entries(old self)
  claim @clocks.copies() == old @clocks.copies()

  @chains.add_records(count)
  @records() - count
}

pub fn Versions.add_copies(edit self, count: Size) -> Size {
  claim result == old @clocks.copies() and @clocks.copies() == result + count
  claim @records() == old @records() and @keeps_entries(old self)

  @clocks.add_copies(count)
}

pub fn Versions.repack(edit self) {
  claim @keeps_shape(old self) and @keeps_entries(old self)

  @clocks.repack()
}

// Returns a record's versions, in no particular order. If there are several, they all conflict.
pub fn Versions.get<T: Owned + Copy>(self, record: Size) -> List<Version<T>> {
  require record < @records()

  claim every found in result {
    found.record == record and any entry in 0..@clocks.size { @is_version(entry, found) }
  }

  claim every entry in 0..@clocks.size {
    if @chains.is_of(entry, record) {
      any found in result { @is_version(entry, found) }
    }
  }

  first = @first_entry(record) else return []

  // A list that's made with its first item is allocated faster than one that grows.
  var found: List<Version<T>> = [@version(record, first)], next = @chains.after(first)
  while next is some(entry) {
    invariant @is_walking(record, next)

    invariant every at in 0..@clocks.size {
      if @is_passed(at, record, next) {
        any one in found { @is_version(at, one) }
      }
    }

    found.push(@version(record, entry))
    next = @chains.after(entry)
  }

  found
}

inline fn Versions.version<T: Owned + Copy>(self, record: Size, entry: Size) -> Version<T> {
  proved require @chains.is_of(entry, record)

  claim result.record == record and @is_version(entry, result)

  Version { record, counters: @clocks.counters(entry), value: @entry_values[entry] }
}

// Takes in a version from another copy. Versions may come late, twice, or in any order.
pub fn Versions.receive(edit self, take version: Version<T>) -> Received<T>
    fails UnknownRecord | Refusal {
  spec is_known = any entry in 0..(old self).clocks.size {
    (old self).chains.is_of(entry, (old version).record)
      and (old self).clocks.includes(entry, (old version).counters)
  }

  claim fails
    == (version.record >= old @records() or not (old self).clocks.knows_copies(version.counters))
  claim fails UnknownRecord == (version.record >= old @records())
  claim @keeps_shape(old self)
  claim if succeeds { (result is :known) == is_known }
  claim if succeeds and result is :kept(_) {
    any entry in 0..@clocks.size { @is_version(entry, version) and @has_put(old self, entry) }
  } else {
    identical(self, old self)
  }

  Version { record, counters, value } = take version
  if record >= @records() { fail UnknownRecord { record } }
  outdated = @outdated_by(record, counters) else return :known

  var replaced = List<T>()
  @keep(record, counters, value, outdated, (take discarded) => {
    if replaced.is_empty() { replaced = [discarded] } else { replaced.push(discarded) }
  })

  :kept(replaced)
}

// Makes an edit at this copy. `seen` is what `get` returned when the value was worked out, and the
// new version replaces all of those, so this also settles a conflict. It fails if the record has a
// version that none of those includes.
// allow(slow-guard): checking each version's record costs less than merging its clock.
pub fn Versions.write(edit self, record: Size, seen: [Version<T>], take value: T)
    fails UnseenVersion | Refusal {
  require record < @records(), seen.all(version => version.record == record)

  spec has_seen_all = every entry in 0..(old self).clocks.size {
    if (old self).chains.is_of(entry, record) { (old self).was_seen(entry, seen) }
  }

  claim @keeps_shape(old self)
  claim fails UnseenVersion == not has_seen_all
  claim succeeds
    == (has_seen_all
      and seen_edits(seen, seen.size, @own_copy) < u64.max_value()
      and every i: Size {
        i < (old self).clocks.base.size or seen_edits(seen, seen.size, i) == 0
      })

  // The new version has all that was seen and one more edit, and is the record's only one.
  claim if succeeds {
    any entry in 0..@clocks.size {
      @has_put(old self, entry)
        and @chains.is_of(entry, record)
        and identical(@entry_values[entry], value)
        and (every i: Size {
          @clocks.edits(entry, i) == seen_edits(seen, seen.size, i) + Int(i == @own_copy)
        })
        and every other in 0..@clocks.size { other == entry or not @chains.is_of(other, record) }
    }
  } else {
    identical(self, old self)
  }

  // A write that fails loses nothing. Without this step, proving that takes a long search.
  prove every was in 0..@clocks.size { @supersedes(was, self, was) }

  with_zeros_and(@copies_with(seen), value, (edit counters, take written) => {
    // Keeping an unseen version beside the new one wouldn't be safe. If it was made at this copy,
    // the new counter would cover it, and other replicas would discard it.
    outdated = @all_if_seen(record, seen) else fail UnseenVersion { record }
    @next_clock(seen, edit counters)
    spec newest = outdated.lowest else @clocks.size
    @keep(record, counters, written, outdated, (take _) => {})
    proof put_replaces_all(self, old self, newest, record, counters)
  })
}

// How many counters it takes to hold this store's copies and those of each of these versions.
inline fn Versions.copies_with(self, seen: [Version<T>]) -> Size {
  claim result >= @clocks.base.size and every version in seen { version.counters.size <= result }

  var copies = @clocks.copies()
  for version in seen { copies = max(copies, version.counters.size) }

  copies
}

// Fills a buffer of zeros with all the edits that were seen, and one more by this copy.
inline fn Versions.next_clock(self, seen: [Version<T>], edit counters: [u64]) fails Refusal {
  proved require every counter in counters { counter == 0 }

  claim fails == (seen_edits(seen, seen.size, @own_copy) == u64.max_value())
  claim if succeeds {
    (every i: Size {
      item_or_zero(counters, i) == seen_edits(seen, seen.size, i) + Int(i == @own_copy)
    })
      and every entry in 0..@clocks.size {
        if @was_seen(entry, seen) { @clocks.is_included_in(entry, counters) }
      }
  }

  merge_seen(seen, edit counters)
  counters[@own_copy] = counters[@own_copy].checked_add(1) else fail :counter_full(@own_copy)
  prove every entry in 0..@clocks.size {
    if @was_seen(entry, seen) { @clocks.is_included_in(entry, counters) }
  } by {
    seen_is_merged(self, entry, seen, counters)
  }
}

inline fn merge_seen<T: Owned>(seen: [Version<T>], edit counters: [u64]) {
  proved require every counter in counters { counter == 0 }

  claim every i: Size { item_or_zero(counters, i) == seen_edits(seen, seen.size, i) }

  for version in seen {
    for at, counter in version.counters { counters[at] = max(counters[at], counter) }
  }
}

// Stores a version in place of the outdated ones, and gives their values to `discard`.
inline fn Versions.keep(
  edit self,
  record: Size,
  counters: [u64],
  take value: T,
  take outdated: Outdated,
  discard: fn(take T),
) fails Refusal {
  proved require @are_outdated(outdated, record, counters)

  spec newest = (old outdated).lowest else (old self).clocks.size
  claim fails == not (old self).clocks.knows_copies(counters)
  claim @keeps_shape(old self)
  claim if succeeds {
    @chains.is_of(newest, record)
      and @clocks.has_counters(newest, counters)
      and identical(@entry_values[newest], value)
      and @has_put(old self, newest)
  } else {
    identical(self, old self)
  }

  reused = outdated.lowest else {
    entry = @clocks.push(counters)
    @entry_values.push(value)
    @chains.add(record)
    @entries_in_order += Int(entry == record)
    prove every was in 0..entry { @is_entry(was, old self, was) }
    prove every was in 0..entry { not @supersedes(entry, old self, was) }
    return
  }

  @clocks.set(reused, counters)
  discard(replace(edit @entry_values[reused], value))
  spec replaced = self
  prove every was in 0..@clocks.size { was == reused or @is_entry(was, old self, was) }
  if not outdated.others.is_empty() { @remove_all(outdated.others, discard) }
  prove @has_removed(replaced, outdated.others)
  prove @is_entry(reused, replaced, reused)
  prove every was in 0..replaced.clocks.size {
    @supersedes(reused, old self, was) == outdated.has(was)
  }

  prove every entry in 0..@clocks.size {
    every was in 0..replaced.clocks.size {
      if @is_entry(entry, replaced, was) {
        (entry == reused) == (was == reused)
          and (entry == reused or @is_entry(entry, old self, was))
      }
    }
  }
}

fn Versions.remove_all(edit self, entries: [Size], discard: fn(take T)) {
  proved require every entry in entries { entry < @clocks.size }
  proved require every j in 0..entries.size {
    every i in 0..j { entries[i] != entries[j] }
  }

  claim @has_removed(old self, entries) and @keeps_shape(old self)

  // Removing an entry renumbers the last one, so the highest numbers have to go first.
  in_order = entries.sorted()

  for at, entry in reverse in_order {
    invariant @has_removed(old self, in_order[at..]) and @keeps_shape(old self)

    spec before = self
    discard(@remove(entry))
    proof one_more_removed(self, before, old self, in_order[at..])
  }

  prove every entry: Size { entries.has(entry) == in_order.has(entry) }
}

fn Versions.remove(edit self, entry: Size) -> T {
  proved require entry < @clocks.size

  claim @has_swap_removed(old self, entry) and @keeps_shape(old self)

  @chains.swap_remove(entry)
  @clocks.swap_remove(entry)
  @entry_values.swap_remove(entry)
}

inline fn Versions.first_entry(self, record: Size) -> Size? {
  // Where records get their first versions in order, the entry can come from memory with the link.
  if 2 * @entries_in_order > @clocks.size { @prefetch(record) }
  entry = try @chains.first(record)
  @prefetch(entry)
  entry
}

inline fn Versions.prefetch(self, entry: Size) {
  @clocks.prefetch(entry)
  @entry_values.prefetch(entry)
  @chains.prefetch(entry)
}

inline fn Outdated.add(edit self, entry: Size) {
  proved require not @has(entry)

  claim every other: Size { @has(other) == (other == entry or (old self).has(other)) }

  if @lowest is some(lowest) {
    @others.push(max(lowest, entry))
    @lowest = min(lowest, entry)
  } else {
    @lowest = entry
  }
}

// The rest is only for the claims, and is never compiled.

// Whether an entry holds this version.
pub spec fn Versions.is_version(self, entry: Int, version: Version<T>) -> Bool {
  @chains.is_of(entry, version.record)
    and @clocks.has_counters(entry, version.counters)
    and identical(@entry_values[entry], version.value)
}

// Whether an entry is the one that had the number `was`, with the same record, counters and value.
pub spec fn Versions.is_entry(self, entry: Int, before: Versions<T>, was: Int) -> Bool {
  0 <= entry < @entry_values.size
    and 0 <= was < before.entry_values.size
    and @chains.is_entry(entry, before.chains, was)
    and identical(@entry_values[entry], before.entry_values[was])
    and every i: Size { @clocks.edits(entry, i) == before.clocks.edits(was, i) }
}

// Whether an entry has the record and all the edits of the one that had the number `was`.
pub spec fn Versions.supersedes(self, entry: Int, before: Versions<T>, was: Int) -> Bool {
  @chains.is_of(entry, before.chains.record_of(was))
    and every i: Size { before.clocks.edits(was, i) <= @clocks.edits(entry, i) }
}

// Whether the store has as many records and copies as before.
pub spec fn Versions.keeps_shape(self, before: Versions<T>) -> Bool {
  @records() == before.records() and @clocks.copies() == before.clocks.copies()
}

pub spec fn Versions.keeps_entries(self, before: Versions<T>) -> Bool {
  @clocks.size == before.clocks.size
    and every entry in 0..@clocks.size { @is_entry(entry, before, entry) }
}

// Whether the entries are `newest` and just those from before that it doesn't supersede.
pub spec fn Versions.has_put(self, before: Versions<T>, newest: Int) -> Bool {
  (every was in 0..before.clocks.size {
    @supersedes(newest, before, was)
      or any entry in 0..@clocks.size { @is_entry(entry, before, was) }
  })
    and every entry in 0..@clocks.size {
      entry == newest or any was in 0..before.clocks.size {
        @is_entry(entry, before, was) and not @supersedes(newest, before, was)
      }
    }
}

// Whether one of these versions has all of an entry's edits.
pub spec fn Versions.was_seen(self, entry: Int, seen: [Version<T>]) -> Bool {
  opaque
  any n in 0..seen.size { @clocks.is_included_in(entry, seen[n].counters) }
}

// A copy's largest counter in the first `count` versions.
pub spec fn seen_edits<T: Owned>(seen: [Version<T>], count: Int, i: Int) -> u64 {
  decreases count

  if not 0 < count <= seen.size { return 0 }
  max(seen_edits(seen, count - 1, i), item_or_zero(seen[count - 1].counters, i))
}

proof fn seen_edits_cover<T: Owned>(seen: [Version<T>], count: Int, n: Int, i: Int) {
  require 0 <= n < count <= seen.size
  decreases count

  claim item_or_zero(seen[n].counters, i) <= seen_edits(seen, count, i)

  if n < count - 1 { seen_edits_cover(seen, count - 1, n, i) }
}

// Counters that have all that was seen include each entry that was.
proof fn seen_is_merged<T: Owned>(
  store: Versions<T>,
  entry: Int,
  seen: [Version<T>],
  counters: [u64],
) {
  require every i: Size { seen_edits(seen, seen.size, i) <= item_or_zero(counters, i) }

  claim if store.was_seen(entry, seen) { store.clocks.is_included_in(entry, counters) }

  prove every n in 0..seen.size {
    every i: Size {
      item_or_zero(seen[n].counters, i) <= item_or_zero(counters, i)
    }
  } by {
    seen_edits_cover(seen, seen.size, n, i)
  }
}

// A new version that includes all of a record's entries is its only one, and nothing is lost.
proof fn put_replaces_all<T: Owned>(
  now: Versions<T>,
  before: Versions<T>,
  newest: Int,
  record: Int,
  counters: [u64],
) {
  require now.has_put(before, newest)
  require now.chains.is_of(newest, record), now.clocks.has_counters(newest, counters)
  require every was in 0..before.clocks.size {
    if before.chains.is_of(was, record) { before.clocks.is_included_in(was, counters) }
  }

  claim every other in 0..now.clocks.size { other == newest or not now.chains.is_of(other, record) }
  claim every was in 0..before.clocks.size {
    any entry in 0..now.clocks.size { now.supersedes(entry, before, was) }
  }

  prove every was in 0..before.clocks.size {
    if before.chains.is_of(was, record) { now.supersedes(newest, before, was) }
  }
}

spec fn Outdated.has(self, entry: Size) -> Bool { @lowest == entry or @others.has(entry) }

// Whether these are just the record's entries whose edits are all in these counters.
spec fn Versions.are_outdated(self, outdated: Outdated, record: Int, counters: [u64]) -> Bool {
  every entry: Size {
    outdated.has(entry)
      == (@chains.is_of(entry, record) and @clocks.is_included_in(entry, counters))
  }
}

spec fn Versions.is_walking(self, record: Int, next: Size?) -> Bool {
  if next is some(entry) { @chains.is_of(entry, record) }
}

// Whether a walk through a record's entries that has come to `next` has been to this one.
spec fn Versions.is_passed(self, entry: Int, record: Int, next: Size?) -> Bool {
  @chains.is_of(entry, record) and not @chains.is_ahead(entry, next)
}

spec fn Versions.has_swap_removed(self, before: Versions<T>, entry: Int) -> Bool {
  @clocks.size == before.clocks.size - 1 and every kept in 0..@clocks.size {
    @is_entry(kept, before, if kept == entry { @clocks.size } else { kept })
  }
}

// Whether just these entries are gone. Those with lower numbers than any of them still have theirs.
spec fn Versions.has_removed(self, before: Versions<T>, gone: [Size]) -> Bool {
  (every was in 0..before.clocks.size {
    @is_entry(was, before, was) or any entry in gone { entry <= was }
  })
    and (every was in 0..before.clocks.size {
      gone.has(was) or any entry in 0..@clocks.size { @is_entry(entry, before, was) }
    })
    and every entry in 0..@clocks.size {
      any was in 0..before.clocks.size { @is_entry(entry, before, was) and not gone.has(was) }
    }
}

proof fn one_more_removed<T: Owned>(
  now: Versions<T>,
  before: Versions<T>,
  start: Versions<T>,
  gone: [Size],
) {
  require gone.size > 0, gone[0] < start.clocks.size, every entry in gone[1..] { gone[0] < entry }
  require before.has_removed(start, gone[1..]), now.has_swap_removed(before, gone[0])

  claim now.has_removed(start, gone)

  (removed, last) = (gone[0], now.clocks.size)
  prove before.is_entry(removed, start, removed)
  prove every was: Size { gone.has(was) == (was == removed or gone[1..].has(was)) }
  prove every was in 0..start.clocks.size {
    every entry in 0..before.clocks.size {
      if before.is_entry(entry, start, was) {
        (entry == removed) == (was == removed)
          and (entry == removed
            or now.is_entry(if entry == last { removed } else { entry }, start, was))
      }
    }
  }
}
