// One copy's versions of many records. A record has one version, or several while they conflict,
// and a version is discarded only when another includes all of its edits.

pub module

import ./laneclocks { Clocks, Refusal }

// What replicas send each other.
pub data Version<T: Owned> { record: Size, counters: List<u64>, value: T }

// Records are numbered from 0. Entry n has clock n, and each record's entries form a linked list.
pub type Versions<T: Owned> {
  pub readonly own_copy: Size,
  pub readonly clocks: Clocks,
  entries: List<Entry<T>>,
  first_entries: List<Size?>,
}

type Entry<T: Owned> { record: Size, next: Size?, value: T }

// `known` means that a version here already has all of its edits, so nothing has changed. `kept`
// has the values of the versions that it replaced.
pub type Received<T: Owned> = known | kept(List<T>)

pub data UnknownRecord { record: Size }

UnknownRecord is Shown {
  fn text(self) -> Text { "record {@record} hasn't been added" }
}

// The record has a version that the writer hasn't seen. Get its versions again, and write again.
pub data UnseenVersion { record: Size }

UnseenVersion is Shown {
  fn text(self) -> Text { "record {@record} has changed since it was read" }
}

// Makes records that have no versions yet. No two replicas may have the same `own_copy`.
pub fn Versions.new(own_copy: Size, copies: Size, records: Size) -> Versions<T> {
  require own_copy < copies

  Versions {
    own_copy,
    clocks: Clocks.new(copies),
    entries: [],
    first_entries: List.filled(records, none),
  }
}

pub fn Versions.records(self) -> Size { @first_entries.size }

// Returns the number of the first new record.
pub fn Versions.add_records(edit self, count: Size) -> Size {
  @first_entries.grow_by(count, none)
  @records() - count
}

pub fn Versions.add_copies(edit self, count: Size) -> Size { @clocks.add_copies(count) }

pub fn Versions.repack(edit self) { @clocks.repack() }

// Returns a record's versions, in no particular order. If there are several, they all conflict.
pub fn Versions.get<T: Owned + Copy>(self, record: Size) -> List<Version<T>> {
  require record < @records()

  var found = List<Version<T>>(), next = @first_entries[record]
  while next is some(entry) {
    found.push(Version { record, counters: @clocks.counters(entry), value: @entries[entry].value })
    next = @entries[entry].next
  }

  found
}

// Takes in a version from another copy. Versions may come late, twice, or in any order.
pub fn Versions.receive(edit self, take version: Version<T>) -> Received<T>
    fails UnknownRecord | Refusal {
  Version { record, counters, value } = take version
  if record >= @records() { fail UnknownRecord { record } }
  @keep(record, counters, value)
}

// Makes an edit at this copy. `seen` is what `get` returned when the value was worked out, and the
// new version replaces all of those, so this also settles a conflict.
pub fn Versions.write(edit self, record: Size, seen: [Version<T>], take value: T)
    fails UnseenVersion | Refusal {
  require record < @records(), seen.all(version => version.record == record)

  var counters = List.filled(@clocks.copies(), u64(0))
  for version in seen {
    counters.grow_to(version.counters.size, 0)
    for i, counter in version.counters { counters[i] = max(counters[i], counter) }
  }

  // Keeping an unseen version beside the new one wouldn't be safe. If it was made at this copy, the
  // new counter would cover it, and other replicas would discard it.
  if not @has_only_versions_in(record, counters) { fail UnseenVersion { record } }
  counters[@own_copy] = counters[@own_copy].checked_add(1) else fail Refusal.counter_full(@own_copy)
  _ = @keep(record, counters, value)
}

fn Versions.has_only_versions_in(self, record: Size, counters: [u64]) -> Bool {
  var next = @first_entries[record]
  while next is some(entry) {
    if @clocks.compare_to(entry, counters) is :later | :conflicting { return false }
    next = @entries[entry].next
  }

  true
}

fn Versions.keep(edit self, record: Size, counters: [u64], take value: T) -> Received<T>
    fails Refusal {
  var outdated = @outdated_by(record, counters) else return :known

  // Removing an entry renumbers the last one, so the highest numbers have to go first.
  outdated.sort()
  [reused, ..] = outdated else {
    entry = @clocks.push(counters)
    @entries.push(Entry { record, next: @first_entries[record], value })
    @first_entries[record] = entry
    return :kept([])
  }

  @clocks.set(reused, counters)
  var replaced: List<T> = [replace(edit @entries[reused].value, value)]
  for entry in reverse outdated[1..] { replaced.push(@remove(entry)) }
  :kept(replaced)
}

// Returns the record's entries whose edits are all in these counters, or none if one of its entries
// already has all of theirs.
fn Versions.outdated_by(self, record: Size, counters: [u64]) -> List<Size>? {
  tested claim if @clocks.is_consistent() {
    if result is some(entries) {
      every entry in entries { @clocks.is_included_in(entry, counters) }
    } else {
      any entry in 0..@clocks.size { @clocks.includes(entry, counters) }
    }
  }

  var outdated = List<Size>(), next = @first_entries[record]
  while next is some(entry) {
    match @clocks.compare_to(entry, counters) {
      :equal | :later => return none
      :earlier => outdated.push(entry)
      :conflicting => {}
    }

    next = @entries[entry].next
  }

  outdated
}

fn Versions.remove(edit self, entry: Size) -> T {
  @redirect(entry, @entries[entry].next)
  last = @entries.size - 1
  if entry != last { @redirect(last, entry) }
  @clocks.swap_remove(entry)
  @entries.swap_remove(entry).value
}

// Changes the link that leads to an entry.
fn Versions.redirect(edit self, entry: Size, to: Size?) {
  record = @entries[entry].record
  var previous: Size? = none, current = @first_entries[record]
  while current != entry {
    at = current else panic("an entry is in its record's list")
    (previous, current) = (at, @entries[at].next)
  }

  if previous is some(at) { @entries[at].next = to } else { @first_entries[record] = to }
}
