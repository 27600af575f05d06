// One copy's versions of many records. A record has one version, or several while they conflict,
// and a version is discarded only when another includes all of its edits.

pub module

import ./laneclocks { Clocks, Refusal }
import ./packing/chains { Chains }

// What replicas send each other.
pub data Version<T: Owned> { record: Size, counters: List<u64>, value: T }

// Records are numbered from 0. Entry n has clock n and value n.
pub type Versions<T: Owned> {
  pub readonly own_copy: Size,
  pub readonly clocks: Clocks,
  entry_values: List<T>,
  chains: Chains,
  entries_in_order: Size = 0,  // How many entries were given their own record's number.
}

// The entries that a new version replaces. It takes the place of the lowest. There's seldom
// another, so this seldom allocates.
type Outdated { lowest: Size? = none, others: List<Size> = [] }

// `known` means that a version here already has all of its edits, so nothing has changed. `kept`
// has the values of the versions that it replaced.
pub type Received<T: Owned> = known | kept(List<T>)

pub data UnknownRecord { record: Size }

UnknownRecord is Shown {
  fn text(self) -> Text { "record {@record} hasn't been added" }
}

// The record has a version that the writer hasn't seen. Get its versions again, and write again.
pub data UnseenVersion { record: Size }

UnseenVersion is Shown {
  fn text(self) -> Text { "record {@record} has changed since it was read" }
}

// Makes records that have no versions yet. No two replicas may have the same `own_copy`.
pub fn Versions.new(own_copy: Size, copies: Size, records: Size) -> Versions<T> {
  require own_copy < copies

  Versions { own_copy, clocks: Clocks.new(copies), entry_values: [], chains: Chains.new(records) }
}

pub fn Versions.records(self) -> Size { @chains.records() }

// Returns the number of the first new record.
pub fn Versions.add_records(edit self, count: Size) -> Size {
  @chains.add_records(count)
  @records() - count
}

pub fn Versions.add_copies(edit self, count: Size) -> Size { @clocks.add_copies(count) }

pub fn Versions.repack(edit self) { @clocks.repack() }

// Returns a record's versions, in no particular order. If there are several, they all conflict.
pub fn Versions.get<T: Owned + Copy>(self, record: Size) -> List<Version<T>> {
  require record < @records()

  first = @first_entry(record) else return []

  // A list that's made with its first item is allocated faster than one that grows.
  var found: List<Version<T>> = [@version(record, first)], next = @chains.after(first)
  while next is some(entry) {
    found.push(@version(record, entry))
    next = @chains.after(entry)
  }

  found
}

inline fn Versions.version<T: Owned + Copy>(self, record: Size, entry: Size) -> Version<T> {
  Version { record, counters: @clocks.counters(entry), value: @entry_values[entry] }
}

// Takes in a version from another copy. Versions may come late, twice, or in any order.
pub fn Versions.receive(edit self, take version: Version<T>) -> Received<T>
    fails UnknownRecord | Refusal {
  Version { record, counters, value } = take version
  if record >= @records() { fail UnknownRecord { record } }
  outdated = @outdated_by(record, counters) else return :known

  var replaced = List<T>()
  @keep(record, counters, value, outdated, (take discarded) => {
    if replaced.is_empty() { replaced = [discarded] } else { replaced.push(discarded) }
  })

  :kept(replaced)
}

// Makes an edit at this copy. `seen` is what `get` returned when the value was worked out, and the
// new version replaces all of those, so this also settles a conflict.
pub fn Versions.write(edit self, record: Size, seen: [Version<T>], take value: T)
    fails UnseenVersion | Refusal {
  require record < @records(), seen.all(version => version.record == record)

  var copies = @clocks.copies()
  for version in seen { copies = max(copies, version.counters.size) }

  // Most clocks are short enough for the stack.
  var short = [u64(0); 16], long = List<u64>()
  if copies > short.size { long.grow_by(copies, 0) }
  edit counters = if copies > short.size { long[..] } else { short[..copies] }
  for version in seen {
    for i, counter in version.counters { counters[i] = max(counters[i], counter) }
  }

  // Keeping an unseen version beside the new one wouldn't be safe. If it was made at this copy, the
  // new counter would cover it, and other replicas would discard it.
  outdated = @all_if_included(record, counters) else fail UnseenVersion { record }
  counters[@own_copy] = counters[@own_copy].checked_add(1) else fail Refusal.counter_full(@own_copy)
  @keep(record, counters, value, outdated, (take _) => {})
}

// Returns all of a record's entries, or none if one has an edit that isn't in these counters.
inline fn Versions.all_if_included(self, record: Size, counters: [u64]) -> Outdated? {
  claim if result is some(outdated) { outdated.is_included_in(@clocks, counters) }

  var outdated = Outdated {}, next = @first_entry(record)
  while next is some(entry) {
    next = @chains.after(entry)
    if @clocks.compare_to(entry, counters) is :later | :conflicting { return none }
    outdated.add(entry)
  }

  outdated
}

// Returns the record's entries whose edits are all in these counters, or none if one of its entries
// already has all of theirs.
inline fn Versions.outdated_by(self, record: Size, counters: [u64]) -> Outdated? {
  claim if result is some(outdated) {
    outdated.is_included_in(@clocks, counters)
  } else {
    any entry in 0..@clocks.size { @clocks.includes(entry, counters) }
  }

  var outdated = Outdated {}, next = @first_entry(record)
  while next is some(entry) {
    next = @chains.after(entry)
    match @clocks.compare_to(entry, counters) {
      :equal | :later => return none
      :earlier => outdated.add(entry)
      :conflicting => {}
    }
  }

  outdated
}

// Stores a version in place of the outdated ones, and gives their values to `discard`.
inline fn Versions.keep(
  edit self,
  record: Size,
  counters: [u64],
  take value: T,
  take outdated: Outdated,
  discard: fn(take T),
) fails Refusal {
  reused = outdated.lowest else {
    entry = @clocks.push(counters)
    @entry_values.push(value)
    @chains.add(record)
    @entries_in_order += Int(entry == record)
    return
  }

  @clocks.set(reused, counters)
  discard(replace(edit @entry_values[reused], value))
  if outdated.others.is_empty() { return }

  // Removing an entry renumbers the last one, so the highest numbers have to go first.
  for entry in reverse outdated.others.sorted() { discard(@remove(entry)) }
}

fn Versions.remove(edit self, entry: Size) -> T {
  @chains.swap_remove(entry)
  @clocks.swap_remove(entry)
  @entry_values.swap_remove(entry)
}

inline fn Versions.first_entry(self, record: Size) -> Size? {
  // Where records get their first versions in order, the entry can come from memory with the link.
  if 2 * @entries_in_order > @clocks.size { @prefetch(record) }
  entry = try @chains.first(record)
  @prefetch(entry)
  entry
}

inline fn Versions.prefetch(self, entry: Size) {
  @clocks.prefetch(entry)
  @entry_values.prefetch(entry)
  @chains.prefetch(entry)
}

inline fn Outdated.add(edit self, entry: Size) {
  if @lowest is some(lowest) {
    @others.push(max(lowest, entry))
    @lowest = min(lowest, entry)
  } else {
    @lowest = entry
  }
}

// Whether these counters have all the edits of each entry.
spec fn Outdated.is_included_in(self, clocks: Clocks, counters: [u64]) -> Bool {
  (if @lowest is some(entry) { clocks.is_included_in(entry, counters) } else { true })
    and every entry in @others { clocks.is_included_in(entry, counters) }
}
