// Says which entries belong to each record. A record's entries form a linked list, newest first,
// whose last link names the record.

import ./links { Links }

pub type Chains {
  next_links: Links,
  first_links: Links,  // This is even for a record that has no entries.
  history: ProofOnly<History>,
}
  claim @history.births.size == @next_links.count()
  claim every entry in 0..@count() {
    0 <= @record_of(entry) < @records() and @serial(entry) < @history.added
  }
  claim every a in 0..@count() {
    every b in 0..@count() { a == b or @serial(a) != @serial(b) }
  }

  // Following the links from a record visits each of its entries, and no others.
  claim every record in 0..@records() {
    @is_next(@first_links.item(record), record, @history.added)
  }
  claim every entry in 0..@count() {
    @is_next(@next_links.item(entry), @record_of(entry), @serial(entry))
  }
  claim every entry in 0..@count() {
    @next_links.item(entry) % 2 == 1 or @next_links.item(entry) == 2 * @record_of(entry)
  }

// The record that each entry was added to, and when. Only the proofs have this.
spec data History { births: List<Birth>, added: Int }
spec data Birth { record: Int, serial: Int }

// Where a link is kept.
type Source = first_of(Size) | after(Size)

pub fn Chains.new(records: Size) -> Chains {
  claim result.records() == records and result.count() == 0

  Chains {
    next_links: Links.zeros(0),
    first_links: Links.zeros(records),
    history: proof_only(History { births: [], added: 0 }),
  }
}

pub fn Chains.add_records(edit self, count: Size) {
  claim @records() == old @records() + count and @count() == old @count()
  claim every entry in 0..@count() { @is_entry(entry, old self, entry) }

  @first_links.add_zeros(count)
}

pub fn Chains.records(self) -> Size { @first_links.count() }

// How many of the records from `start` up to `end` have entries.
pub fn Chains.used_records(self, start: Size, end: Size) -> Size {
  if start < end { @first_links.count_odd(start, end) } else { 0 }
}

pub inline fn Chains.first(self, record: Size) -> Size? {
  claim record < @records()
  claim if result is some(first) { @is_of(first, record) }
  claim every entry in 0..@count() {
    if @is_of(entry, record) { @is_ahead(entry, result) }
  }

  entry_at(@first_links.get(record))
}

pub inline fn Chains.after(self, entry: Size) -> Size? {
  proved require entry < @count()

  claim if result is some(next) { @is_of(next, @record_of(entry)) }
  claim every other in 0..@count() {
    if @is_of(other, @record_of(entry)) {
      @is_ahead(other, result) == (other != entry and @is_ahead(other, entry))
    }
  }

  entry_at(@next_links.get(entry))
}

pub inline fn Chains.prefetch(self, entry: Size) { @next_links.prefetch(entry) }

// Gives a record an entry, whose number follows all the others'.
pub inline fn Chains.add(edit self, record: Size) {
  claim @records() == old @records() and @count() == old @count() + 1
  claim @record_of(old @count()) == record
  claim every entry in 0..old @count() { @is_entry(entry, old self, entry) }

  entry = @next_links.count()
  link = if @first(record) is some(first) { link_to(first) } else { end_of(record) }
  @next_links.push(link)
  @first_links.set(record, link_to(entry))
  @history = proof_only(
    History {
      births: @history.births + [Birth { record, serial: @history.added }],
      added: @history.added + 1,
    }
  )
}

// Removes an entry, and gives its number to the last one.
pub fn Chains.swap_remove(edit self, entry: Size) {
  proved require entry < @count()

  claim @records() == old @records() and @count() == old @count() - 1
  claim every kept in 0..@count() {
    @is_entry(kept, old self, if kept == entry { @count() } else { kept })
  }

  last = @next_links.count() - 1
  (to_entry, to_last) = (@source_of(entry), @source_of(last))

  // In this order, it also works if one of the two entries leads to the other.
  set_link(edit @first_links, edit @next_links, to_last, link_to(entry))
  set_link(edit @first_links, edit @next_links, to_entry, @next_links.get(entry))
  @next_links.swap_remove(entry)
  @history = proof_only(
    History {
      ..@history,
      births: @history.births.with_item_at(entry, @history.births[last])[..last],
    }
  )
}

// Finds the one link that leads to an entry.
fn Chains.source_of(self, entry: Size) -> Source {
  proved require entry < @count()

  claim every record in 0..@records() {
    (@first_links.item(record) == 2 * entry + 1) == (result == :first_of(record))
  }

  claim every other in 0..@count() {
    (@next_links.item(other) == 2 * entry + 1) == (result == :after(other))
  }

  claim match result {
    :first_of(record) => record < @records()
    :after(other) => other < @count()
  }

  var last = entry
  while @after(last) is some(next) { last = next }

  record = Int(@next_links.get(last) / 2)
  var source = Source.first_of(record), current = @first(record)
  while current != entry {
    invariant match source {
      :first_of(first) => first == record and current == entry_at(@first_links.item(record))
      :after(other) => other < @count() and current == entry_at(@next_links.item(other))
    }

    at = current else panic("an entry is in its record's list")
    (source, current) = (:after(at), @after(at))
  }

  source
}

inline fn set_link(edit first_links: Links, edit next_links: Links, source: Source, link: u64) {
  match source {
    :first_of(record) => first_links.set(record, link)
    :after(entry) => next_links.set(entry, link)
  }
}

// A link that leads to an entry is odd, and one that ends a record's list is even.
inline fn link_to(entry: Size) -> u64 { u64(2 * entry + 1) }

inline fn end_of(record: Size) -> u64 { u64(2 * record) }

inline fn entry_at(link: u64) -> Size? {
  if link % 2 == 1 { Int(link / 2) } else { none }
}

// The rest is only for the claims, and is never compiled.

pub spec fn Chains.count(self) -> Int { @next_links.count() }

pub spec fn Chains.record_of(self, entry: Int) -> Int { @history.births.get(entry)?.record else -1 }

// How many entries had been added before this one. Unlike its number, this never changes.
pub spec fn Chains.serial(self, entry: Int) -> Int { @history.births.get(entry)?.serial else -1 }

pub spec fn Chains.is_of(self, entry: Int, record: Int) -> Bool {
  0 <= entry < @count() and @record_of(entry) == record
}

// Whether a walk through an entry's list has yet to pass it, if the walk has come to `next`.
pub spec fn Chains.is_ahead(self, entry: Int, next: Size?) -> Bool {
  next is some(at) and @serial(entry) <= @serial(at)
}

// Whether an entry is the one that had the number `was`.
pub spec fn Chains.is_entry(self, entry: Int, before: Chains, was: Int) -> Bool {
  @record_of(entry) == before.record_of(was) and @serial(entry) == before.serial(was)
}

// Whether a link leads to the record's newest entry from before `limit`, or ends if it has none.
spec fn Chains.is_next(self, link: u64, record: Int, limit: Int) -> Bool {
  (link % 2 == 0 or (@is_of(link / 2, record) and @serial(link / 2) < limit))
    and every entry in 0..@count() {
      if @record_of(entry) == record and @serial(entry) < limit {
        link % 2 == 1 and @serial(entry) <= @serial(link / 2)
      }
    }
}
