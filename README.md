# laneclocks

This package is for programs that keep copies of the same records on several machines. It tells a newer version of a record from a conflicting one, keeps conflicting versions until you settle them, and works out what one machine has to send another.

It does that with vector clocks. A clock has one edit counter for each copy, and one clock *includes* another if it has all of the other's edits. The counters are packed into words as small offsets from a shared base, so millions of clocks take a word or two each, and one subtraction compares a whole word of them. A counter can still be any u64.

## A first example
Add the package to a program with `stet add PATH/TO/laneclocks local/laneclocks`. Here a phone and a laptop each write record 0 while they're apart, and then the phone settles the conflict:

```stet
import local/laneclocks/versions { Versions }

fn main() {
  var phone = Versions<Text>.new(own_copy: 0, copies: 2, records: 1)
  var laptop = Versions<Text>.new(own_copy: 1, copies: 2, records: 1)
  phone.write(0, [], "tea")
  laptop.write(0, [], "jam")
  for version in laptop.get(0) { _ = phone.receive(version) }

  seen = phone.get(0)  // Both versions are here, since they conflict.
  both = seen.map(version => version.value).sorted().join(" and ")
  phone.write(0, seen, both)  // allow(slow-guard): it only checks each seen version's record.
  for version in phone.get(0) { Console.print(version.value) }  // jam and tea
}
```

The `allow` comment is there because `write` checks, as it runs, that each version in `seen` is of that record. Stet warns of any such check that has a loop, but this one costs less than the write itself.

Before you rely on the package, read [What's up to you](#whats-up-to-you).

## Keeping versions
A `Versions` is one replica's store of values, along with their clocks. It keeps conflicting versions side by side, and discards one only when another includes it. Records and copies are numbered from 0, and are never removed.

| Call | What it does |
|-|-|
| `Versions<T>.new(own_copy, copies, records)` | Makes a store that has no versions, and writes as the copy `own_copy`. |
| `get(record)` | Returns a record's versions. If there are several, they conflict. |
| `write(record, seen, value)` | Makes an edit that replaces the versions in `seen`. |
| `receive(version)` | Takes in another copy's version, and returns the values that it discarded. |
| `add_records(count)`, `add_copies(count)` | Add records or copies, and return the number of the first. |
| `repack()` | Repacks the store's clocks. See [Memory](#memory). |

Give `write` the versions that its value was worked out from. If one that none of them includes has arrived since, it fails with `UnseenVersion`, so that the newcomer isn't lost. Get the record again, and write again.

Versions may reach `receive` late, twice or in any order. It fails with `UnknownRecord` or `:unknown_copy` if the store hasn't added the version's record, or a copy that has edited it. A call that fails changes nothing. `get` and `write` panic if the record hasn't been added, as an index does.

## Syncing two stores
A `Summary` has the clock of each of a store's versions, and no values. Send one to a peer, and it can tell just which of its versions you lack. Doing that both ways brings two stores level:

```stet
import local/laneclocks/versions { Summary, Version, Versions }

// Set these to the most that your stores could need.
const most_records = 10_000_000
const most_copies = 100

data TooLarge {}

// The reply to a summary. Send it in any format that suits your values.
data Reply { records: Size, copies: Size, lacking: List<Version<Text>> }

fn reply_to(summary_bytes: [u8], store: Versions<Text>) -> Reply {
  lacking = store.lacked_by(Summary.from_bytes(summary_bytes))
  Reply { records: store.records(), copies: store.clocks.copies(), lacking }
}

fn take_in(take reply: Reply, edit store: Versions<Text>) {
  // Records and copies take memory and are never removed, so don't take a peer's word for them.
  if reply.records > most_records or reply.copies > most_copies { fail TooLarge {} }

  _ = store.add_records(max(reply.records - store.records(), 0))
  _ = store.add_copies(max(reply.copies - store.clocks.copies(), 0))
  for version in take reply.lacking { _ = store.receive(version) }
}

fn main() {
  var phone = Versions<Text>.new(own_copy: 0, copies: 1, records: 1)
  var laptop = Versions<Text>.new(own_copy: 1, copies: 2, records: 2)
  phone.write(0, [], "tea")
  laptop.write(1, [], "jam")

  take_in(reply_to(phone.summary().to_bytes(), laptop), edit phone)      // This sends only jam.
  take_in(reply_to(laptop.summary().to_bytes(), phone), edit laptop)     // This sends only tea.
  Console.print("{phone.get(1)[0].value} and {laptop.get(0)[0].value}")  // jam and tea
}
```

| Call | What it does |
|-|-|
| `store.summary()` | Covers every record, even those that the store hasn't added. |
| `store.summary_of(start, end)` | Covers the records from `start` up to, but not including, `end`, so that a large store can sync in pieces. The range may be empty, or go past the last record. |
| `summary.to_bytes()`, `Summary.from_bytes(bytes)` | Send a summary, and read it back. |
| `summary.records`, `summary.copies()` | Say how many its store has, so that a peer can add any that it's missing. |
| `store.lacked_by(summary)` | Returns the store's versions of the covered records that no version in the summary includes, in order of record. |
| `store.batch_lacked_by(summary, start, cap)` | Returns the first of those from the record `start` on, up to `cap`, and the record to carry on from. |

A store may go on writing and receiving while it waits for the reply. A record or a copy that either side hasn't added has no edits there, but `receive` needs both to have been added.

### Syncing in batches
A new phone's summary is tiny, but it lacks everything. To cap the size of a reply, send a `Batch` at a time. Ask again from its `next`, with the same summary, until that's none or reaches the number of records that the store had at first:

```stet
import local/laneclocks/versions { Summary, Versions }

fn main() {
  var phone = Versions<Text>.new(own_copy: 0, copies: 2, records: 10)
  var laptop = Versions<Text>.new(own_copy: 1, copies: 2, records: 10)
  for record in [1, 2, 5, 6, 9] { laptop.write(record, [], "note {record}") }

  summary = Summary.from_bytes(phone.summary().to_bytes())
  records_at_first = laptop.records()
  var next: Size? = 0
  while next is some(start) and start < records_at_first {
    batch = laptop.batch_lacked_by(summary, start, cap: 2)
    Console.print("{batch.versions.map(one => one.record)}")  // [1, 2], [5, 6], and then [9]
    next = batch.next
    for version in take batch.versions { _ = phone.receive(version) }
  }
}
```

- **A batch never splits a record,** since the rest of its conflicting versions would be skipped. It stops short of a record whose lacking versions don't all fit, so only `next` says whether there's more. If that would leave it empty, it has just those versions, and is **over the cap**. You can send such a batch in several messages. Honest replicas give a record at most one version for each copy, so it can't happen to them if the cap is at least the number of copies.
- A batch that reaches the cap, or stops short, carries on from the record after its last version's, even if the next batch will be empty. Any other says that there's no more.
- A start before the summary's range counts as the start of that range. One past the range, or past the store's last record, gives an empty batch and no more. A cap of 0 panics.
- The store may change between batches, and each is of the store as it then is. A change to a record that's been passed waits for the next sync. If the store may add records or copies meanwhile, send its numbers of both with each batch, as `Reply` does above.
- A store that keeps adding and writing records may always have more for a whole summary. That's why the example stops at the records that it had at first.

## Using the clocks alone
If you keep your values somewhere else, use `Clocks`, which is a list of clocks numbered from 0. Comparing two says whether one is `:earlier` or `:later` than the other, `:equal` to it, or `:conflicting`.

```stet
import local/laneclocks { Clocks }

fn main() {
  var clocks = Clocks.new(copies: 3)
  a = clocks.push([4, 1, 0])
  b = clocks.push([4, 1, 0])
  clocks.tick(a, 0)  // Copy 0 edits one version, and copy 2 edits the other.
  clocks.tick(b, 2)
  Console.print("{clocks.compare(a, b)}")  // conflicting

  clocks.merge(a, b)
  Console.print("{clocks.counters(a)} is {clocks.compare(a, b)}")  // [5, 1, 1] is later
}
```

| Call | What it does |
|-|-|
| `Clocks.new(copies, size = 0)` | Makes `size` clocks that have no edits. |
| `push(counters)`, `set(clock, counters)`, `swap_remove(clock)` | Change the list, as a List's methods do. |
| `counter(clock, copy)`, `counters(clock)`, `read_counters(clock, edit buffer)` | Unpack a clock. |
| `to_bytes()`, `Clocks.from_bytes(bytes)` | Save or send the whole list, still packed, and read it back. |
| `tick(clock, copy)` | Counts an edit. |
| `compare(a, b)`, `merge(a, b)` | Say how a stands to b, or give a all of b's edits. |
| `compare_to(clock, counters)`, `merge_counters(clock, counters)` | Do the same with a peer's counters. |
| `compare_all(other)`, `merge_all(other)` | Do the same with each clock of another replica's list. `merge_all` adds any clocks and copies that only the other list has. |
| `add_copies(count)` | Adds copies that have made no edits. |
| `repack()` | Advances the base, and chooses the lanes' width again. |
| `size`, `copies()`, `base`, `lane_bits()`, `words_used()` | Describe the list. |

Storing edits by a copy that hasn't been added fails with `:unknown_copy`, and a tick past the largest u64 with `:counter_full`. Neither changes anything. A clock or a copy number that's out of range panics, as an index does.

Both `Clocks.from_bytes` and `Summary.from_bytes` fail with a `BadBytes`, which can be shown, if the bytes are cut short, have more at the end, have a byte changed, are of the other kind or are in an unknown format. Forged bytes may be accepted, but only as a sound list or summary, and reading them takes at most about five times their size in memory. FORMAT.md describes the bytes, which later releases will still read.

## What's up to you
The package sees one replica at a time, so it can't check any of these. If you break one of the first four, an edit can be lost or a conflict hidden, with no warning.

1. **Give each replica its own copy number.** No two may share an `own_copy`, and all must agree on the numbers of clocks, records and copies.
2. **Save a write before you send it, and take a new copy number after any restore.** A replica that has lost some of its own writes would use their counters again, and its peers would take the new edits for ones that they already have. After an ordinary restart, `receive` all the versions that you saved before you write.
3. **Let only one replica give out the numbers that `add_copies` and `add_records` return.** Two that each add a copy or a record get the same number for different things. The others should only add them to catch up, as `take_in` does.
4. **Have every replica `swap_remove` a clock before any of them exchange lists again.** Removing a clock gives its number to the last one, so `compare_all` and `merge_all` would otherwise pair up different records.
5. **Expect that a faulty peer can block a record's writes, or push a batch over its cap.** The versions that peers send are trusted. One that has the largest u64 as your copy's counter makes your writes of that record fail with `:counter_full`. Nor is there a limit on a record's conflicting versions, which slow `receive` and all go in one batch.
6. **Limit a peer's numbers of clocks, records and copies.** Nothing can check how many a peer says that it has, and they take memory for good. `take_in` above does that for a store, and the example below does it for a list.

`merge_all` adds all of the other list's copies to every clock, even if they have no edits. The result takes at least a word for every 32 copies of each clock, and may take about a word for every copy. So an empty list of 200,000 copies, which is 1.6 MB, would take a million clocks to 50 GB or more, and end the program.

```stet
import local/laneclocks { Clocks }

// Set these to the most that your lists could need.
const most_clocks = 10_000_000
const most_copies = 100

data TooLarge {}

fn merge_from_peer(bytes: [u8], edit ours: Clocks) {
  theirs = Clocks.from_bytes(bytes)
  if theirs.size > most_clocks or theirs.copies() > most_copies { fail TooLarge {} }
  ours.merge_all(theirs)
}

fn main() {
  var ours = Clocks.new(copies: 8, size: 1_000_000)
  merge_from_peer(Clocks.new(copies: 200_000).to_bytes(), edit ours) catch TooLarge(_) {
    Console.print("refused")
  }
}
```

## Memory
How many words a clock takes depends on how far its counters are above the base:

| Copies | One word | Two words |
|-:|-:|-:|
| 3 | 1,048,575 | 2,147,483,647 |
| 4 | 32,767 | 2,147,483,647 |
| 8 | 127 | 32,767 |
| 16 | 7 | 127 |
| 32 | 1 | 7 |

Past that, a clock takes more words, and nothing is refused. A few clocks that are far ahead or behind are kept unpacked, so they don't widen the rest. Once enough don't fit, the change that adds one more repacks the list in place. So does `swap_remove`, once a list has lost most of its clocks.

A list of a million clocks or more that you load with `set` or by merging, in any order, shrinks by itself as the load ends. The tests hold it to 2.02 words a clock if the clocks fit the table's first column, and to 2.5 if they fit its second. Partway through, it may be as large as unpacked counters.

Otherwise, clocks that draw together don't set off a repack, so to get the fewest words, **call `repack()` after replicas catch up,** or after a load.

A store takes one more word for a record with one version, besides its clock and value. A summary's bytes take about one for each version, besides its clock's words.

## Speed
All of these times are from one machine, an AMD EPYC with four cores and AVX-512. `compare_all`, `merge_all` and repacking use all the cores, whether or not the two lists have the same base, lanes and copies. Set `STET_CORES` to limit that.

bench/main.stet gives these nanoseconds for each of 5 million clocks. The times in brackets are for a flat list of u64 counters, on one core.

| | 8 copies, in one word | 16 copies, in two |
|-|-:|-:|
| `compare_all` | 0.5 (3.9) | 0.6 (8.6) |
| `merge_all` | 0.3 (4.5) | 0.5 (9.1) |
| `compare`, on scattered pairs | 30 (48) | 43 (58) |
| `compare_to` | 3.5 | 5.4 |
| `tick` | 3.0 | 2.9 |
| `push` | 7.5 | 19 |
| `repack` | 3.5 | 6.1 |

bench/sync.stet saves a list and syncs two stores, with 8 copies:

| | What's sent | Time |
|-|-:|-:|
| `to_bytes` of 5 million clocks, which would be 320 MB unpacked | 40.0 MB | 13 ms |
| `from_bytes` of those | | 14 ms |
| Pushing them one by one instead | | 37 ms |
| A whole exchange, which finds 1,000 edits among 2 million records | 18.0 MB, and 1,000 versions | 31 ms |
| Sending every version instead, within one process | 2 million versions | 62 ms |
| The exchange, if the records were first written in a shuffled order | 18.0 MB, and 1,000 versions | 47 ms |
| Sending every version instead | 2 million versions | 430 ms |
| An exchange for a piece of 10,000 records | 90 KB, and 5 versions | 0.2 ms |
| Finding 2 million lacking versions at once | | 50 to 110 ms |
| Finding them in batches of 10,000 | | 30 to 40 ms |
| Finding them one at a time | | 60 to 140 ms |

A batch's time goes by the records that it passes, besides one binary search of the summary. `compare_all`'s goes by the two lists' sizes.

bench/load.stet takes four replicas of 5 million clocks through 20 rounds of scattered calls and exchanges, and two stores of 2 million records through 4 million writes:

| | Time | Peak memory |
|-|-:|-:|
| Replicas that start with 8 copies | 10 s | 600 MB |
| Replicas that start with 16 | 11 s | 790 MB |
| Stores of versions | 2.8 s | 99 MB |

Most of that time is spent waiting for memory, in the scattered compares, merges, `get` and `receive`. A store is quicker if its records got their first versions in order.

In test/conflicts.stet, 3,000 devices each write one record. Receiving all their versions takes 0.18 s, which is about as long as comparing every pair of their clocks. Finding which of them a peer lacks takes 0.02 s.

A program that imports the package proves some of its claims again, so that program's first `stet prove` takes about a minute.

## What's proved, and what's tested
It's proved that every verdict is the one that unpacked counters would give, that a store never discards a version unless it keeps one that includes it, and that a sync finds just what the peer lacks. How much memory and time the calls take is only tested.

The proofs are about the code that callers run, including the vector code, the repacks that happen by themselves, and the ticks that a long list stores late to save time. They hold for every list and store that the calls can make.

**Proved of `Clocks`**
- `counter`, `counters` and `read_counters` return a clock's counters. They're 0 in a new list, and what you gave after `push` or `set`.
- `compare`, `compare_to` and `compare_all` give the verdicts of those unpacked counters.
- `repack` and `add_copies` change no counter, and a new copy has no edits. No other call changes any counter but those that it's asked to, even if it moves the base or the lanes. `swap_remove` gives the last clock's counters to the number that's freed.
- `merge`, `merge_counters` and `merge_all` give each copy the larger of its two counters.
- `tick` adds exactly 1, and is refused just when the counter is the largest u64. `push`, `set` and `merge_counters` are refused just when they're given edits by an unknown copy. A refused call changes nothing.
- `words_used` counts the words of all the packed and unpacked clocks. It leaves out the base and any spare capacity.

**Proved of `Versions`**
- After any call, each version that was there is still there, or its record has one that includes all of its edits.
- A store keeps the `own_copy` that it was made with, and only `add_records` and `add_copies` change how many records and copies it has.
- `receive` fails just for an unknown record or copy. Otherwise it returns `:known` just when a version of that record already includes the new one. If none does, it keeps the new one, and discards just those of that record that it includes. The others keep their records, counters and values.
- `write` fails with `UnseenVersion` just when the record has a version that none of those it was given includes. That goes for a version with no edits too, if it was given none. Its only other failures are for a full counter and an unknown copy.
- If `write` succeeds, the record has one version, with all that was seen and one more edit by this copy, and other records are as they were.
- A call that fails or returns `:known` changes nothing, and `add_records`, `add_copies` and `repack` change no version.
- `get` returns all of a record's versions, and no others.

**Proved of bytes and summaries**
- The bytes of a list can always be read back, and give the same size, copies and counters. A summary also comes back from its bytes unchanged.
- Those bytes are refused if they're cut short, have more at the end or have any one byte changed. No bytes can be read as both kinds.
- Whatever bytes are accepted, all the proofs above hold of the list that they give.
- No bytes make `Summary.from_bytes` panic. The same goes for `Clocks.from_bytes`, except in the step that stores an unpacked clock, which is only tested.
- A summary has its store's numbers of records and copies, the clock of each version of the records that it covers, and no others.
- `lacked_by` returns every version of a covered record that none of the summary's clocks for that record includes, and no others, with their values and in order of record.
- Every version that's found was new to the peer when it made its summary. The peer would say `:known` to any other version that the store has of a covered record, whatever the peer has written or received since.

**Proved of batches**
- A batch has just the lacking versions of the records from its start up to its `next`, or to the end if there's no more, with their values and in order of record. Each was new to the peer when it made its summary. Asking changes nothing, since the call can only read the store and the summary.
- A batch that says there's no more is under the cap. Any other carries on from the record after its last version's, which is past its start and at most the store's number of records.
- A batch is over the cap only if it's all of one record. It stops short of the cap, with more to come, only if some later record has several lacking versions.
- No record is in two batches, however the store changes between them. Going through a store that doesn't change misses no lacking version, and takes at most one batch more than it has records.

**Where the proofs stop**
- They cover the calls that return. Apart from reading bytes, it's only tested that a valid call doesn't panic or run forever. Some indexes, sums and assumptions about the packing are checked at run time instead, and would panic if they were wrong.
- They say nothing about memory, so a call may run out of it.
- `Versions` is proved for the types of value that this package gives it, such as Int. Its code never looks inside a value.
- They're about one list or one store, and the arguments that it's given. They don't cover anything under [What's up to you](#whats-up-to-you).

**Only tested**
- Clocks take a word or two each. The proofs hold whatever base and lanes are chosen, so they say nothing about the choice or when it's made. tests/memory.tests checks it through samples, ticks, exchanges and removals, with unusual clocks at any distance. test/millions.stet checks it on 3 million clocks, and test/loading.stet on lists that are loaded in many ways.
- Replicas lose no edit between them, and agree once every message has arrived. Three replicas write while their messages are delayed, repeated and reordered. One case restores a replica from a backup, as a new copy.
- A list or a summary takes few bytes, and a list takes no more words once it's read back, to within 1%. test/exchange.stet checks those for millions. Reading checks each size against the bytes that are left before it allocates, and its memory was only measured by hand.
- A summary's memory goes by the versions that it holds, and `compare_all`'s time by the two lists' sizes. test/blowups.stet runs them under limits, and test/conflicts.stet times a record that has thousands of versions.
- The bytes are the ones that FORMAT.md describes, a `BadBytes` gives the right reason, and an unknown format is refused as such.
- A batch stops short only when the next record's versions really don't fit, and its time goes by the records that it passes. A store that changes between batches still gets across every edit that it had at first. test/exchange.stet sends 2 million versions in batches.
- Honest replicas stay within a cap that's at least the number of copies. That has just one test, with four copies.
- A number that's out of range panics, and so does a cap of 0.
- `receive` returns the right values, and `get`, `lacked_by` and a single batch list each version only once. A failure names the right copy or record, and a `Refusal` is the right one of `:unknown_copy` and `:counter_full`.

Tests also compare the calls with plain lists of counters on generated steps, and test/rounds.stet does that for 600,000 clocks on real threads.

## Where things are
| Place | What it has |
|-|-|
| laneclocks.stet | `Clocks`. Its parts are ticks.stet, replicas.stet for whole lists, saving.stet, repacking.stet, and schedule.stet for when a list repacks by itself. |
| versions.stet | `Versions`. Its parts are syncing.stet, and including.stet for asking whether one clock includes another. |
| packing/ | The lanes, rows, bytes and vector code, which callers never see. |
| meaning.stet, proved.stet, proofs/ | The words that the claims on clocks use, some rules about several calls, and the lemmas. |
| tests/, and the other .tests files | The quick tests, which `stet test` runs in its sandbox, with the plain models that they compare against. |
| test/ | Scripts that run millions of clocks on real threads and real time. They only run with `stet test --scripts`. |
| support/ | The helpers that the tests, the scripts and the benchmarks share. |
| bench/ | The benchmarks above, and unusual.stet, which times tiny lists and those that the fast paths don't suit. |
| demo/ | This page's examples and their tests. For a longer one, run `stet build demo/main.stet -o tmp/demo`, and then `tmp/demo`. |
| slow/importer.sh | A check that a program which imports the package can prove it. Run it by hand after changing a proof. |
| SPEC.md, NOTES.md, FORMAT.md | The brief, the rules that this page doesn't give, and the format of the bytes. |
