# laneclocks

Vector clocks stored as small offsets packed into words, so that replicas can compare and merge their histories many counters at a time.

A clock has one edit counter for each copy of a record. Comparing two clocks says whether one version is `:earlier` or `:later` than another, `:equal` to it, or `:conflicting`. This package keeps the counters as offsets from a shared base, with a guard bit in each lane, so one subtraction compares a whole word of them. The base moves and the lanes widen as needed, and a counter can be any u64.

Add it to a program with `stet add PATH/TO/laneclocks local/laneclocks`. To see it work, build the demo with `stet build demo/main.stet -o tmp/demo`, and run `tmp/demo`.

A program that imports it proves some of its claims again, so that program's first `stet prove` takes a minute or two. slow/importer.sh checks that it passes.

## Clocks
`Clocks` is a list of clocks. Clocks and copies are numbered from 0, and your replicas have to agree on the numbers.

```stet
import local/laneclocks { Clocks }

fn main() {
  var clocks = Clocks.new(copies: 3)
  a = clocks.push([4, 1, 0])
  b = clocks.push([4, 1, 0])
  clocks.tick(a, 0)  // Copy 0 edits one version, and copy 2 edits the other.
  clocks.tick(b, 2)
  Console.print("{clocks.compare(a, b)}")  // conflicting

  clocks.merge(a, b)
  Console.print("{clocks.counters(a)} is {clocks.compare(a, b)}")  // [5, 1, 1] is later
}
```

| Call | What it does |
|-|-|
| `Clocks.new(copies, size = 0)` | Makes `size` clocks that have no edits. |
| `push(counters)`, `set(clock, counters)`, `swap_remove(clock)` | Change the list, as a List's methods do. |
| `counter(clock, copy)`, `counters(clock)`, `read_counters(clock, edit buffer)` | Unpack a clock. |
| `to_bytes()`, `Clocks.from_bytes(bytes)` | Save or send the whole list, still packed, and read it back. |
| `tick(clock, copy)` | Counts an edit. |
| `compare(a, b)`, `merge(a, b)` | Say how a stands to b, or give a all of b's edits. |
| `compare_to(clock, counters)`, `merge_counters(clock, counters)` | Do the same with a peer's counters. |
| `compare_all(other)`, `merge_all(other)` | Do the same with each clock of another replica's list. |
| `add_copies(count)` | Adds copies that have made no edits. |
| `repack()` | Advances the base, and chooses the lanes' width again. |
| `size`, `copies()`, `base`, `lane_bits()`, `words_used()` | Describe the list. |

Storing edits by a copy that hasn't been added fails with `:unknown_copy`, and a tick past the largest u64 with `:counter_full`. Neither changes anything. A clock or a copy number that's out of range panics, as an index does.

### Merging a peer's list
`compare_all` takes a time that goes by the two lists' sizes. But **`merge_all` adds all of the other list's copies to every clock,** for good, even if they have no edits, and it adds all of its clocks. The result takes at least a word for every 32 copies of each clock, and may take about a word for every copy. So an empty list of 200,000 copies, which is 1.6 MB, would take a million clocks to 50 GB or more, and end the program. Check a peer's numbers first:

```stet
import local/laneclocks { Clocks }

// Set these to the most that your lists could need.
const most_clocks = 10_000_000
const most_copies = 100

data TooLarge {}

fn merge_from_peer(bytes: [u8], edit ours: Clocks) {
  theirs = Clocks.from_bytes(bytes)
  if theirs.size > most_clocks or theirs.copies() > most_copies { fail TooLarge {} }
  ours.merge_all(theirs)
}

fn main() {
  var ours = Clocks.new(copies: 8, size: 1_000_000)
  merge_from_peer(Clocks.new(copies: 200_000).to_bytes(), edit ours) catch TooLarge(_) {
    Console.print("refused")
  }
}
```

## Versions
`Versions` holds one copy's values along with their clocks. It keeps conflicting versions side by side, and discards one only when another includes all of its edits.

```stet
import local/laneclocks/versions { Versions }

fn main() {
  var phone = Versions<Text>.new(own_copy: 0, copies: 2, records: 1)
  var laptop = Versions<Text>.new(own_copy: 1, copies: 2, records: 1)
  phone.write(0, [], "tea")
  laptop.write(0, [], "jam")
  for version in laptop.get(0) { _ = phone.receive(version) }

  seen = phone.get(0)  // Both versions are here, since they conflict.
  phone.write(0, seen, seen.map(version => version.value).sorted().join(" and "))
  for version in phone.get(0) { Console.print(version.value) }  // jam and tea
}
```

Give `write` the versions that its value was worked out from. If another has arrived since, it fails with `UnseenVersion`, so that the other isn't lost. `receive` takes versions late, twice or in any order, and returns the values that it discarded. There are also `add_records`, `add_copies` and `repack`.

No two replicas may share an `own_copy`. After a restart, `receive` all the versions that you saved before you write. A replica that has lost some of its own writes needs a new copy number, or it would use their counters again.

## Syncing between machines
A `Summary` has the clock of each of a store's versions, and no values. Send one to a peer, and it can tell just which of its versions you lack. Doing that both ways brings two stores level:

```stet
import local/laneclocks/versions { Summary, Version, Versions }

// Set these to the most that your stores could need.
const most_records = 10_000_000
const most_copies = 100

data TooLarge {}

// The reply to a summary. Send it in any format that suits your values.
data Reply { records: Size, copies: Size, lacking: List<Version<Text>> }

fn reply_to(summary_bytes: [u8], store: Versions<Text>) -> Reply {
  lacking = store.lacked_by(Summary.from_bytes(summary_bytes))
  Reply { records: store.records(), copies: store.clocks.copies(), lacking }
}

fn take_in(take reply: Reply, edit store: Versions<Text>) {
  // Records and copies take memory and are never removed, so don't take a peer's word for them.
  if reply.records > most_records or reply.copies > most_copies { fail TooLarge {} }

  _ = store.add_records(max(reply.records - store.records(), 0))
  _ = store.add_copies(max(reply.copies - store.clocks.copies(), 0))
  for version in take reply.lacking { _ = store.receive(version) }
}

fn main() {
  var phone = Versions<Text>.new(own_copy: 0, copies: 1, records: 1)
  var laptop = Versions<Text>.new(own_copy: 1, copies: 2, records: 2)
  phone.write(0, [], "tea")
  laptop.write(1, [], "jam")

  take_in(reply_to(phone.summary().to_bytes(), laptop), edit phone)      // This sends only jam.
  take_in(reply_to(laptop.summary().to_bytes(), phone), edit laptop)     // This sends only tea.
  Console.print("{phone.get(1)[0].value} and {laptop.get(0)[0].value}")  // jam and tea
}
```

| Call | What it does |
|-|-|
| `store.summary()` | Covers every record, even those that the store hasn't added. |
| `store.summary_of(start, end)` | Covers the records from `start` up to, but not including, `end`, so that a large store can sync in pieces. The range may be empty, or go past the last record. |
| `summary.to_bytes()`, `Summary.from_bytes(bytes)` | Send a summary, and read it back. |
| `summary.records`, `summary.copies()` | Say how many its store has, so that a peer can add any that it's missing. |
| `store.lacked_by(summary)` | Returns the store's versions of the covered records that no version in the summary includes, in order of record. |
| `store.batch_lacked_by(summary, start, cap)` | Returns the first of those from the record `start` on, up to `cap`, and the record to carry on from. See below. |

A store may go on writing and receiving while it waits for the reply. A record or a copy that either side hasn't added has no edits there, but `receive` needs both to have been added. Nothing can check how many a peer says that it has, so test both against limits of your own before you add either, as `take_in` does.

Both kinds of `from_bytes` fail with a `BadBytes`, which can be shown, if the bytes are cut short, have more at the end, have a byte changed, are of the other kind or are in an unknown format. Forged bytes may be accepted, but only as a sound list or summary, and reading them takes at most about five times their size in memory. FORMAT.md describes the bytes, which later releases will still read.

These are from bench/sync.stet, on one core of an AMD EPYC, with 8 copies:

| | Bytes | Time |
|-|-:|-:|
| `to_bytes` of 5 million clocks, which would be 320 MB unpacked | 40.0 MB | 22 ms |
| `from_bytes` of those | | 18 ms |
| Pushing them one by one instead | | 50 to 70 ms |
| A whole exchange, which finds 1,000 edits among 2 million records | 18.0 MB, and 1,000 versions | 40 ms |
| Sending every version instead, within one process | 2 million versions | 83 ms |
| The exchange, if the records were first written in a shuffled order | 18.0 MB, and 1,000 versions | 55 ms |
| Sending every version instead | 2 million versions | 520 ms |
| An exchange for a piece of 10,000 records | 90 KB, and 5 versions | 0.3 ms |

A summary takes about one byte for each version, besides its clock's words. Both directions of a two-way sync cost the same.

If 5,000 devices each write one record, receiving all their versions takes 2 s, which is about as long as comparing every pair of their clocks. Finding which of them a peer lacks takes 0.2 s.

### Syncing in batches
A new phone's summary is tiny, but it lacks everything. To cap the size of a reply, send a `Batch` at a time. Ask again from its `next`, with the same summary, until that's none or reaches the number of records that the store had at first:

```stet
import local/laneclocks/versions { Summary, Versions }

fn main() {
  var phone = Versions<Text>.new(own_copy: 0, copies: 2, records: 10)
  var laptop = Versions<Text>.new(own_copy: 1, copies: 2, records: 10)
  for record in [1, 2, 5, 6, 9] { laptop.write(record, [], "note {record}") }

  summary = Summary.from_bytes(phone.summary().to_bytes())
  records_at_first = laptop.records()
  var next: Size? = 0
  while next is some(start) and start < records_at_first {
    batch = laptop.batch_lacked_by(summary, start, cap: 2)
    Console.print("{batch.versions.map(version => version.record)}")  // [1, 2], [5, 6], and then [9]
    next = batch.next
    for version in take batch.versions { _ = phone.receive(version) }
  }
}
```

- **Batches only have to come to an end if the store stops adding records, or the summary's range ends.** A store that keeps adding and writing records may always have more for a whole summary, so bound the sync as above. Any later records then wait for the next one.
- A batch that reaches the cap carries on from the record after its last version's, even if the next batch will be empty.
- **A batch never splits a record,** since the rest of its conflicting versions would be skipped. It stops short of a record whose lacking versions don't all fit, so only `next` says whether there's more. If that would leave it empty, it has just those versions, and is **over the cap**. You can send such a batch in several messages. Honest replicas give a record at most one version for each copy, so it can't happen to them if the cap is at least the number of copies.
- A start before the summary's range counts as the start of that range. One past the range, or past the store's last record, gives an empty batch and no more. A cap of 0 panics.
- The store may change between batches, and each is of the store as it then is. A change to a record that's been passed waits for the next sync. If the store may add records or copies meanwhile, send its numbers of both with each batch, as `Reply` does above.

A batch's time goes by the records that it passes, besides one binary search of the summary. On one core of a Xeon, bench/sync.stet finds 2 million versions in 50 to 100 ms in batches of 10,000, and in 90 to 260 ms one at a time, against 90 to 120 ms all at once.

## Memory and speed
How many words a clock takes depends on how far its counters are above the base:

| Copies | One word | Two words |
|-:|-:|-:|
| 3 | 1,048,575 | 2,147,483,647 |
| 4 | 32,767 | 2,147,483,647 |
| 8 | 127 | 32,767 |
| 16 | 7 | 127 |
| 32 | 1 | 7 |

Past that, it takes more. A few clocks that are far ahead or behind are kept unpacked, so they don't widen the rest. Once enough don't fit, the change that adds one more repacks the list in place, which takes 10 to 100 ms for 5 million clocks on four cores. So does `swap_remove`, once a list has lost most of its clocks.

A list of a million clocks or more that you load with `set` or by merging, in any order, ends up at about two words a clock at most if they fit the table. Partway through, it may be as large as unpacked counters. Otherwise, clocks that draw together don't set off a repack, so to get the fewest words, **call `repack()` after replicas catch up,** or after a load. `Versions` takes one more word for a record with one version, besides its clock and value.

`compare_all`, `merge_all` and repacking use all the cores, whether or not the two lists have the same base, lanes and copies. Set `STET_CORES` to limit that.

These are nanoseconds for each of 5 million clocks, from bench/main.stet on four cores of a Xeon with AVX-512. The times in brackets are for a flat list of u64 counters, on one core.

| | 8 copies, in one word | 16 copies, in two |
|-|-:|-:|
| `compare_all` | 0.9 (15) | 1.4 (28) |
| `merge_all` | 0.6 (12) | 1.2 (29) |
| `compare`, on scattered pairs | 36 (56) | 50 (79) |
| `compare_to` | 13 | 22 |
| `tick` | 6 | 5 |
| `push` | 28 | 36 |
| `repack` | 11 | 13 |

bench/load.stet takes four replicas of 5 million clocks through 20 rounds of scattered calls and exchanges, and two stores of 2 million records through 4 million writes:

| | Time | Peak memory |
|-|-:|-:|
| Replicas that start with 8 copies | 15 s | 590 MB |
| Replicas that start with 16 | 16 s | 770 MB |
| Stores of versions | 3.5 s | 97 MB |

Most of that time is spent waiting for memory, in the scattered compares, merges, `get` and `receive`. A store is quicker if its records got their first versions in order. bench/unusual.stet times tiny lists, and those that the fast paths don't suit.

## What's proved, and what's tested
The proofs are about the code that callers run, including the vector code, the repacks that happen by themselves, and the ticks that a long list stores late to save time. They hold for every list and store that the calls can make. meaning.stet defines the words that the claims on clocks use, and proved.stet has some rules about several calls.

**Proved of `Clocks`**
- `counter`, `counters` and `read_counters` return a clock's counters. They're 0 in a new list, and what you gave after `push` or `set`.
- `compare`, `compare_to` and `compare_all` give the verdicts of those unpacked counters.
- `repack` and `add_copies` change no counter, and a new copy has no edits. No other call changes any counter but those that it's asked to, even if it moves the base or the lanes. `swap_remove` gives the last clock's counters to the number that's freed.
- `merge`, `merge_counters` and `merge_all` give each copy the larger of its two counters.
- `tick` adds exactly 1, and is refused just when the counter is the largest u64. `push`, `set` and `merge_counters` are refused just when they're given edits by an unknown copy. A refused call changes nothing.
- `words_used` counts the words of all the packed and unpacked clocks. It leaves out the base and any spare capacity.

**Proved of `Versions`**
- After any call, each version that was there is still there, or its record has one that includes all of its edits.
- A store keeps the `own_copy` that it was made with, and only `add_records` and `add_copies` change how many records and copies it has.
- `receive` fails just for an unknown record or copy. Otherwise it returns `:known` just when a version of that record already includes the new one. If none does, it keeps the new one, and discards just those of that record that it includes. The others keep their records, counters and values.
- `write` fails with `UnseenVersion` just when the record has a version that none of those it was given includes. That goes for a version with no edits too, if it was given none. Its only other failures are for a full counter and an unknown copy.
- If `write` succeeds, the record has one version, with all that was seen and one more edit by this copy, and other records are as they were.
- A call that fails or returns `:known` changes nothing, and `add_records`, `add_copies` and `repack` change no version.
- `get` returns all of a record's versions, and no others.

**Proved of bytes and summaries**
- The bytes of a list can always be read back, and give the same size, copies and counters. A summary also comes back from its bytes unchanged.
- Those bytes are refused if they're cut short, have more at the end or have any one byte changed. No bytes can be read as both kinds.
- Whatever bytes are accepted, all the proofs above hold of the list that they give.
- No bytes make `Summary.from_bytes` panic. The same goes for `Clocks.from_bytes`, except in the step that stores an unpacked clock, which is only tested.
- A summary has its store's numbers of records and copies, the clock of each version of the records that it covers, and no others.
- `lacked_by` returns every version of a covered record that none of the summary's clocks for that record includes, and no others, with their values and in order of record.
- Every version that's found was new to the peer when it made its summary. The peer would say `:known` to any other version that the store has of a covered record, whatever the peer has written or received since.

**Proved of batches**
- A batch has just the lacking versions of the records from its start up to its `next`, or to the end if there's no more, with their values and in order of record. Each was new to the peer when it made its summary. Asking changes nothing, since the call can only read the store and the summary.
- A batch that says there's no more is under the cap. Any other carries on from the record after its last version's, which is past its start and at most the store's number of records.
- A batch is over the cap only if it's all of one record. It stops short of the cap, with more to come, only if some later record has several lacking versions.
- No record is in two batches, however the store changes between them. Going through a store that doesn't change misses no lacking version, and takes at most one batch more than it has records.

**Where the proofs stop**
- They cover the calls that return. Apart from reading bytes, it's only tested that a valid call doesn't panic or run forever. Some indexes, sums and assumptions about the packing are checked at run time instead, and would panic if they were wrong.
- They say nothing about memory, so a call may run out of it. `merge_all` does if the other list has enough copies, unless you check it first.
- `Versions` is proved for the types of value that this package gives it, such as Int. Its code never looks inside a value.
- They're about one list or one store, and the arguments that it's given. That replicas agree on the numbers of clocks and copies, and don't share an `own_copy`, is up to you. So is taking a new copy number if a replica loses some of its own writes, as when it's restored from a backup. Otherwise an edit can be lost with no warning.
- That honest replicas never go over a cap that's at least the number of copies is neither proved nor checked by this package's tests.

**Only tested**
- That clocks take a word or two each. The proofs hold whatever base and lanes are chosen, so they say nothing about the choice or when it's made. tests/memory.tests checks it through samples, ticks, exchanges and removals, with unusual clocks at any distance, test/millions.stet on 3 million clocks, and test/loading.stet on lists that are loaded in many ways.
- That replicas lose no edit between them, and agree once every message has arrived. Three replicas write while their messages are delayed, repeated and reordered.
- How many bytes a list or a summary takes, and how many words a list takes once it's read back. test/exchange.stet checks those for millions. Reading checks each size against the bytes that are left before it allocates, and its memory was only measured by hand.
- That a summary's memory goes by the versions that it holds, and `compare_all`'s time by the two lists' sizes. test/blowups.stet runs them under limits, and test/conflicts.stet times a record that has thousands of versions.
- That the bytes are the ones that FORMAT.md describes, which reason a `BadBytes` gives, and that an unknown format is refused as such.
- That a batch stops short only when the next record's versions really don't fit, that a store which changes between batches still gets across every edit that it had at first, that a cap of 0 panics, and a batch's time. test/exchange.stet sends 2 million versions in batches.
- The values that `receive` returns, that `get`, `lacked_by` and a single batch list each version only once, which copy or record a failure names, and whether a `Refusal` is `:unknown_copy` or `:counter_full`.

Tests also compare the calls with plain lists of counters on generated steps, and test/rounds.stet does that for 600,000 clocks on real threads.
