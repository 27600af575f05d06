# laneclocks

Vector clocks stored as small offsets packed into words, so that replicas can compare and merge their histories many counters at a time.

A clock has one edit counter for each copy of a record. Comparing two clocks says whether one version is `:earlier` or `:later` than another, `:equal` to it, or `:conflicting`. This package keeps the counters as offsets from a shared base, with a guard bit in each lane, so one subtraction compares a whole word of them. The base moves and the lanes widen as needed, and a counter can be any u64.

Add it to a program with `stet add PATH/TO/laneclocks local/laneclocks`. To see it work, build the demo with `stet build demo/main.stet -o tmp/demo`, and run `tmp/demo`.

## Clocks
`Clocks` is a list of clocks. Clocks and copies are numbered from 0, and your replicas have to agree on the numbers.

```stet
import local/laneclocks { Clocks }

fn main() {
  var clocks = Clocks.new(copies: 3)
  a = clocks.push([4, 1, 0])
  b = clocks.push([4, 1, 0])
  clocks.tick(a, 0)  // Copy 0 edits one version, and copy 2 edits the other.
  clocks.tick(b, 2)
  Console.print("{clocks.compare(a, b)}")  // conflicting

  clocks.merge(a, b)
  Console.print("{clocks.counters(a)} is {clocks.compare(a, b)}")  // [5, 1, 1] is later
}
```

| Call | What it does |
|-|-|
| `Clocks.new(copies, size = 0)` | Makes `size` clocks that have no edits. |
| `push(counters)`, `set(clock, counters)`, `swap_remove(clock)` | Change the list, as a List's methods do. |
| `counter(clock, copy)`, `counters(clock)`, `read_counters(clock, edit buffer)` | Unpack a clock, to save it or send it. |
| `tick(clock, copy)` | Counts an edit. |
| `compare(a, b)`, `merge(a, b)` | Say how a stands to b, or give a all of b's edits. |
| `compare_to(clock, counters)`, `merge_counters(clock, counters)` | Do the same with a peer's counters. |
| `compare_all(other)`, `merge_all(other)` | Do the same with each clock of another replica's list. |
| `add_copies(count)` | Adds copies that have made no edits. |
| `repack()` | Advances the base, and chooses the lanes' width again. |
| `size`, `copies()`, `base`, `lane_bits()`, `words_used()` | Describe the list. |

Storing edits by a copy that hasn't been added fails with `:unknown_copy`, and a tick past the largest u64 with `:counter_full`. Neither changes anything. A clock or a copy number that's out of range panics, as an index does.

## Versions
`Versions` holds one copy's values along with their clocks. It keeps conflicting versions side by side, and discards one only when another includes all of its edits.

```stet
import local/laneclocks/versions { Versions }

fn main() {
  var phone = Versions<Text>.new(own_copy: 0, copies: 2, records: 1)
  var laptop = Versions<Text>.new(own_copy: 1, copies: 2, records: 1)
  phone.write(0, [], "tea")
  laptop.write(0, [], "jam")
  for version in laptop.get(0) { _ = phone.receive(version) }

  seen = phone.get(0)  // Both versions are here, since they conflict.
  phone.write(0, seen, seen.map(version => version.value).sorted().join(" and "))
  for version in phone.get(0) { Console.print(version.value) }  // jam and tea
}
```

Give `write` the versions that its value was worked out from. If another has arrived since, it fails with `UnseenVersion`, so that the other isn't lost. `receive` takes versions late, twice or in any order, and returns the values that it discarded. There are also `add_records`, `add_copies` and `repack`.

No two replicas may share an `own_copy`. After a restart, `receive` all the versions that you saved before you write. A replica that has lost some of its own writes needs a new copy number, or it would use their counters again.

## Memory and speed
How many words a clock takes depends on how far its counters are above the base:

| Copies | One word | Two words |
|-:|-:|-:|
| 3 | 1,048,575 | 2,147,483,647 |
| 4 | 32,767 | 2,147,483,647 |
| 8 | 127 | 32,767 |
| 16 | 7 | 127 |
| 32 | 1 | 7 |

Past that, it takes more. A few clocks that are far ahead or behind are kept unpacked, so they don't widen the rest. Once enough don't fit, the change that adds one more repacks the list, which takes about 0.3 s for 5 million clocks, and room for a second list. Clocks that draw together don't set that off, so **call `repack()` after replicas catch up,** or after loading a list with `set`. `Versions` takes three more words for a record with one version, besides its clock and value.

These are nanoseconds for each of 5 million clocks, from bench/main.stet on one core of a Xeon. The times in brackets are for a flat list of u64 counters.

| | 8 copies, in one word | 16 copies, in two |
|-|-:|-:|
| `compare_all` | 2.8 (13) | 4.4 (25) |
| `merge_all` | 1.8 (11) | 3.2 (22) |
| `compare`, on scattered pairs | 37 (59) | 44 (68) |
| `compare_to` | 18 | 37 |
| `tick` | 10 | 9 |
| `push` | 29 | 45 |

`compare_all` and `merge_all` unpack each clock, and are much slower, if the two lists have different layouts or their bases are more than a lane apart.

## What's proved, and what's tested
These are proved for every input, of the calls that return:
- At every lane width, on words whose guards are clear, one subtraction finds a smaller offset exactly when there is one, and merging two words gives the larger offset in each lane.
- `compare_to` gives the verdict that the clock's unpacked counters give, as `counter` reads them.
- So does `compare`, if both rows are well packed: a lane for each copy, clear guards, and 0 in the spare lanes. That every change leaves them so is only tested.
- A new version includes all the edits of each version that's picked for it to replace, and it's turned away as known only if a stored version includes all of its edits. That those belong to the same record, and that just the picked ones are removed, is only tested.

The rest is only tested:
- Storing, ticking, merging, moving the base, widening, adding copies, `compare_all` and `merge_all` are compared with plain lists of counters, on generated steps and at the edges of the lanes.
- Three replicas write while their messages are delayed, repeated and reordered. Each value lists the edits that went into it, and none may be lost.
- test/millions.stet checks the size and the answers of 3 million clocks.

Indexes and sums that the compiler can't prove safe are checked at run time.
