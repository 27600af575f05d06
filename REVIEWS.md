# Reviews

## 2027-01-07, at 97339a6
I found no wrong verdict, counter, version or batch. There's one bug, which takes an unusually large store, and four gaps for the owner.

### What I tried
All of it was from a program that imports the package.
- README's four examples, which print what they say. Values that are records with a NaN, empty records or `unique`. An importer with its own type of value passed `stet prove` in 84 s.
- About 88,000 random runs of every call that compares or changes `Clocks`, beside plain lists. They had 0 to 257 copies, counters near 0, 2^63 and the largest u64, and lists that were saved, or forged, and then used. 86 of the runs drew sizes up to 150,000 or 700,000 clocks, or at the edge of a segment.
- 1,600 random runs of 2 to 7 stores with different numbers of records and copies, beside a model. They covered pieces, batches with caps of 1 to 12, forged summaries and the values that `receive` returns.
- 225 lists of 1.5 million clocks that fill the lanes of README's table, with one clock in 1,000 outside them, near or far. All stayed within 30% of the fewest words, whether pushed, merged or repacked.
- Times for tiny lists, for up to 10,000 copies, and for 500 copies that join a store one at a time. None took over 2 s.
- The memory for reading 80 MB of forged bytes, which was at most 4.7 times their size.

### Bugs
**1. `summary_of` runs out of memory on a large store with few versions, though the whole summary is tiny.**
```stet
var store = Versions<Int>.new(own_copy: 0, copies: 3000, records: 50_000_000)
store.write(7, [], 1)
_ = store.summary().to_bytes()                      // This works, and gives 24,829 bytes.
_ = store.summary_of(1, Size.largest()).to_bytes()  // This ends the program.
```
- The right answer is a summary with the same one clock. README allows any range, and a piece has no more in it than the whole summary does.
- The program ended with "The program ran out of memory" and exit code 102, on a machine with 24 GB.
- It takes both many records and many copies. With 1,000 versions, a piece that leaves out only record 0 worked for 20 million records of 1,000 copies, and for 200 million of 100.

### Gaps for the owner to decide
README.md or NOTES.md names or allows each of these, but each can hurt a user.
1. **A replica that's restored from a backup loses an edit, with no warning.** A phone writes "one", is backed up, writes "two" and syncs with a laptop. It's restored with the same `own_copy`, and writes "three". Both now have the clock [2, 0], so a sync sends nothing either way, and they keep different values. The laptop's next write replaces "three", which it never saw. README says to take a new copy number, but nothing tells a replica that it has lost writes. Should it also say to save each write before sending it, and to take a new number after any restore?
2. **A peer's small list can end the program in `merge_all`.** The bytes of `Clocks.new(copies: 20_000)` are 160 KB. Merging that empty list into a million clocks of 8 copies took them from 8 MB to 5 GB, and copies are never removed. With 200,000 copies, or 1.6 MB, the program ran out of memory. README tells callers to limit a summary's numbers, but gives no such warning for a list. Should `merge_all` have a limit, or README a warning?
3. **`write` replaces a version with no edits, even if the writer hasn't seen it.** Get an empty record, receive a starting value with the counters [0, 0], and write with what you got. The write succeeds, and the starting value is gone. SPEC.md allows that, but README's section on versions says that `write` fails "if another has arrived since".
4. **A faulty peer can block a record, or defeat the cap.** After one version with the largest u64 as this copy's counter, writing that record fails with `:counter_full`. And 20,000 conflicting versions of one record took 2.5 s to receive, and then came as one batch of 20,000 for a cap of 10. That last part is the open question in NOTES.md.

## 2027-01-07, a second review, at dda0f04
I found no wrong verdict, counter, version or batch. There's one bug, which is about time and takes thousands of copies, and five more gaps for the owner. The code hasn't changed since the review above, so its bug and gaps still stand.

### What I tried
I looked where that review didn't, again from programs that import the package.
- Other machines' code. 600 random runs beside plain lists gave the same answers and bytes natively, under valgrind (which has no AVX-512), as Wasm and as JavaScript. So did 8 runs of up to 150,000 clocks with `STET_CORES` at 1 and 64, and as Wasm. I couldn't try ARM, since this toolchain can't build for it.
- FORMAT.md, by a reader and a writer in Python that follow that page. They agreed with the package both ways on 3,000 lists and 3,000 summaries, with every width of lane.
- 1,600 lists of 1.5 million clocks within README's table that are sparse, skewed or sorted, with up to about 200 clocks outside it. Once pushed, merged or repacked, all were within 22% of the table's words.
- Times and sizes for a few very busy records, for timestamps or any u64 as counters, and for one clock that keeps leaving the lanes.
- Records numbered past 2^31, a reply sent as JSON with the largest u64, and 40 tasks that read one list.
- `stet release`, which passes for the package, and for README's example of batches as a program of its own.

### Bugs
**1. Syncing one record that thousands of copies have written takes minutes, even when nothing is lacking.** Here 5,000 honest devices each write a record once before they first sync.
```stet
var hub = Versions<Int>.new(own_copy: 0, copies: 5000, records: 1)
for device in 0..5000 {
  var store = Versions<Int>.new(own_copy: device, copies: 5000, records: 1)
  store.write(0, [], device)
  _ = hub.receive(store.get(0)[0])  // These take 100 s in all.
}

_ = hub.batch_lacked_by(hub.summary(), 0, cap: 10)  // This takes 113 s, and is empty.
```
- It should take seconds. NOTES.md says that a batch's time goes by the records that it passes, and this passes one. `hub.clocks.compare` on all 25 million pairs of those clocks takes 2.8 s.
- The answer is right, but `lacked_by` took 81 s and the batch 113 s. Nothing is kept between calls, so each sync with a peer that's level costs that until someone settles the conflict.
- `lacked_by` took 0.9 s with 1,000 copies and 17 s with 3,000, and under a millisecond with 100. NOTES.md says that `receive` slows as a record's versions grow, but doesn't say so of finding what's lacking.

### Gaps for the owner to decide
1. **Batches never end if the store grows as fast as they go.** A store has 20 written records, the summary is a new phone's whole one, and the cap is 10. The store adds and writes 10 records after each batch. I stopped it after 100,000 batches. Each batch is what the ticket asks for, but its rule that batches come to an end (rule 12 in NOTES.md) has no such exception. With `summary_of(0, 20)` it ended after 3. Should the rule have one, and README say how to bound a sync?
2. **Two stores that each admit a device give out the same copy number, and an edit is lost.** Each has 2 copies, so `add_copies(1)` returns 2 at both. One new device writes "tea", and the other writes the same record twice. After they sync, "tea" is gone, with no conflict. Likewise `add_records(1)` at two stores gives two unrelated records one number, and they become a conflict. README leaves the numbers to the caller, but doesn't say that the ones that these calls return are only safe if one replica gives them all out.
3. **`swap_remove` on one replica, and then `merge_all`, hides a conflict.** We have [5, 5] and [2, 0], and a peer has [5, 5] and [1, 1], so the second record conflicts. After `swap_remove(0)` and `merge_all(peer)`, that record's clock is [5, 5], which is `:later` than the peer's, and the peer's is added as another record. README says that replicas have to agree on the numbers. Should it say that every replica has to remove a clock before any of them exchange lists again?
4. **A faulty peer's numbers can also stall `compare_all`, or end README's example.** Comparing a million clocks of 8 copies with an empty list of 200,000 copies, which is 1.6 MB, took 82 s on four cores, against 9 ms if it has 8. README has no warning of that. And README's `take_in` ran out of memory on a `Reply` with 2^40 records. The text below it says to set a limit, but the example that callers will copy has none.
5. **A list that's loaded with `set` can stay as large as unpacked counters.** I set 5 million clocks of 8 copies to counters within 100 of 1,700,000,000,000. They took 8 words each, and saved as 320 MB, even after a tick of each. `repack()` brought them to one word. README says in bold to call it, but SPEC.md's "a word or two each" depends on the caller's doing so.
