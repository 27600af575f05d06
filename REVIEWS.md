# Reviews

## 2027-01-07, at 97339a6
I found no wrong verdict, counter, version or batch. There's one bug, which takes an unusually large store, and four gaps for the owner.

### What I tried
All of it was from a program that imports the package.
- README's four examples, which print what they say. Values that are records with a NaN, empty records or `unique`. An importer with its own type of value passed `stet prove` in 84 s.
- About 88,000 random runs of every call that compares or changes `Clocks`, beside plain lists. They had 0 to 257 copies, counters near 0, 2^63 and the largest u64, and lists that were saved, or forged, and then used. 86 of the runs drew sizes up to 150,000 or 700,000 clocks, or at the edge of a segment.
- 1,600 random runs of 2 to 7 stores with different numbers of records and copies, beside a model. They covered pieces, batches with caps of 1 to 12, forged summaries and the values that `receive` returns.
- 225 lists of 1.5 million clocks that fill the lanes of README's table, with one clock in 1,000 outside them, near or far. All stayed within 30% of the fewest words, whether pushed, merged or repacked.
- Times for tiny lists, for up to 10,000 copies, and for 500 copies that join a store one at a time. None took over 2 s.
- The memory for reading 80 MB of forged bytes, which was at most 4.7 times their size.

### Bugs
**1. `summary_of` runs out of memory on a large store with few versions, though the whole summary is tiny.**
```stet
var store = Versions<Int>.new(own_copy: 0, copies: 3000, records: 50_000_000)
store.write(7, [], 1)
_ = store.summary().to_bytes()                      // This works, and gives 24,829 bytes.
_ = store.summary_of(1, Size.largest()).to_bytes()  // This ends the program.
```
- The right answer is a summary with the same one clock. README allows any range, and a piece has no more in it than the whole summary does.
- The program ended with "The program ran out of memory" and exit code 102, on a machine with 24 GB.
- It takes both many records and many copies. With 1,000 versions, a piece that leaves out only record 0 worked for 20 million records of 1,000 copies, and for 200 million of 100.

### Gaps for the owner to decide
README.md or NOTES.md names or allows each of these, but each can hurt a user.
1. **A replica that's restored from a backup loses an edit, with no warning.** A phone writes "one", is backed up, writes "two" and syncs with a laptop. It's restored with the same `own_copy`, and writes "three". Both now have the clock [2, 0], so a sync sends nothing either way, and they keep different values. The laptop's next write replaces "three", which it never saw. README says to take a new copy number, but nothing tells a replica that it has lost writes. Should it also say to save each write before sending it, and to take a new number after any restore?
2. **A peer's small list can end the program in `merge_all`.** The bytes of `Clocks.new(copies: 20_000)` are 160 KB. Merging that empty list into a million clocks of 8 copies took them from 8 MB to 5 GB, and copies are never removed. With 200,000 copies, or 1.6 MB, the program ran out of memory. README tells callers to limit a summary's numbers, but gives no such warning for a list. Should `merge_all` have a limit, or README a warning?
3. **`write` replaces a version with no edits, even if the writer hasn't seen it.** Get an empty record, receive a starting value with the counters [0, 0], and write with what you got. The write succeeds, and the starting value is gone. SPEC.md allows that, but README's section on versions says that `write` fails "if another has arrived since".
4. **A faulty peer can block a record, or defeat the cap.** After one version with the largest u64 as this copy's counter, writing that record fails with `:counter_full`. And 20,000 conflicting versions of one record took 2.5 s to receive, and then came as one batch of 20,000 for a cap of 10. That last part is the open question in NOTES.md.
