# Notes

## Open questions
None.

## What must always hold
1. Every verdict of earlier, later, equal or conflicting is the one that unpacked counters would give. Moving the base, widening the lanes or adding a copy never changes a counter, so it never changes a verdict.
2. A merged clock has every edit of both clocks, and no edit that neither had.
3. A version is discarded only when another that's kept includes all of its edits. A write replaces it only if the writer has seen it, or has seen one that includes it.
4. A counter never wraps around or spills into its neighbor, and a change that's refused changes nothing.
5. Millions of clocks take a word or two each, within README's table, even if a few are far ahead or far behind, and whether they were pushed, set or merged in.
6. A store that receives what was found for its summary, at once or in batches, holds just what it would if it had been sent every version of those records, even if it has written or received since.
7. What's found for a summary, at once or in a batch, has only versions that its store lacked, and asking changes nothing.
8. Going through a store in batches comes to an end if the store stops adding records, or the summary's range ends. No version comes twice.
9. Clocks that go to bytes and back keep every counter, and later releases still read the bytes.
10. No bytes, even forged ones, cause a panic, take memory far beyond their own size, or give a list or a summary that breaks these rules.
11. The memory for a summary, and the time to compare two lists, go by what they hold.

## Other rules
### Clocks
- A list of counters may be shorter than the number of copies, and the missing ones are 0. It may be longer if the extra ones are 0. `compare_to` accepts any list.
- In `compare_all` and `merge_all`, a clock or a copy that one list lacks has no edits, and `compare_all` returns a verdict for each clock of the longer list.
- Lanes widen only when that's cheaper than keeping the clocks that don't fit unpacked.
- The base moves back as well as forward, if enough older clocks arrive. Where a full lane would pass the largest u64, it's lower than the oldest clock.
- A list shrinks by itself as a load ends only if it has 524,288 clocks or more, and takes over two words a clock. A shorter one keeps lanes that are wide enough for both the old counters and the new until `repack()`.
- An automatic repack may do a little worse than `repack()`. With over 16,384 clocks it chooses from a sample, so a few more may stay unpacked. With under 65,536, or once unpacked clocks have piled up, a few that are only just past the lanes may widen them.
- In a list of 65,536 clocks or more, `base`, `lane_bits()` and `words_used()` may not show the effect of up to 256 ticks until the next `repack()` or `merge_all`. Counters and verdicts always do.

### Versions
- Two versions of a record with equal clocks are the same version, whatever their values, so the first to arrive stays.
- `write` panics if it's given a version of another record.
- Receiving all of a record's conflicting versions, and finding which of them a peer lacks, each take at most about five times as long as comparing every pair of their clocks.

### Bytes and summaries
- For a million clocks or more, a list's bytes take at most 5% more than its words in use. For a million records or more, nearly all with one version, a summary's bytes take at most a quarter more than its clocks' words.
- A list that's read back has the base and the lanes that it was saved with, and isn't repacked until it's changed. Its unpacked clocks count towards that, so one with many may be repacked by its first change that adds another.
- A range of records that ends before it starts is empty, and the time to summarize a range goes by the records in it.
