# Notes

## Open questions
- **How many copies is "a word or two" for?** The spec doesn't say, and no packing can promise it for any number of copies, or for counters that are far apart. Here it holds while the counters of most clocks are close enough to the base to fit two words of lanes, as with 8 copies within 32,767 edits, or 16 within 127. Past that a clock takes more words, and nothing is refused.
- **Should one unusual clock widen everyone's lanes?** The spec says that lanes widen "when needed". Here that means when it's cheaper than keeping the few clocks that don't fit unpacked, so that one busy or forgotten record can't multiply the size of millions.
- **Should the lanes narrow by themselves once clocks have caught up?** Here the caller has to call `repack()`. Until then, the lanes stay wide enough for both the old counters and the new: a store of 8 copies that catches up on 100,000 edits, a record at a time, is left at 3 words for each clock where 1 would do. The alternative is to count changes and look again every so often, which adds work to every change, and pauses that the caller didn't ask for.
- **Are peers trusted?** Here they are. Honest replicas give a record at most one version for each copy, but `receive` sets no limit, and its time grows with their number: 20,000 for one record take 3 s in all. A peer that sends the largest u64 as this copy's counter also stops this copy from ever writing that record. The alternative is to refuse such versions.

## What must always hold
1. Every verdict of earlier, later, equal or conflicting is the one that unpacked counters would give.
2. Moving the base, widening the lanes or adding a copy never changes a counter, so it never changes a verdict.
3. A merged clock has every edit of both clocks, and no edit that neither had.
4. A version is discarded only when another that's kept includes all of its edits.
5. A counter never wraps around or spills into its neighbor, and a change that's refused changes nothing.
6. Millions of clocks take a word or two each, even if a few are far ahead or far behind.

## Other rules
- A list of counters may be shorter than the number of copies, and the missing ones are 0. It may be longer if the extra ones are 0. `compare_to` accepts any list.
- In `compare_all` and `merge_all`, a clock or a copy that one list lacks has no edits. `compare_all` returns a verdict for each clock of the longer list, and `merge_all` adds the clocks and copies that only the other list has.
- The base moves back as well as forward, if enough older clocks arrive.
- An automatic repack of over 16,384 clocks chooses the base and the lanes from a sample, so a few more may stay unpacked than after `repack()`.
- A few clocks that are only just past the lanes may widen them in an automatic repack, if the list has under 65,536 clocks or its unpacked clocks have piled up. `repack()` narrows them again.
- Where a full lane would pass the largest u64, the base is lower than the oldest clock.
- In a list of 65,536 clocks or more, `base`, `lane_bits()` and `words_used()` may not show the effect of up to 256 ticks until the next `repack()` or `merge_all`. Counters and verdicts always do.
- Copies and records are never removed.
- Two versions of a record with equal clocks are the same version, whatever their values, so the first to arrive stays.
- `receive` fails with `UnknownRecord` for a record that hasn't been added, and changes nothing.
- `write` panics if it's given a version of another record.
