# Notes

## Open questions
None.

## What must always hold
1. Every verdict of earlier, later, equal or conflicting is the one that unpacked counters would give.
2. Moving the base, widening the lanes or adding a copy never changes a counter, so it never changes a verdict.
3. A merged clock has every edit of both clocks, and no edit that neither had.
4. A version is discarded only when another that's kept includes all of its edits.
5. A counter never wraps around or spills into its neighbor, and a change that's refused changes nothing.
6. Millions of clocks take a word or two each, within README's table, even if a few are far ahead or far behind, and whether they were pushed, set or merged in.
7. A store that receives what was found for its summary, at once or in batches, holds just what it would if it had been sent every version of those records, even if it has written or received since.
8. Nothing is found that the summary's store already included.
9. Clocks that go to bytes and back keep every counter, and later releases still read the bytes.
10. No bytes, even forged ones, cause a panic, take memory far beyond their own size, or give a list or a summary that breaks these rules.
11. A batch has only versions that the peer lacks, and asking for one changes nothing.
12. Going through a store in batches comes to an end if the store stops adding records, or the summary's range ends. No version comes twice.
13. A write replaces a version only if the writer has seen it, or has seen one that includes it.
14. The memory for a summary, and the time to compare two lists, go by what they hold.

## Other rules
- Past README's table, a clock takes more words, and nothing is refused.
- Lanes widen only when that's cheaper than keeping the clocks that don't fit unpacked, so one busy or forgotten record can't multiply the size of millions.
- A list of 524,288 clocks or more that takes over two words a clock repacks by itself, as sets and merges replace the last of the clocks that kept it from fitting two. That may leave up to a quarter more in unpacked clocks, and partway through a load it may be as large as unpacked counters.
- Any other narrowing is left to the caller, as for a shorter list, for clocks that draw together by ticks, or from two words to one. Until `repack()`, the lanes stay wide enough for both the old counters and the new.
- The versions that peers send are trusted. `receive` sets no limit on how many a record has, and its time grows with their number. A peer that sends the largest u64 as this copy's counter stops this copy from writing that record.
- Receiving all of a record's conflicting versions, and finding which of them a peer lacks, each take at most about five times as long as comparing every pair of their clocks.
- A list of counters may be shorter than the number of copies, and the missing ones are 0. It may be longer if the extra ones are 0. `compare_to` accepts any list.
- In `compare_all` and `merge_all`, a clock or a copy that one list lacks has no edits. `compare_all` returns a verdict for each clock of the longer list, and `merge_all` adds the clocks and copies that only the other list has.
- The base moves back as well as forward, if enough older clocks arrive.
- An automatic repack of over 16,384 clocks chooses the base and the lanes from a sample, so a few more may stay unpacked than after `repack()`.
- A few clocks that are only just past the lanes may widen them in an automatic repack, if the list has under 65,536 clocks or its unpacked clocks have piled up. `repack()` narrows them again.
- Where a full lane would pass the largest u64, the base is lower than the oldest clock.
- In a list of 65,536 clocks or more, `base`, `lane_bits()` and `words_used()` may not show the effect of up to 256 ticks until the next `repack()` or `merge_all`. Counters and verdicts always do.
- Copies and records are never removed.
- Two versions of a record with equal clocks are the same version, whatever their values, so the first to arrive stays.
- `receive` fails with `UnknownRecord` for a record that hasn't been added, and changes nothing.
- A version is unseen unless a single one of those given to `write` includes it, even if several have all of its edits between them. So one with no edits is unseen just when `write` is given none.
- `write` panics if it's given a version of another record.
- For a million clocks or more, a list's bytes take at most 5% more than its words in use.
- For a million records or more, nearly all with one version, a summary's bytes take at most a quarter more than its clocks' words. A piece's time goes by the records in it.
- A summary covers its records even if its store hasn't added them. A range that ends before it starts is empty.
- A peer lacks a version unless one of its own versions of that record includes it. So a version with no edits is found only if the peer has no version of its record.
- A batch never splits a record. It stops short of one whose lacking versions don't all fit, and leaves it to the next batch. If that's the first record with anything to send, the batch is all of that record's lacking versions, and is over the cap.
- A batch that reaches the cap, or stops short of a record that doesn't fit, carries on from the record after its last version's, even if the next batch will be empty. Any other says that there's no more.
- A batch's start that's before the summary's range counts as the start of that range. One past the range, or past the store's last record, gives an empty batch and no more. A cap of 0 panics.
- Each batch is of the store as it then is, so a change to a record that's been passed waits for the next sync.
- A batch's time goes by the records that it passes, and not by the whole store or the whole summary.
- A summary's number of records isn't checked, since a piece can't show it. A caller that doesn't trust a peer has to limit it before adding them.
- A list that's read back has the base and the lanes that it was saved with, and isn't repacked until it's changed. Its unpacked clocks count towards that, so one with many may be repacked by its first change that adds another.
- Reading refuses bytes that are cut short, have more at the end, have a byte changed, are of the other kind or are in an unknown format.
