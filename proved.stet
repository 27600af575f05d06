// Rules about several calls, in a caller's words. Each function makes the real calls, and is proved
// to return true. They use only what the package offers, so they also check that its claims add up.

import ./laneclocks { Clocks, Verdict }
import ./packing/frames { is_damaged }
import ./versions { Summary, Version, Versions }

// Moving the base or changing the lanes never changes a verdict.
pub fn repacking_keeps_verdicts(edit clocks: Clocks, a: Size, b: Size) -> Bool {
  claim result

  before = clocks.compare(a, b)
  clocks.repack()
  clocks.compare(a, b) == before
}

pub fn adding_copies_keeps_verdicts(edit clocks: Clocks, a: Size, b: Size, count: Size) -> Bool {
  claim result

  before = clocks.compare(a, b)
  _ = clocks.add_copies(count)
  clocks.compare(a, b) == before
}

// A peer that's sent a clock's counters comes to the verdict that the list does.
pub fn sent_counters_keep_verdicts(clocks: Clocks, a: Size, b: Size) -> Bool {
  claim result

  clocks.compare_to(a, clocks.counters(b)) == clocks.compare(a, b)
}

// An edit is never mistaken for what came before it.
pub fn a_tick_is_later(edit clocks: Clocks, clock: Size, copy_number: Size) -> Bool {
  claim if succeeds { result }

  before = clocks.counters(clock)
  clocks.tick(clock, copy_number)

  clocks.compare_to(clock, before) == :later
}

// A replica that has merged in a peer's list lacks none of its edits.
pub fn a_merged_list_lacks_nothing(edit ours: Clocks, theirs: Clocks, clock: Size) -> Bool {
  claim result

  ours.merge_all(theirs)
  ours.compare_all(theirs)[clock] is :equal | :later
}

// A list's bytes can always be read, and it comes back with every counter.
pub fn a_list_comes_back(clocks: Clocks) -> ProofOnly<Bool> {
  claim succeeds and result

  back = Clocks.from_bytes(clocks.to_bytes())
  proof_only(back.is_like(clocks))
}

pub fn a_damaged_list_is_refused(clocks: Clocks, bad: [u8]) -> ProofOnly<Bool> {
  claim if succeeds { result }

  good = clocks.to_bytes()
  _ = Clocks.from_bytes(bad)
  proof if is_damaged(bad, good) { frames.damage_shows(bad, good, :clocks, :clocks) }
  proof_only(not is_damaged(bad, good))
}

// A message that comes twice is only taken once.
pub fn a_repeat_is_known(edit store: Versions<Text>, version: Version<Text>) -> Bool {
  claim if succeeds { result }

  _ = store.receive(version)
  store.receive(version) is :known
}

// A summary's bytes can always be read, and it comes back saying just the same.
pub fn a_summary_comes_back(summary: Summary) -> ProofOnly<Bool> {
  claim succeeds and result

  back = Summary.from_bytes(summary.to_bytes())
  proof_only(back.is_like(summary))
}

pub fn a_damaged_summary_is_refused(summary: Summary, bad: [u8]) -> ProofOnly<Bool> {
  claim if succeeds { result }

  good = summary.to_bytes()
  _ = Summary.from_bytes(bad)
  proof if is_damaged(bad, good) { frames.damage_shows(bad, good, :summary, :summary) }
  proof_only(not is_damaged(bad, good))
}

pub fn nothing_is_read_as_both_kinds(bytes: [u8]) {
  claim fails

  _ = Clocks.from_bytes(bytes)
  _ = Summary.from_bytes(bytes)
  proof frames.kinds_differ(bytes)
}

// A summary that has been to bytes and back is still its store's.
fn sent_summary(store: Versions<Text>, start: Size, end: Size) -> Summary {
  claim succeeds and result.start == start and result.end == end and result.is_of(store)

  made = store.summary_of(start, end)
  arrived = Summary.from_bytes(made.to_bytes())
  proof versions.like_summaries_agree(arrived, made, store)
  arrived
}

// Nothing is found that the summary's store already included.
pub fn what_is_found_is_new(
  ours: Versions<Text>,
  edit theirs: Versions<Text>,
  start: Size,
  end: Size,
  n: Size,
) -> Bool {
  claim if succeeds { result }

  summary = sent_summary(theirs, start, end)
  version = copy ours.lacked_by(summary)[n]
  proof versions.lacking_means_unknown(summary, theirs, ours, version)
  theirs.receive(version) is :kept(_)
}

// Sending a version that wasn't found would change nothing, whatever the summary's store has done
// since. The claim under Versions says that every call keeps `has_lost_nothing`.
pub fn what_is_not_found_is_known(
  ours: Versions<Text>,
  earlier: Versions<Text>,
  edit theirs: Versions<Text>,
  start: Size,
  end: Size,
  record: Size,
  n: Size,
) -> ProofOnly<Bool> {
  require start <= record < end

  claim succeeds and result

  spec has_lost_nothing = every was in 0..earlier.clocks.size {
    any entry in 0..theirs.clocks.size { theirs.supersedes(entry, earlier, was) }
  }

  summary = sent_summary(earlier, start, end)
  found = ours.lacked_by(summary)
  version = copy ours.get(record)[n]
  spec is_found = any one in found {
    any entry in 0..ours.clocks.size {
      ours.is_version(entry, one) and ours.is_version(entry, version)
    }
  }

  proof versions.lacking_means_unknown(summary, earlier, ours, version)
  proof if has_lost_nothing and not is_found {
    versions.known_stays_known(theirs, earlier, version)
  }

  is_known = (theirs.receive(version) is :known) catch _ { false }
  proof_only(if has_lost_nothing { is_found or is_known })
}

// A batch has nothing that the summary's store already included.
pub fn what_is_in_a_batch_is_new(
  ours: Versions<Text>,
  edit theirs: Versions<Text>,
  start: Size,
  end: Size,
  from: Size,
  cap: Size,
  n: Size,
) -> Bool {
  claim if succeeds { result }

  summary = sent_summary(theirs, start, end)
  version = copy ours.batch_lacked_by(summary, from, cap).versions[n]
  proof versions.lacking_means_unknown(summary, theirs, ours, version)
  theirs.receive(version) is :kept(_)
}

// No record is in two batches, so no version is, however the store has changed between them.
// `from` is where the earlier batch said to carry on, or any record after that.
pub fn later_batches_repeat_nothing(
  earlier: Versions<Text>,
  later: Versions<Text>,
  summary: Summary,
  start: Size,
  from: Size,
  cap: Size,
) -> ProofOnly<Bool> {
  claim result

  first = earlier.batch_lacked_by(summary, start, cap)
  second = later.batch_lacked_by(summary, from, cap)
  proof_only(
    if first.next is some(next) and next <= from {
      every a in first.versions {
        every b in second.versions { a.record < b.record }
      }
    }
  )
}

// Going through a store takes at most one batch more than it has records, and no version that the
// peer lacks falls between two of them.
pub fn batches_end_and_miss_nothing(
  store: Versions<Text>,
  summary: Summary,
  cap: Size,
  entry: Size,
) -> ProofOnly<Bool> {
  require entry < store.clocks.size

  claim result

  var next: Size? = 0, batch_count = 0
  spec var is_sent = false
  while next is some(start) {
    invariant if next is some(from) {
      batch_count <= from <= store.records()
    } else {
      batch_count <= store.records() + 1
    }

    invariant is_sent or not summary.lacks(store, entry) or store.is_to_come(entry, next)

    batch = store.batch_lacked_by(summary, start, cap)
    spec is_sent = is_sent or any one in batch.versions { store.is_version(entry, one) }
    (next, batch_count) = (batch.next, batch_count + 1)
  }

  proof_only(batch_count <= store.records() + 1 and (is_sent or not summary.lacks(store, entry)))
}
