// Rules about several calls, in a caller's words. Each function makes the real calls, and is proved
// to return true. They use only what the package offers, so they also check that its claims add up.

import ./laneclocks { Clocks, Verdict }
import ./packing/frames { is_damaged }
import ./versions { Version, Versions }

// Moving the base or changing the lanes never changes a verdict.
pub fn repacking_keeps_verdicts(edit clocks: Clocks, a: Size, b: Size) -> Bool {
  claim result

  before = clocks.compare(a, b)
  clocks.repack()
  clocks.compare(a, b) == before
}

pub fn adding_copies_keeps_verdicts(edit clocks: Clocks, a: Size, b: Size, count: Size) -> Bool {
  claim result

  before = clocks.compare(a, b)
  _ = clocks.add_copies(count)
  clocks.compare(a, b) == before
}

// A peer that's sent a clock's counters comes to the verdict that the list does.
pub fn sent_counters_keep_verdicts(clocks: Clocks, a: Size, b: Size) -> Bool {
  claim result

  clocks.compare_to(a, clocks.counters(b)) == clocks.compare(a, b)
}

// An edit is never mistaken for what came before it.
pub fn a_tick_is_later(edit clocks: Clocks, clock: Size, copy_number: Size) -> Bool {
  claim if succeeds { result }

  before = clocks.counters(clock)
  clocks.tick(clock, copy_number)

  clocks.compare_to(clock, before) == :later
}

// A replica that has merged in a peer's list lacks none of its edits.
pub fn a_merged_list_lacks_nothing(edit ours: Clocks, theirs: Clocks, clock: Size) -> Bool {
  claim result

  ours.merge_all(theirs)
  ours.compare_all(theirs)[clock] is :equal | :later
}

// A list's bytes can always be read, and it comes back with every counter.
pub fn a_list_comes_back(clocks: Clocks) -> ProofOnly<Bool> {
  claim succeeds and result

  back = Clocks.from_bytes(clocks.to_bytes())
  proof_only(back.is_like(clocks))
}

pub fn a_damaged_list_is_refused(clocks: Clocks, bad: [u8]) -> ProofOnly<Bool> {
  claim if succeeds { result }

  good = clocks.to_bytes()
  _ = Clocks.from_bytes(bad)
  proof if is_damaged(bad, good) { frames.damage_shows(bad, good, :clocks, :clocks) }
  proof_only(not is_damaged(bad, good))
}

// A message that comes twice is only taken once.
pub fn a_repeat_is_known(edit store: Versions<Text>, version: Version<Text>) -> Bool {
  claim if succeeds { result }

  _ = store.receive(version)
  store.receive(version) is :known
}
