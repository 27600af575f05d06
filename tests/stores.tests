// Makes stores and summaries for the tests of syncing.

import random { Rng }
import ../versions { Summary, Version, Versions }
import ./plain
import ./samples { Crowd }

pub type Store = Versions<Text>

// Unless it's given one, a version's value is its clock, so that equal versions have equal values.
pub fn version(record: Size, counters: [u64], value: Str? = none) -> Version<Text> {
  Version { record, counters: copy counters, value: value else "{record}: {counters}" }
}

pub fn store_of(own_copy: Size, copies: Size, records: Size, held: [Version<Text>]) -> Store {
  var store = Store.new(own_copy, copies, records)
  receive_all(edit store, held)
  store
}

pub fn receive_all(edit store: Store, sent: [Version<Text>]) {
  for one in sent { _ = store.receive(copy one) }
}

pub fn in_order(all: [Version<Text>]) -> List<Version<Text>> {
  all.sorted_by(one => (one.record, one.counters))
}

pub fn held_by(store: Store) -> List<Version<Text>> {
  in_order(List.filled_by(store.records(), record => store.get(record)).flatten())
}

pub fn any_version(store: Store, crowd: Crowd, edit rng: Rng) -> Version<Text> {
  copies = store.clocks.copies()
  version(rng.below(store.records()), crowd.any_clock(edit rng, copies))
}

// The two have much in common, but may differ in their records, copies, bases and lanes.
pub fn any_pair(crowd: Crowd, edit rng: Rng) -> [Store; 2] {
  var common = Store.new(0, samples.any_copies(edit rng), 1 + rng.below(any_record_limit(edit rng)))
  for _ in 0..rng.below(300) { _ = common.receive(any_version(common, crowd, edit rng)) }

  var pair = [common, common]
  for edit store in pair {
    if rng.below(4) == 0 { _ = store.add_copies(1 + rng.below(3)) }
    if rng.below(4) == 0 { _ = store.add_records(1 + rng.below(3)) }
    for _ in 0..rng.below(20) { _ = store.receive(any_version(store, crowd, edit rng)) }
    if rng.below(4) == 0 { store.repack() }
  }

  pair
}

fn any_record_limit(edit rng: Rng) -> Size { [4, 40, 2000][rng.below(3)] }

pub fn any_summary(store: Store, edit rng: Rng) -> Summary {
  if rng.below(2) == 0 { return store.summary() }
  start = rng.below(store.records() + 2)
  store.summary_of(start, start + rng.below(store.records() + 4))
}

pub fn covered_by(summary: Summary, store: Store) -> List<Version<Text>> {
  held_by(store).filter(one => summary.start <= one.record < summary.end)
}

// Works out from plain lists of counters what a peer lacks, of the records that its summary covers.
pub fn plain_lacking(store: Store, peer: Store, summary: Summary) -> List<Version<Text>> {
  covered_by(summary, store).filter(ours => {
    ours.record >= peer.records()
      or not peer.get(ours.record).any(theirs => plain.includes(theirs.counters, ours.counters))
  })
}
