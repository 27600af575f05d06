// Checks the batches that are found for a summary.

import random { Rng }
import sim
import tasks
import ../versions { Batch, Summary, Version }
import ./samples
import ./stores { Store, held_by, receive_all, store_of, version }

fn written(record: Size) -> Version<Text> { version(record, [0, 1], "record {record}") }

// A batch of the laptop's writes.
fn writes(records: [Size], next: Size?) -> Batch<Text> {
  Batch { versions: records.map(record => written(record)), next }
}

fn new_phone() -> Store { Store.new(own_copy: 0, copies: 2, records: 10) }

fn new_laptop() -> Store {
  var laptop = Store.new(own_copy: 1, copies: 2, records: 10)
  for record in [1, 2, 5, 6, 9] { laptop.write(record, [], "record {record}") }
  laptop
}

test "each batch carries on from the record after its last" {
  (laptop, summary) = (new_laptop(), new_phone().summary())
  expect laptop.batch_lacked_by(summary, 0, 2) == writes([1, 2], 3)
  expect laptop.batch_lacked_by(summary, 3, 2) == writes([5, 6], 7)
  expect laptop.batch_lacked_by(summary, 7, 2) == writes([9], none)
}

test "a batch that reaches the cap carries on, even if nothing is left" {
  (laptop, summary) = (new_laptop(), new_phone().summary())
  expect laptop.batch_lacked_by(summary, 0, 5) == writes([1, 2, 5, 6, 9], 10)
  expect laptop.batch_lacked_by(summary, 10, 5) == writes([], none)
  expect laptop.batch_lacked_by(summary, 0, each(6, Size.largest()))
    == writes([1, 2, 5, 6, 9], none)
}

test "versions that the peer has don't count towards the cap" {
  var phone = new_phone()
  for record in [2, 5] { _ = phone.receive(written(record)) }
  expect new_laptop().batch_lacked_by(phone.summary(), 0, 2) == writes([1, 6], 7)
}

test "batches keep to the summary's range" {
  (laptop, summary) = (new_laptop(), new_phone().summary_of(2, 6))
  expect laptop.batch_lacked_by(summary, 0, 1) == writes([2], 3)
  expect laptop.batch_lacked_by(summary, 3, 1) == writes([5], 6)
  expect laptop.batch_lacked_by(summary, each(6, 99, Size.largest()), 1) == writes([], none)
}

test "each batch is of the store as it then is" {
  var laptop = new_laptop()
  summary = new_phone().summary()
  expect laptop.batch_lacked_by(summary, 0, 2) == writes([1, 2], 3)
  for record in [0, 4] { laptop.write(record, [], "record {record}") }
  expect laptop.batch_lacked_by(summary, 3, 2) == writes([4, 5], 6)
}

test "a sync that's bounded as README shows ends, though the store grows as fast as it goes" {
  var laptop = Store.new(own_copy: 1, copies: 2, records: 20), batches = List<Batch<Text>>()
  for record in 0..20 { laptop.write(record, [], "record {record}") }

  (summary, records_at_first) = (new_phone().summary(), laptop.records())
  var next: Size? = 0
  while next is some(start) and start < records_at_first {
    batch = laptop.batch_lacked_by(summary, start, cap: 10)
    next = batch.next
    batches.push(batch)

    first = laptop.add_records(10)
    for record in first..first + 10 { laptop.write(record, [], "record {record}") }
  }

  records: List<Size> = List.filled_by(20, record => record)
  expect batches == [writes(records[..10], 10), writes(records[10..], 20)]
}

test "a cap of 0 panics" {
  sim.allow_panics(1)
  (laptop, summary, start) = (new_laptop(), new_phone().summary(), each(0, 99))
  expect tasks.isolated(() => laptop.batch_lacked_by(summary, start, 1)) succeeds
  expect tasks.isolated(() => laptop.batch_lacked_by(summary, start, 0)) fails tasks.StopReport {
    reason: :panic,
    ..,
  }
}

// A record's versions come in no particular order.
fn in_order(batch: Batch<Text>) -> Batch<Text> {
  Batch { ..batch, versions: stores.in_order(batch.versions) }
}

test "of a record's conflicting versions, only those that are lacking count" {
  summary = store_of(0, 2, 10, [version(0, [2, 0])]).summary()
  store = store_of(0, 2, 10, [version(0, [2, 0]), version(0, [1, 1]), version(1, [0, 1])])
  expect store.batch_lacked_by(summary, 0, 1) == Batch { versions: [version(0, [1, 1])], next: 1 }
  expect store.batch_lacked_by(summary, 1, 1) == Batch { versions: [version(1, [0, 1])], next: 2 }
}

test "a record whose versions don't all fit is left to the next batch" {
  held = [version(1, [1, 0]), version(9, [0, 1]), version(9, [1, 0])]
  (store, summary) = (store_of(0, 2, 10, held), new_phone().summary())
  expect store.batch_lacked_by(summary, 0, 2) == Batch { versions: held[..1], next: 2 }
  expect in_order(store.batch_lacked_by(summary, 2, 2)) == Batch { versions: held[1..], next: 10 }
  expect in_order(store.batch_lacked_by(summary, 0, 3)) == Batch { versions: held, next: 10 }
}

test "a record with more lacking versions than the cap comes whole, in a batch of its own" {
  held = [version(3, [0, 2]), version(3, [1, 1]), version(3, [2, 0]), version(4, [1, 0])]
  batch = store_of(0, 2, 10, held).batch_lacked_by(new_phone().summary(), 0, each(1, 2))
  expect in_order(batch) == Batch { versions: held[..3], next: 4 }
}

test "a hub sends one record's three conflicting writes at a time, under a cap of 4" {
  var hub = Store.new(own_copy: 0, copies: 4, records: 2)
  for own_copy in 1..=3 {
    var device = Store.new(own_copy, copies: 4, records: 2)
    for record in 0..2 { device.write(record, [], "by {own_copy}") }
    receive_all(edit hub, held_by(device))
  }

  (summary, held) = (Store.new(own_copy: 1, copies: 4, records: 2).summary(), held_by(hub))
  expect held.map(one => one.record) == [0, 0, 0, 1, 1, 1]
  expect in_order(hub.batch_lacked_by(summary, 0, 4)) == Batch { versions: held[..3], next: 1 }
  expect in_order(hub.batch_lacked_by(summary, 1, 4)) == Batch { versions: held[3..], next: none }
}

// Works a batch out from plain lists of counters. `peer` is the store that the summary was made of.
fn plain_batch(store: Store, peer: Store, summary: Summary, start: Size, cap: Size) -> Batch<Text> {
  lacking = stores.plain_lacking(store, peer, summary).filter(one => one.record >= start)
  if lacking.size < cap { return Batch { versions: lacking, next: none } }
  first_left_out = lacking.get(cap)?.record else Size.largest()
  whole = lacking.filter(one => one.record < first_left_out or one.record == lacking[0].record)
  Batch { versions: whole, next: whole[whole.size - 1].record + 1 }
}

fn any_cap(edit rng: Rng) -> Size { 1 + rng.below([2, 8, 100][rng.below(3)]) }

test "a batch is the one that plain lists give" (seed: u32) {
  var rng = random.new(seed)
  [store, peer] = stores.any_pair(samples.any_crowd(edit rng), edit rng)
  for asker in [peer, new_phone()] {
    summary = stores.any_summary(asker, edit rng)
    for _ in 0..8 {
      (start, cap) = (rng.below(store.records() + 2), any_cap(edit rng))
      batch = store.batch_lacked_by(summary, start, cap)
      expect in_order(batch) == plain_batch(store, asker, summary, start, cap)
      expect batch.versions.map(one => one.record).is_sorted()
    }
  }
}

test "batches end, repeat nothing and lose nothing, even while the store changes" (seed: u32) {
  var rng = random.new(seed)
  crowd = samples.any_crowd(edit rng)
  var store = copy stores.any_pair(crowd, edit rng)[0], sent = List<Version<Text>>()
  var peer = Store.new(0, store.clocks.copies(), store.records())
  receive_all(edit peer, held_by(store).filter(_ => rng.below(2) == 0))
  summary = stores.any_summary(peer, edit rng)
  (at_first, is_changing) = (stores.covered_by(summary, store), rng.below(2) == 0)
  all_at_once = store.lacked_by(summary)

  var next: Size? = 0
  while next is some(start) {
    batch = store.batch_lacked_by(summary, start, any_cap(edit rng))
    if batch.next is some(later) { expect start < later <= store.records() }
    for one in batch.versions {
      expect not sent.has(one)
      sent.push(one)
    }

    next = batch.next
    if is_changing {
      _ = store.receive(stores.any_version(store, crowd, edit rng))
    }
  }

  if not is_changing { expect sent == all_at_once }
  receive_all(edit peer, sent)
  for one in at_first { expect peer.receive(copy one) is :known }
}
