// Checks the batches that are found for a summary.

import sim
import tasks
import ../versions { Batch, Version, Versions }

type Store = Versions<Text>

fn written(record: Size) -> Version<Text> {
  Version { record, counters: [0, 1], value: "record {record}" }
}

// A batch of the laptop's writes.
fn writes(records: [Size], next: Size?) -> Batch<Text> {
  Batch { versions: records.map(record => written(record)), next }
}

fn new_phone() -> Store { Store.new(own_copy: 0, copies: 2, records: 10) }

fn new_laptop() -> Store {
  var laptop = Store.new(own_copy: 1, copies: 2, records: 10)
  for record in [1, 2, 5, 6, 9] { laptop.write(record, [], "record {record}") }
  laptop
}

test "each batch carries on from the record after its last" {
  (laptop, summary) = (new_laptop(), new_phone().summary())
  expect laptop.batch_lacked_by(summary, 0, 2) == writes([1, 2], 3)
  expect laptop.batch_lacked_by(summary, 3, 2) == writes([5, 6], 7)
  expect laptop.batch_lacked_by(summary, 7, 2) == writes([9], none)
}

test "a batch that reaches the cap carries on, even if nothing is left" {
  (laptop, summary) = (new_laptop(), new_phone().summary())
  expect laptop.batch_lacked_by(summary, 0, 5) == writes([1, 2, 5, 6, 9], 10)
  expect laptop.batch_lacked_by(summary, 10, 5) == writes([], none)
  expect laptop.batch_lacked_by(summary, 0, each(6, Size.largest()))
    == writes([1, 2, 5, 6, 9], none)
}

test "versions that the peer has don't count towards the cap" {
  var phone = new_phone()
  for record in [2, 5] { _ = phone.receive(written(record)) }
  expect new_laptop().batch_lacked_by(phone.summary(), 0, 2) == writes([1, 6], 7)
}

test "batches keep to the summary's range" {
  (laptop, summary) = (new_laptop(), new_phone().summary_of(2, 6))
  expect laptop.batch_lacked_by(summary, 0, 1) == writes([2], 3)
  expect laptop.batch_lacked_by(summary, 3, 1) == writes([5], 6)
  expect laptop.batch_lacked_by(summary, each(6, 99, Size.largest()), 1) == writes([], none)
}

test "each batch is of the store as it then is" {
  var laptop = new_laptop()
  summary = new_phone().summary()
  expect laptop.batch_lacked_by(summary, 0, 2) == writes([1, 2], 3)
  for record in [0, 4] { laptop.write(record, [], "record {record}") }
  expect laptop.batch_lacked_by(summary, 3, 2) == writes([4, 5], 6)
}

test "a cap of 0 panics" {
  sim.allow_panics(1)
  (laptop, summary, start) = (new_laptop(), new_phone().summary(), each(0, 99))
  expect tasks.isolated(() => laptop.batch_lacked_by(summary, start, 1)) succeeds
  expect tasks.isolated(() => laptop.batch_lacked_by(summary, start, 0)) fails tasks.StopReport {
    reason: :panic,
    ..,
  }
}

fn version(record: Size, counters: [u64]) -> Version<Text> {
  Version { record, counters: copy counters, value: "{record}: {counters}" }
}

fn store_of(held: [Version<Text>]) -> Store {
  var store = new_phone()
  for one in held { _ = store.receive(copy one) }
  store
}

// A record's versions come in no particular order.
fn in_order(batch: Batch<Text>) -> Batch<Text> {
  Batch { ..batch, versions: batch.versions.sorted_by(one => (one.record, one.counters)) }
}

test "of a record's conflicting versions, only those that are lacking count" {
  summary = store_of([version(0, [2, 0])]).summary()
  store = store_of([version(0, [2, 0]), version(0, [1, 1]), version(1, [0, 1])])
  expect store.batch_lacked_by(summary, 0, 1) == Batch { versions: [version(0, [1, 1])], next: 1 }
  expect store.batch_lacked_by(summary, 1, 1) == Batch { versions: [version(1, [0, 1])], next: 2 }
}

test "a record whose versions don't all fit is left to the next batch" {
  held = [version(1, [1, 0]), version(9, [0, 1]), version(9, [1, 0])]
  (store, summary) = (store_of(held), new_phone().summary())
  expect store.batch_lacked_by(summary, 0, 2) == Batch { versions: held[..1], next: 2 }
  expect in_order(store.batch_lacked_by(summary, 2, 2)) == Batch { versions: held[1..], next: 10 }
  expect in_order(store.batch_lacked_by(summary, 0, 3)) == Batch { versions: held, next: 10 }
}

test "a record with more lacking versions than the cap comes whole, in a batch of its own" {
  held = [version(3, [0, 2]), version(3, [1, 1]), version(3, [2, 0]), version(4, [1, 0])]
  batch = store_of(held).batch_lacked_by(new_phone().summary(), 0, each(1, 2))
  expect in_order(batch) == Batch { versions: held[..3], next: 4 }
}
