// Checks the calls that panic, each beside one that's just within bounds.

import sim
import tasks
import ../laneclocks { Clocks }
import ./stores { Store }

fn panics<E: Copy>(call: concurrent fn() fails E) -> Bool fails E {
  sim.allow_panics(1)
  tasks.isolated(call) catch tasks.StopReport(report) { return report.reason == :panic }
  false
}

test "a copy that a list doesn't have panics" {
  (clocks, number) = (Clocks.new(copies: 3, size: 2), each(2, 3))
  expect panics(() => { _ = clocks.counter(0, number) }) == (number == 3)
}

test "a clock that a list doesn't have panics" {
  (clocks, clock) = (Clocks.new(copies: 3, size: 2), each(1, 2))
  expect panics(() => { _ = clocks.compare(0, clock) }) == (clock == 2)
  expect panics(() => {
    var ticked = copy clocks
    ticked.tick(clock, 0)
  }) == (clock == 2)
}

fn new_store() -> Store {
  var store = Store.new(own_copy: 0, copies: 2, records: 2)
  store.write(1, [], "tea")
  store
}

test "getting a record that a store doesn't have panics" {
  (store, record) = (new_store(), each(1, 2))
  expect panics(() => { _ = store.get(record) }) == (record == 2)
}

test "a write panics if it has seen another record's versions" {
  record = each(1, 0)
  expect panics(() => {
    var store = new_store()
    store.write(record, store.get(1), "jam")
  }) == (record == 0)
}

test "making a store panics if its own copy isn't one of the copies" {
  own_copy = each(1, 2)
  expect panics(() => { _ = Store.new(own_copy, copies: 2, records: 2) }) == (own_copy == 2)
}
