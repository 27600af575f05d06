// Checks that a call's memory and time go by what it's given, even when one of its numbers is huge.

import laneclocks/versions { Summary, Versions }

data Failed { what: Text }

fn ensure(is_true: Bool, what: Str) {
  if not is_true { fail Failed { what } }
}

fn summarize_a_sparse_store() {
  var store = Versions<Int>.new(own_copy: 0, copies: 3000, records: 50_000_000)
  store.write(7, [], 1)
  bytes = store.summary_of(1, Size.largest()).to_bytes()
  ensure(bytes.size == 24_829, "the summary has the wrong size")

  summary = Summary.from_bytes(bytes)
  ensure(store.lacked_by(summary).is_empty(), "the summary lacks its version")
  store.write(7, store.get(7), 2)
  ensure(store.lacked_by(summary) == store.get(7), "the new version wasn't found")
}

fn main() { summarize_a_sparse_store() }
