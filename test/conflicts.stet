// Syncs one record that thousands of devices have written, and checks that it takes no more than
// five times as long as comparing every pair of their clocks.

import laneclocks { Clocks }
import laneclocks/versions { Batch, Version, Versions }

data Failed { what: Text }

fn ensure(is_true: Bool, what: Str) {
  if not is_true { fail Failed { what } }
}

fn time_of<E>(work: fn() fails E) -> Duration fails E {
  start = Clock.monotonic()
  work()
  Clock.monotonic() - start
}

fn time_for_pairs(clocks: Clocks) -> Duration {
  time_of(() => {
    var conflicts = 0
    for a in 0..clocks.size {
      for b in 0..clocks.size { conflicts += Int(clocks.compare(a, b) == :conflicting) }
    }

    ensure(conflicts == clocks.size * (clocks.size - 1), "two versions don't conflict")
  })
}

fn ensure_quick(what: Str, time: Duration, pairs: Duration) {
  Console.print("{what} took {time}, against {pairs} for every pair")
  ensure(time <= pairs * 5, "{what} is too slow")
}

fn receive_all(edit store: Versions<Int>, sent: [Version<Int>]) {
  for version in sent {
    ensure(store.receive(copy version) == :kept([]), "a version was lost")
  }
}

fn sync_first_writes(copies: Size) {
  sent = List.filled_by(copies, device => {
    var store = Versions<Int>.new(own_copy: device, copies, records: 1)
    store.write(0, [], device)
    copy store.get(0)[0]
  })

  var hub = Versions<Int>.new(own_copy: 0, copies, records: 1)
  receiving = time_of(() => receive_all(edit hub, sent))
  ensure(hub.get(0).sorted_by(version => version.value) == sent, "the hub didn't keep them all")
  pairs = time_for_pairs(hub.clocks)
  ensure_quick("receiving {copies} versions", receiving, pairs)

  at_once = time_of(() => ensure(hub.lacked_by(hub.summary()).is_empty(), "something was found"))
  ensure_quick("finding nothing", at_once, pairs)
  in_a_batch = time_of(() => {
    batch = hub.batch_lacked_by(hub.summary(), 0, cap: 10)
    ensure(batch == Batch { versions: [], next: none }, "the batch isn't empty")
  })

  ensure_quick("an empty batch", in_a_batch, pairs)

  var peer = Versions<Int>.new(own_copy: 1, copies, records: 1)
  receive_all(edit peer, sent.reversed().filter(version => version.value != 1234))
  for_one = time_of(() => ensure(hub.lacked_by(peer.summary()) == [sent[1234]], "it wasn't found"))
  ensure_quick("finding one", for_one, pairs)
}

fn main() { sync_first_writes(3000) }
