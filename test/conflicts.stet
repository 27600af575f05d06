// Syncs one record that thousands of devices have written, and checks that it takes no more than
// five times as long as comparing every pair of their clocks.

import laneclocks { Clocks }
import random { Rng }
import laneclocks/versions { Batch, Version, Versions }
import ../support/checks { ensure, ensure_within }
import ../support/timer { time_of }

fn time_for_pairs(clocks: Clocks) -> Duration {
  time_of(() => {
    var conflicts = 0
    for a in 0..clocks.size {
      for b in 0..clocks.size { conflicts += Int(clocks.compare(a, b) == :conflicting) }
    }

    ensure(conflicts == clocks.size * (clocks.size - 1), "two versions don't conflict")
  })
}

// Other scripts run alongside, so it allows for being kept waiting a little.
fn ensure_quick(what: Str, time: Duration, pairs: Duration) {
  ensure_within(pairs * 5 + 250ms, what, time)
}

fn receive_all(edit store: Versions<Int>, sent: [Version<Int>]) {
  for version in sent {
    ensure(store.receive(copy version) == :kept([]), "a version was lost")
  }
}

fn sync_first_writes(copies: Size) {
  sent = List.filled_by(copies, device => {
    var store = Versions<Int>.new(own_copy: device, copies, records: 1)
    store.write(0, [], device)
    copy store.get(0)[0]
  })

  var hub = Versions<Int>.new(own_copy: 0, copies, records: 1)
  receiving = time_of(() => receive_all(edit hub, sent))
  ensure(hub.get(0).sorted_by(version => version.value) == sent, "the hub didn't keep them all")
  pairs = time_for_pairs(hub.clocks)
  ensure_quick("receiving {copies} versions", receiving, pairs)

  at_once = time_of(() => ensure(hub.lacked_by(hub.summary()).is_empty(), "something was found"))
  ensure_quick("finding nothing", at_once, pairs)
  in_a_batch = time_of(() => {
    batch = hub.batch_lacked_by(hub.summary(), 0, cap: 10)
    ensure(batch == Batch { versions: [], next: none }, "the batch isn't empty")
  })

  ensure_quick("an empty batch", in_a_batch, pairs)

  var peer = Versions<Int>.new(own_copy: 1, copies, records: 1)
  receive_all(edit peer, sent.reversed().filter(version => version.value != 1234))
  for_one = time_of(() => ensure(hub.lacked_by(peer.summary()) == [sent[1234]], "it wasn't found"))
  ensure_quick("finding one", for_one, pairs)
}

const devices = 2000

// What each device had seen of the others' edits. No honest history gives the last of these.
type History = nothing | the_same | a_share_each | all_but_its_own

// A peer's other records may give it other lanes, or leave these clocks unpacked.
type Peer = alike | more_copies | wide_lanes | other_base

fn History.version(self, device: Size, edit rng: Rng) -> Version<Int> {
  counters: List<u64> = match self {
    :nothing => List.filled_by(device + 1, i => u64(Int(i == device)))
    :the_same => List.filled_by(devices, i => u64((1 << 40) + i + Int(i == device)))
    :a_share_each => List.filled_by(devices, i => u64(if i == device { 3 } else { rng.below(3) }))
    :all_but_its_own => List.filled_by(devices, i => u64(Int(i != device)))
  }

  Version { record: 0, counters, value: device }
}

fn Peer.store(self) -> Versions<Int> {
  others = match self {
    :wide_lanes => devices
    :other_base => 3 * devices
    else => 0
  }

  copies = if self == :more_copies { devices + 100 } else { devices }
  var store = Versions<Int>.new(own_copy: 1, copies, records: 1 + others)
  for record in 1..=others {
    _ = store.receive(Version { record, counters: List.filled(copies, u64(1 << 50)), value: 0 })
  }

  store
}

fn sync_any_order(history: History, kind: Peer, edit rng: Rng) {
  Console.print("Devices that saw {history}, and a peer with {kind}:")
  var sent = List.filled_by(devices, device => history.version(device, edit rng))
  var hub = Versions<Int>.new(own_copy: 0, devices, records: 1), peer = kind.store()
  rng.shuffle(edit sent)
  receiving = time_of(() => receive_all(edit hub, sent))
  pairs = time_for_pairs(hub.clocks)
  ensure_quick("receiving", receiving, pairs)

  rng.shuffle(edit sent)
  receive_all(edit peer, sent[1..])
  summary = peer.summary_of(0, 1)
  finding = time_of(() => {
    ensure(hub.lacked_by(summary).map(one => one.value) == [sent[0].value], "it wasn't found")
  })

  ensure_quick("finding", finding, pairs)
  seen = if history == :all_but_its_own { hub.get(0) } else { sent }
  ensure_quick("settling", time_of(() => hub.write(0, seen, -1)), pairs)
}

fn main() {
  var rng = random.new(1)
  sync_any_order(:nothing, :wide_lanes, edit rng)
  sync_any_order(:the_same, :other_base, edit rng)
  sync_any_order(:a_share_each, :more_copies, edit rng)
  sync_any_order(:all_but_its_own, :alike, edit rng)
  sync_first_writes(3000)
}
