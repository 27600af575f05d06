// Takes two replicas through a small version of bench/load.stet, beside flat lists of counters.
// Unlike a test, it runs on several threads, and on segments of their real size.

import laneclocks { Clocks, Verdict }
import random { Rng }
import ../support/checks { ensure }

// This is more than a repack rewrites at once, and doesn't end on a whole segment or block.
const records = 600_003
const most_copies = 20

type Flat = [u64; most_copies]
type Replica { clocks: Clocks, plain: List<Flat> }

fn plain_verdict(a: Flat, b: Flat) -> Verdict {
  var is_behind = false, is_ahead = false
  for i in 0..most_copies {
    if a[i] < b[i] { is_behind = true }
    if a[i] > b[i] { is_ahead = true }
  }

  if is_behind and is_ahead { return :conflicting }
  if is_behind { return :earlier }
  if is_ahead { :later } else { :equal }
}

fn plain_merge(edit ours: Flat, theirs: Flat) {
  for i in 0..most_copies { ours[i] = max(ours[i], theirs[i]) }
}

// One record in 100 is busy.
fn Replica.new(copies: Size, lowest: u64, edit rng: Rng) -> Replica {
  var replica = Replica { clocks: Clocks.new(copies), plain: [] }
  for _ in 0..records {
    var counters = [u64(0); most_copies]
    reach = if rng.below(100) == 0 { 5000 } else { 3 }
    for i in 0..copies { counters[i] = lowest + u64(rng.below(reach)) }
    _ = replica.clocks.push(counters[..copies])
    replica.plain.push(counters)
  }

  replica
}

fn Replica.take_turn(edit self, peer: Replica, edit rng: Rng) {
  var counters = List.filled(peer.clocks.copies(), u64(0))
  for _ in 0..records / 2 {
    (a, b, ticked) = (rng.below(records), rng.below(records), rng.below(records))
    ensure(@clocks.compare(a, b) == plain_verdict(@plain[a], @plain[b]), "compare")
    @clocks.merge(a, b)
    plain_merge(edit @plain[a], copy @plain[b])

    peer.clocks.read_counters(b, edit counters)
    ensure(@clocks.compare_to(b, counters) == plain_verdict(@plain[b], peer.plain[b]), "compare_to")
    if counters.size <= @clocks.copies() {
      @clocks.merge_counters(b, counters)
      plain_merge(edit @plain[b], peer.plain[b])
    }

    copy_number = rng.below(@clocks.copies())
    @clocks.tick(ticked, copy_number)
    @plain[ticked][copy_number] += 1
  }

  for record, verdict in @clocks.compare_all(peer.clocks) {
    ensure(verdict == plain_verdict(@plain[record], peer.plain[record]), "compare_all")
  }

  @clocks.merge_all(peer.clocks)
  for record, edit expected in @plain {
    plain_merge(edit expected, peer.plain[record])
    ensure(@clocks.counters(record) == expected[..@clocks.copies()], "merge_all")
  }

  // These ticks are still held back when the peer takes its turn.
  for record in 0..records by 1001 {
    @clocks.tick(record, 0)
    @plain[record][0] += 1
  }
}

fn main() {
  var rng = random.new(1)
  for copies in [8, 16] {
    var east = Replica.new(copies, 1000, edit rng), west = Replica.new(copies, 1001, edit rng)
    for round in 0..6 {
      east.take_turn(west, edit rng)
      if round % 2 == 1 { _ = east.clocks.add_copies(1) }
      west.take_turn(east, edit rng)
      Console.print("{west.clocks.copies()} copies take {west.clocks.words_used()} words")
    }
  }
}
