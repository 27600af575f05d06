// Takes four replicas of 5 million clocks through rounds of scattered calls and exchanges, and two
// stores of 2 million records through 4 million writes, as an ordinary caller would. It prints the
// time of each part, and a digest of every answer, which no tuning may change.
//
//     load [8 | 16 | versions] [ROUNDS]

import laneclocks { Clocks }
import random { Rng }
import laneclocks/versions { Version, Versions }
import ../support/timer { Timed, print_time, timed }

const clock_count = 5_000_000
const single_calls = 1_000_000
const record_count = 2_000_000
const write_count = 4_000_000

type Report { times: Map<Text, Duration> = Map(), digest: u64 = 0 }

fn Report.add<E>(edit self, part_name: Str, work: fn() -> u64 fails E) fails E {
  Timed { answer, time } = timed(work)
  @digest = mixed(@digest, answer)
  @times.get_or_insert(part_name, 0s) += time
}

fn Report.print(self, title: Str, words: Size) {
  Console.print("{title}: digest {@digest.hex(16)}, {words.with_commas()} words of clocks")
  var total = 0s
  for part_name, time in @times {
    print_time(part_name, time)
    total += time
  }

  print_time("total", total)
}

fn mixed(digest: u64, answer: u64) -> u64 { digest *% 31 +% answer }

// A record has had one to four edits, except that one in a thousand has had thousands.
fn load_replica(copies: Size) -> Clocks {
  var clocks = Clocks.new(copies), counters = List.filled(copies, u64(0)), history = random.new(1)
  for _ in 0..clock_count {
    counters.fill(0)
    if history.below(1000) == 0 {
      for edit counter in counters { counter = u64(history.below(2000)) }
    } else {
      for _ in 0..=history.below(4) { counters[history.below(copies)] += 1 }
    }

    _ = clocks.push(counters)
  }

  clocks
}

fn take_turn(edit ours: Clocks, peer: Clocks, edit rng: Rng, edit report: Report) {
  report.add("tick", () => {
    for _ in 0..single_calls { ours.tick(rng.below(clock_count), rng.below(ours.copies())) }
    0
  })

  report.add("compare, merge", () => {
    var digest = u64(0)
    for _ in 0..single_calls / 2 {
      (a, b) = (rng.below(clock_count), rng.below(clock_count))
      digest = mixed(digest, u64(Int(ours.compare(a, b))))
      ours.merge(a, b)
    }

    digest
  })

  report.add("compare_all", () => u64(ours.compare_all(peer).count(found => found == :later)))
  report.add("add_copies", () => u64(ours.add_copies(max(peer.copies() - ours.copies(), 0))))
  report.add("compare_to, merge_counters", () => {
    var digest = u64(0), counters = List.filled(peer.copies(), u64(0))
    for _ in 0..single_calls / 2 {
      clock = rng.below(clock_count)
      peer.read_counters(clock, edit counters)
      digest = mixed(digest, u64(Int(ours.compare_to(clock, counters))))
      ours.merge_counters(clock, counters)
    }

    digest
  })

  report.add("merge_all", () => {
    ours.merge_all(peer)
    0
  })
}

// Every replica takes a turn in each round. Merges pass the busy records' counters on, so that by
// the end of 20 rounds a good part of the clocks have some.
fn run_replicas(copies: Size, rounds: Int) {
  var report = Report {}, rng = random.new(2), replicas = List<Clocks>()
  report.add("push", () => {
    for _ in 0..4 { replicas.push(load_replica(copies)) }
    0
  })

  for round in 0..rounds {
    if round % 4 == 3 {
      report.add("add_copies", () => u64(replicas[round / 4 % 4].add_copies(1)))
    }

    for ours in 0..4 {
      peer = (ours + 1 + round % 3) % 4
      replicas.edit_two(ours, peer, (a, b) => take_turn(edit a, b, edit rng, edit report))
    }
  }

  for replica in replicas {
    for clock in 0..clock_count by 97 {
      for counter in replica.counters(clock) { report.digest = mixed(report.digest, counter) }
    }
  }

  report.print("{copies} copies", replicas.sum(replica => replica.words_used()))
}

fn deliver(edit store: Versions<Int>, take version: Version<Int>) -> u64 {
  match store.receive(version) {
    :known => 1
    :kept(replaced) => u64(2 + replaced.sum())
  }
}

// The stores write in batches, and then send what they wrote. Both may have written a record in one
// batch. One version in ten is held back for a batch, and one in ten is sent again then.
fn run_stores() {
  var report = Report {}, rng = random.new(3)
  var stores = List.filled_by(2, own_copy => Versions<Int>.new(own_copy, 2, record_count))
  var written = List.filled(2, List<Size>()), late = List.filled(2, List<Version<Int>>())
  for batch in 0..20 {
    report.add("get, write", () => {
      for number, edit store in stores {
        for value in 0..write_count / 40 {
          record = rng.below(record_count)
          store.write(record, store.get(record), batch + value)
          written[number].push(record)
        }
      }

      0
    })

    report.add("get, receive", () => {
      var digest = u64(0)
      for sender in 0..2 {
        for version in late[sender].take() { digest +%= deliver(edit stores[1 - sender], version) }
        for record in written[sender].take() {
          fate = rng.below(10)
          for version in stores[sender].get(record) {
            if fate <= 1 { late[sender].push(version) }
            if fate >= 1 { digest +%= deliver(edit stores[1 - sender], version) }
          }
        }
      }

      digest
    })
  }

  for store in stores { report.digest = mixed(report.digest, u64(store.clocks.size)) }
  report.print("versions", stores.sum(store => store.clocks.words_used()))
}

fn main() {
  args = Env.args()
  rounds = args.get(1)?.to_int() else 20
  if args.is_empty() or args[0] == "8" { run_replicas(8, rounds) }
  if args.is_empty() or args[0] == "16" { run_replicas(16, rounds) }
  if args.is_empty() or args[0] == "versions" { run_stores() }
}
