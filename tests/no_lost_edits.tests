// Checks the harm without looking at any clock. Each value is the set of the edits that went into
// it, and replicas write while their messages are delayed, repeated and reordered.

import random { Rng }
import ../versions { UnseenVersion, Version, Versions }

const records = 2

type Edits = Set<Int>

// `known` has every edit of each record that this replica has made or been sent.
type Replica { versions: Versions<Edits>, known: List<Edits>, readings: List<List<Version<Edits>>> }

fn Replica.new(number: Size, copies: Size) -> Replica {
  Replica {
    versions: Versions.new(number, copies, records),
    known: List.filled(records, Edits()),
    readings: List.filled(records, []),
  }
}

// The write uses the last reading, which may be out of date by now.
fn Replica.write(edit self, record: Size, edit_number: Int) {
  var edits = all_edits(@readings[record])
  if edits != @known[record] {
    expect @versions.write(record, @readings[record], edits) fails UnseenVersion { .. }
    return
  }

  edits.add(edit_number)
  @versions.write(record, @readings[record], edits)
  @known[record] = edits
}

fn Replica.receive(edit self, version: Version<Edits>) {
  before = @versions.get(version.record)
  _ = @versions.receive(version)
  @known[version.record].add_all(version.value)

  after = @versions.get(version.record)
  for earlier in before + [version] { expect after.any(kept => kept.value.has_all(earlier.value)) }
  for kept in after {
    expect after.count(other => other.value.has_all(kept.value)) == 1
  }
}

fn all_edits(versions: [Version<Edits>]) -> Edits {
  var edits = Edits()
  for version in versions { edits.add_all(version.value) }
  edits
}

test "no edit is lost, and replicas agree once every message has arrived" (seed: u32) {
  var rng = random.new(seed), sent = List<Version<Edits>>()

  // With 32 copies a lane only holds 0 or 1, so the base and the lanes have to change often.
  copies = [3, 16, 32][rng.below(3)]
  var replicas = List.filled_by(3, number => Replica.new(number, copies))
  for step in 0..200 {
    edit replica = replicas[rng.below(3)]
    record = rng.below(records)
    match rng.below(8) {
      0 | 1 => replica.readings[record] = replica.versions.get(record)
      2 | 3 => replica.write(record, step)
      4 => sent.append(replica.versions.get(record))
      5 | 6 => if rng.choice(sent.last_items(10)) is some(version) { replica.receive(version) }
      else => replica.versions.repack()
    }

    expect all_edits(replica.versions.get(record)) == replica.known[record]
  }

  for replica in replicas {
    for record in 0..records { sent.append(replica.versions.get(record)) }
  }

  for edit replica in replicas {
    rng.shuffle(edit sent)
    for version in sent { replica.receive(version) }
  }

  for record in 0..records {
    held = replicas.map(replica => replica.versions.get(record).sorted_by(kept => kept.counters))
    expect held[0] == held[1] and held[1] == held[2]
  }
}
