import random
import ./tests/plain
import ./tests/stores { version }

fn Versions.values<T: Owned + Copy + Ordered>(self, record: Size) -> List<T> {
  @get(record).map(each_one => each_one.value).sorted()
}

test "a later version replaces an earlier one, and a conflicting one is kept beside it" {
  var versions = Versions<Text>.new(own_copy: 0, copies: 2, records: 1)
  expect versions.get(0).is_empty()
  expect versions.receive(version(0, [1, 0], "tea")) == :kept([])
  expect versions.receive(version(0, [2, 0], "green tea")) == :kept(["tea"])
  expect versions.receive(version(0, [1, 1], "black tea")) == :kept([])
  expect versions.values(0) == ["black tea", "green tea"]

  expect versions.receive(version(0, [2, 2], "both")) == :kept(["green tea", "black tea"])
  expect versions.get(0) == [version(0, [2, 2], "both")] and versions.clocks.size == 1
}

test "a version that's late or repeated changes nothing" {
  var versions = Versions<Text>.new(own_copy: 0, copies: 2, records: 1)
  _ = versions.receive(version(0, [2, 1], "new"))
  expect versions.receive(version(0, [1, 1], "old")) == :known
  expect versions.receive(version(0, [2, 1], "new")) == :known
  expect versions.get(0) == [version(0, [2, 1], "new")]
}

test "a version of an unknown record or copy is refused until that's added" {
  var versions = Versions<Text>.new(own_copy: 0, copies: 1, records: 1)
  _ = versions.receive(version(0, [1], "tea"))
  expect versions.receive(version(1, [1], "jam")) fails UnknownRecord { record: 1 }
  expect versions.receive(version(0, [1, 1], "green tea")) fails :unknown_copy(1)
  expect versions.receive(version(0, [0, 1], "coffee")) fails :unknown_copy(1)
  expect versions.get(0) == [version(0, [1], "tea")]

  expect versions.add_records(2) == 1 and versions.add_copies(1) == 1
  expect versions.receive(version(1, [1], "jam")) == :kept([])
  expect versions.receive(version(0, [1, 1], "green tea")) == :kept(["tea"])
}

test "a record keeps just the versions that no other includes" (seed: u32) {
  var rng = random.new(seed), versions = Versions<Int>.new(own_copy: 0, copies: 4, records: 3)
  var sent = List<Version<Int>>()
  scale = u64(1) << rng.below(60)
  for value in 0..60 {
    counters = List.filled_by(4, _ => u64(value / 12 + rng.below(4)) * scale)
    sent.push(Version { record: rng.below(3), counters, value })
    before = versions.values(sent[value].record)
    if versions.receive(sent[value]) is :kept(discarded) {
      expect (discarded + versions.values(sent[value].record)).sorted() == before + [value]
    }

    if value % 16 == 0 { versions.repack() }

    // Of two versions with equal clocks, the first to arrive stays.
    latest = sent.filter(a => not sent.any(b => {
      b.record == a.record
        and plain.includes(b.counters, a.counters)
        and (b.counters != a.counters or b.value < a.value)
    }))

    held = [0, 1, 2].flat_map(record => versions.get(record))
    expect held.sorted_by(kept => kept.value) == latest and versions.clocks.size == latest.size
  }
}

test "a write follows what it has seen, and settles a conflict" {
  var versions = Versions<Text>.new(own_copy: 1, copies: 3, records: 1)
  versions.write(0, [], "tea")
  expect versions.get(0) == [version(0, [0, 1, 0], "tea")]
  _ = versions.receive(version(0, [4], "coffee"))
  versions.write(0, versions.get(0), "both")
  expect versions.get(0) == [version(0, [4, 2, 0], "both")]
}

test "a write can't replace a version that came after it read" {
  var versions = Versions<Text>.new(own_copy: 0, copies: 2, records: 1)
  versions.write(0, [], "tea")
  seen = versions.get(0)
  if each(true, false) {
    versions.write(0, seen, "coffee")
  } else {
    _ = versions.receive(version(0, [0, 1], "coffee"))
  }

  before = versions.get(0)
  expect versions.write(0, seen, "green tea") fails UnseenVersion { record: 0 }
  expect versions.write(0, [], "green tea") fails UnseenVersion { record: 0 }
  expect versions.get(0) == before
}

test "a write can't replace a starting value that came after it read nothing" {
  var versions = Versions<Text>.new(own_copy: 0, copies: 2, records: 1)
  (seen, start) = (versions.get(0), version(0, [0, 0], "start"))
  _ = versions.receive(start)
  expect versions.write(0, seen, "mine") fails UnseenVersion { record: 0 }
  expect versions.get(0) == [start]

  versions.write(0, versions.get(0), "mine")
  expect versions.get(0) == [version(0, [1, 0], "mine")]
  expect versions.receive(start) == :known and versions.get(0) == [version(0, [1, 0], "mine")]
}

test "a write may replace a version that's included in one that it has seen" {
  var versions = Versions<Text>.new(own_copy: 0, copies: 2, records: 1)
  _ = versions.receive(version(0, [0, 0], "start"))
  versions.write(0, [version(0, [0, 1], "theirs")], "mine")
  expect versions.get(0) == [version(0, [1, 1], "mine")]
}

test "a write can't replace a version whose edits it has only seen in several others" {
  var versions = Versions<Text>.new(own_copy: 0, copies: 2, records: 1)
  for counters in [[u64(2), 0], [0, 2]] { _ = versions.receive(version(0, counters, "seen")) }
  seen = versions.get(0)
  _ = versions.receive(version(0, [1, 1], "unseen"))
  expect versions.write(0, seen, "mine") fails UnseenVersion { record: 0 }
  expect versions.values(0) == ["seen", "seen", "unseen"]
}

test "a write succeeds just when each version is included in one that it has seen" (seed: u32) {
  var rng = random.new(seed)
  for _ in 0..50 {
    copies = 1 + rng.below(4)
    var versions = Versions<Text>.new(own_copy: 0, copies, records: 1)
    sent = List.filled_by(rng.below(6), n => {
      version(0, List.filled_by(rng.below(copies + 1), _ => u64(rng.below(3))), "{n}")
    })

    for one in sent {
      if rng.below(4) > 0 { _ = versions.receive(copy one) }
    }

    before = versions.get(0)
    var seen = (before + sent).filter(_ => rng.below(2) == 0)
    if rng.below(2) == 0 { rng.shuffle(edit seen) }

    if before.all(held => seen.any(one => plain.includes(one.counters, held.counters))) {
      versions.write(0, seen, "mine")
      expect versions.values(0) == ["mine"]
    } else {
      expect versions.write(0, seen, "mine") fails UnseenVersion { record: 0 }
      expect versions.get(0) == before
    }
  }
}

test "a write may use what was read before a copy was added" {
  var versions = Versions<Text>.new(own_copy: 0, copies: 1, records: 1)
  versions.write(0, [], "tea")
  seen = versions.get(0)
  _ = versions.add_copies(1)
  versions.write(0, seen, "green tea")
  expect versions.get(0) == [version(0, [2, 0], "green tea")]
}

test "a store still writes as its own copy after it has grown and been repacked" {
  var versions = Versions<Text>.new(own_copy: 1, copies: 2, records: 1)
  _ = versions.add_copies(1)
  _ = versions.add_records(1)
  versions.repack()
  versions.write(1, [], "tea")
  expect versions.get(1) == [version(1, [0, 1, 0], "tea")]
}

test "a write is refused if its counter is full, or if it has seen an unknown copy" {
  var versions = Versions<Text>.new(own_copy: 0, copies: 1, records: 1)
  expect versions.write(0, [version(0, [0, 1], "tea")], "jam") fails :unknown_copy(1)
  _ = versions.receive(version(0, [u64.max_value()], "tea"))
  expect versions.write(0, versions.get(0), "jam") fails :counter_full(0)
  expect versions.values(0) == ["tea"]
}

test "a write whose counter is full names the store's own copy" {
  var versions = Versions<Text>.new(own_copy: 1, copies: 3, records: 1)
  _ = versions.receive(version(0, [u64.max_value(); 3], "tea"))
  expect versions.write(0, versions.get(0), "jam") fails :counter_full(1)
}

test "a write settles many conflicts among many copies, and leaves other records alone" {
  copies = each(5, 16, 17, 40)
  var versions = Versions<Text>.new(own_copy: 0, copies, records: 2)
  for number in 0..copies {
    counters = List.filled_by(copies, i => u64(Int(i == number)))
    for record in 0..2 { _ = versions.receive(version(record, counters, "{number}")) }
  }

  others = versions.get(1)
  versions.write(0, versions.get(0), "all")
  expect versions.get(0) == [version(0, [2] + List.filled(copies - 1, u64(1)), "all")]
  expect versions.get(1) == others and versions.clocks.size == copies + 1
}
