// Checks what's found for a summary, by worked cases and against plain lists of counters.

import random { Rng }
import ../laneclocks { Clocks }
import ../versions { Summary, Version }
import ./forging
import ./plain
import ./samples { Crowd }
import ./stores {
  Store, any_pair, any_summary, any_version, covered_by, held_by, in_order, plain_lacking,
  receive_all, store_of, version,
}

fn sent_over(summary: Summary) -> Summary { Summary.from_bytes(summary.to_bytes()) }

fn found(store: Store, summary: Summary) -> List<Version<Text>> {
  store.lacked_by(sent_over(summary))
}

fn new_phone() -> Store {
  store_of(0, 2, 5, [
    version(0, [1, 0]),
    version(1, [2, 0]),
    version(2, [1, 0]),
    version(3, [1, 0]),
  ])
}

fn new_laptop() -> Store {
  store_of(1, 2, 5, [
    version(0, [1, 0]),
    version(1, [1, 0]),
    version(2, [1, 1]),
    version(3, [0, 1]),
    version(4, [0, 1]),
  ])
}

test "a phone and a laptop send each other just what's lacking" {
  var phone = new_phone(), laptop = new_laptop()
  (for_laptop, for_phone) = (found(phone, laptop.summary()), found(laptop, phone.summary()))
  expect for_laptop == [version(1, [2, 0]), version(3, [1, 0])]
  expect for_phone == [version(2, [1, 1]), version(3, [0, 1]), version(4, [0, 1])]

  receive_all(edit laptop, for_laptop)
  receive_all(edit phone, for_phone)
  expect held_by(phone) == held_by(laptop) and phone.get(3).size == 2
  expect found(phone, laptop.summary()) == [] and found(laptop, phone.summary()) == []
}

test "a piece finds only its own records" {
  (phone, laptop) = (new_phone(), new_laptop())
  expect found(laptop, phone.summary_of(0, 3)) == [version(2, [1, 1])]
  expect found(laptop, phone.summary_of(3, 100)) == [version(3, [0, 1]), version(4, [0, 1])]

  (start, end) = each((0, 0), (3, 3), (4, 2), (99, 200), (Size.largest(), Size.largest()))
  expect found(laptop, phone.summary_of(start, end)) == []
}

test "a write after the summary is kept beside what's found for it" {
  var laptop = new_laptop()
  summary = laptop.summary()
  laptop.write(1, laptop.get(1), "later")
  receive_all(edit laptop, found(new_phone(), summary))
  expect laptop.get(1).map(one => one.counters).sorted() == [[1, 1], [2, 0]]
}

test "a phone that's restored as a new copy loses neither its last write nor its next" {
  var phone = Store.new(own_copy: 0, copies: 2, records: 1)
  var laptop = Store.new(own_copy: 1, copies: 2, records: 1)
  phone.write(0, [], "one")
  backup = phone.get(0)
  phone.write(0, backup, "two")
  receive_all(edit laptop, phone.get(0))

  expect laptop.add_copies(1) == 2
  var restored = store_of(2, 3, 1, backup)
  restored.write(0, restored.get(0), "three")
  receive_all(edit laptop, found(restored, laptop.summary()))
  receive_all(edit restored, found(laptop, restored.summary()))

  expect held_by(each(laptop, restored))
    == [version(0, [1, 0, 1], "three"), version(0, [2, 0, 0], "two")]
}

test "a version is lacking if it takes two of the peer's to cover its edits" {
  peer = store_of(1, 2, 1, [version(0, [2, 0]), version(0, [0, 2])])
  store = store_of(0, 2, 1, [version(0, [2, 0]), version(0, [1, 1])])
  expect found(store, peer.summary()) == [version(0, [1, 1])]
}

test "a record or a copy that either side hasn't added has no edits there" {
  small = store_of(0, 2, 1, [version(0, [3, 1])])
  large = store_of(1, 3, 3, [version(0, [2, 1, 0]), version(0, [0, 0, 1]), version(2, [1, 0, 0])])
  expect found(large, small.summary()) == [version(0, [0, 0, 1]), version(2, [1, 0, 0])]
  expect found(large, small.summary_of(1, 10)) == [version(2, [1, 0, 0])]
  expect found(small, large.summary()) == [version(0, [3, 1])]

  summary = sent_over(each(large.summary(), large.summary_of(0, 0)))
  expect summary.records == 3 and summary.copies() == 3
}

test "a version with no edits is lacking only if the peer has none of its record" {
  store = store_of(0, 2, 2, [version(0, [0, 0]), version(1, [0, 0])])
  peer = store_of(1, 2, 2, [version(0, [0, 1])])
  expect found(store, peer.summary()) == [version(1, [0, 0])]
}

test "just what's lacking is found, once each and in order of record" (seed: u32) {
  var rng = random.new(seed)
  [store, peer] = any_pair(samples.any_crowd(edit rng), edit rng)
  summary = any_summary(peer, edit rng)
  sent = found(store, summary)
  expect in_order(sent) == plain_lacking(store, peer, summary)
  expect sent.map(one => one.record).is_sorted()
}

// Two copies' counters go opposite ways, so that many conflict. Some leave the lanes or the copies.
fn conflicting_clock(crowd: Crowd, copies: Size, edit rng: Rng) -> List<u64> {
  var counters = crowd.any_clock(edit rng, copies)
  lead = u64(rng.below(40))
  counters[0] = min(crowd.lowest, 1 << 63) + lead
  counters[copies - 1] = min(crowd.lowest, 1 << 63) + 40 - lead - u64(rng.below(2))
  if rng.below(20) == 0 { counters.truncate(rng.below(copies)) }
  counters
}

test "a record with many conflicts is received and synced as plain lists say" (seed: u32) {
  var rng = random.new(seed)
  (crowd, copies) = (samples.any_crowd(edit rng), 1 + samples.any_copies(edit rng))
  var pair = [Store.new(0, copies, 1), Store.new(0, copies + rng.below(2), 1)]
  for _ in 0..100 {
    one = version(0, conflicting_clock(crowd, copies + Int(rng.below(10) == 0), edit rng))
    for edit store in pair {
      if rng.below(4) == 0 or one.counters.size > store.clocks.copies() { continue }
      before = store.get(0)
      replaced = before.filter(held => plain.includes(one.counters, held.counters))
      is_known = before.any(held => plain.includes(held.counters, one.counters))
      match store.receive(copy one) {
        :known => expect is_known
        :kept(values) =>
          expect not is_known and values.sorted() == replaced.map(held => held.value).sorted()
      }

      if rng.below(16) == 0 { store.repack() }
    }
  }

  for (store, peer) in [(pair[0], pair[1]), (pair[1], pair[0])] {
    summary = peer.summary()
    expect in_order(found(store, summary)) == plain_lacking(store, peer, summary)
  }
}

test "receiving what was found is as good as receiving everything, even much later" (seed: u32) {
  var rng = random.new(seed)
  crowd = samples.any_crowd(edit rng)
  pair = any_pair(crowd, edit rng)
  var peer = copy pair[1]
  (store, summary) = (pair[0], any_summary(peer, edit rng))
  sent = found(store, summary)

  _ = peer.add_records(max(store.records() - peer.records(), 0))
  _ = peer.add_copies(max(store.clocks.copies() - peer.clocks.copies(), 0))
  for one in sent.first_items(5) {
    var trial = copy peer
    expect trial.receive(copy one) is :kept(_)
  }

  for _ in 0..rng.below(10) {
    _ = peer.receive(any_version(peer, crowd, edit rng))
    record = rng.below(peer.records())
    peer.write(record, peer.get(record), "later") catch :counter_full(_) {}
  }

  var sent_everything = copy peer
  receive_all(edit sent_everything, covered_by(summary, store))
  receive_all(edit peer, sent)
  expect held_by(peer) == held_by(sent_everything)
}

// These were worked out from FORMAT.md. Every later release has to read them.
test "format 1 of a summary is as it's documented" {
  bytes = forging.from_hex([
    "4c414e45020001008800000000000000900100000000000002000000000000000000000000000001",
    "50000000000000002000000000000000020000000000000003000000000000000a00000000000000",
    "14000000000000000100000002000000000000000000008000000000030000000000000000000000",
    "63000000000000000100ff2d023bb258",
  ])
  summary = Summary.from_bytes(bytes)
  expect (summary.records, summary.copies(), summary.start) == (400, 2, 2)
  expect summary.to_bytes() == bytes

  // It has just these versions, so one more edit by either copy is lacking.
  held = [version(3, [11, 22]), version(3, [0, 99]), version(303, [10, 23])]
  expect store_of(0, 2, 400, held).lacked_by(summary) == []
  for one in held {
    for i in 0..2 {
      var later = copy one
      later.counters[i] += 1
      expect store_of(0, 2, 400, [later]).lacked_by(summary) == [later]
    }
  }
}

test "a summary's bytes are refused if they're cut, added to or changed anywhere" {
  for bad in forging.every_damage(new_laptop().summary().to_bytes()) {
    expect Summary.from_bytes(bad) fails _
  }
}

test "a summary isn't read as a list, or a list as a summary" {
  laptop = new_laptop()
  expect Clocks.from_bytes(laptop.summary().to_bytes()) fails :wrong_kind
  expect Summary.from_bytes(laptop.clocks.to_bytes()) fails :wrong_kind
}

// It has two clocks of one copy, which take 48 bytes.
fn forged(heading: [u64], gaps: [u8]) -> Summary {
  body = forging.bytes_of(heading) + forging.bytes_of([64, 1, 2, 0, 7, 8]) + gaps
  Summary.from_bytes(forging.framed(body, 2))
}

test "a forged summary is refused if it breaks any one rule" {
  expect forged([5, 1, 5, 48], [0, 3]).records == 5

  too_large: u64 = (1 << 56) + 1
  expect forged([too_large, 1, 5, 48], [0, 3]) fails :malformed
  expect forged([5, 1, too_large, 48], [0, 3]) fails :malformed
  expect forged([5, 1, 5, each(0, 40, 51, u64.max_value())], [0, 3]) fails :malformed
  expect forged([4, 1, 5, 48], [0, 3]) fails :malformed  // Its store lacks the last record.
  expect forged([5, 1, 4, 48], [0, 3]) fails :malformed  // It doesn't cover the last record.
  expect forged([5, 1, 5, 48], [0]) fails :malformed
  expect forged([5, 1, 5, 48], [0, 1, 1]) fails :malformed
  expect Summary.from_bytes(forging.framed([], 2)) fails :malformed
}

test "a forged summary that's accepted only finds versions that it covers" (seed: u32) {
  var rng = random.new(seed), laptop = new_laptop()
  _ = laptop.receive(version(3, [u64.max_value(), 0]))
  for _ in 0..30 {
    bytes = forging.forge(laptop.summary().to_bytes(), edit rng)
    summary = Summary.from_bytes(bytes) catch _ { continue }
    covered = covered_by(summary, laptop)
    expect laptop.lacked_by(summary).all(one => covered.has(one))
    expect summary.to_bytes() == bytes
  }
}
