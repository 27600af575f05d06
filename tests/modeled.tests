// A list of clocks beside the plain lists of counters that it should agree with.

import ../laneclocks { Clocks }
import ./plain

pub data Modeled { clocks: Clocks, model: List<List<u64>>, copies: Size, segment_bits: Int }

// Its clocks have no edits.
pub fn Modeled.new(copies: Size, size: Size, segment_bits: Int) -> Modeled {
  Modeled {
    clocks: Clocks.with_segments(copies, size, segment_bits),
    model: List.filled(size, plain.padded([], copies)),
    copies,
    segment_bits,
  }
}

// Pushes these clocks, and repacks.
pub fn Modeled.of(copies: Size, all: [List<u64>], segment_bits: Int = 8) -> Modeled {
  var list = Modeled.new(copies, 0, segment_bits)
  for counters in all { list.push(counters) }
  list.clocks.repack()
  list
}

pub fn Modeled.push(edit self, counters: [u64]) {
  expect @clocks.push(counters) == @model.size
  @model.push(plain.padded(counters, @copies))
}

pub fn Modeled.tick(edit self, clock: Size, copy_number: Size) {
  if @model[clock][copy_number] == u64.max_value() {
    expect @clocks.tick(clock, copy_number) fails :counter_full(_)
  } else {
    @clocks.tick(clock, copy_number)
    @model[clock][copy_number] += 1
  }
}

pub fn Modeled.merge_all(edit self, peer: Modeled) {
  @clocks.merge_all(peer.clocks)
  @copies = max(@copies, peer.copies)
  @model = List.filled_by(max(@model.size, peer.model.size), n => {
    plain.padded(plain.merged(@plain_clock(n), peer.plain_clock(n)), @copies)
  })
}

pub fn Modeled.expect_plain_counters(self) {
  expect @clocks.size == @model.size and @clocks.copies() == @copies
  for clock, counters in @model { expect @clocks.counters(clock) == counters }
}

pub fn Modeled.expect_plain_verdicts(self, peer: Modeled) {
  size = max(@model.size, peer.model.size)
  expect @clocks.compare_all(peer.clocks)
    == List.filled_by(size, n => plain.compare(@plain_clock(n), peer.plain_clock(n)))
}

// A clock that's past the end has no edits.
fn Modeled.plain_clock(self, number: Size) -> List<u64> { copy @model.get(number) else [] }
