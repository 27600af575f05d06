import random { Rng }
import ./lanes { Width }

test "a counter goes up to the top of its lane, and no further" {
  width = each(Width.all)
  format = Format.new(Layout { width, words: 2 }, List.filled(width.lanes + 1, u64(5)))
  for i in 0..format.base.size {
    var counters = copy format.base, rows = [u64(0); 4]
    counters[i] += width.max_offset() - 1
    expect format.layout.pack(counters, format.base, edit rows[2..])
    expect format.increment(edit rows, 1, i) and not format.increment(edit rows, 1, i)
    counters[i] += 1
    expect List.filled_by(counters.size, j => format.counter(rows[2..], j)) == counters
  }
}

test "a stray's row isn't incremented" {
  format = Format.new(Layout { width: :bits5, words: 1 }, [0, 0])
  var rows = [stray_mark]
  expect not format.increment(edit rows, 0, 1) and rows == [stray_mark]
}

test "a full lane never stands for more than the largest counter" {
  format = Format.new(Layout { width: :bits8, words: 1 }, [7, u64.max_value() - 3])
  expect format.base == [7, u64.max_value() - 127]
}

// Counters that fit the format, and are often at the edges of their lanes.
fn Format.any_counters(self, edit rng: Rng) -> List<u64> {
  @base.map(low => low + [0, 1, @max_offset, rng.next() & @max_offset][rng.below(4)])
}

// The rows near the end of the list can't use windows, so the first and the last are both tried.
test "windows give the answers of one lane at a time" (seed: u32, width: Width) {
  var rng = random.new(seed)
  copies = rng.between(7, 33)
  layout = Layout { width, words: copies.ceil_div(width.lanes) }
  var format = Format.new(layout, List.filled_by(copies, _ => rng.next() >> rng.below(64)))
  format.add_windows()
  clocks = List.filled_by(10, _ => format.any_counters(edit rng))

  var rows = List.filled(10 * layout.words, u64.max_value()), plain_rows = copy rows
  for clock, counters in clocks {
    expect format.pack(counters, edit rows.chunk(clock, layout.words))
    expect layout.pack(counters, format.base, edit plain_rows.chunk(clock, layout.words))
  }

  for clock in [0, 9] {
    var found = List.filled(copies, u64(0)), others = copy clocks[clock]
    expect format.unpack(rows, clock, edit found) and found == clocks[clock]

    for _ in 0..rng.below(3) {
      i = rng.below(copies)
      others[i] = format.any_counters(edit rng)[i] +% u64.wrap(rng.below(3) - 1)
    }

    edit plain_row = plain_rows.chunk(clock, layout.words)
    expect format.compare_to(rows, clock, others)
      == layout.compare_to(plain_row, format.base, others)
    expect format.raise(edit rows, clock, others)
      == layout.raise(others, format.base, edit plain_row)
    expect rows == plain_rows

    var row = List.filled(layout.words, u64(0))
    expect format.pack(others, edit row) == layout.pack(others, format.base, edit row)
  }
}

test "a stray's row isn't unpacked, compared or raised" {
  copies = each(2, 8, 20)
  layout = Layout { width: :bits8, words: copies.ceil_div(8) }
  var format = Format.new(layout, List.filled(copies, u64(0)))
  format.add_windows()
  var rows = List.filled(24, stray_mark), counters = List.filled(copies, u64(1))
  expect not format.unpack(rows, 0, edit counters) and format.compare_to(rows, 0, counters) is none
  expect not format.raise(edit rows, 0, counters) and rows.all(word => word == stray_mark)
}

test "whole rows compare and merge as their counters do" (seed: u32, width: Width) {
  var rng = random.new(seed)
  words = rng.between(1, 9)
  format = Format.new(Layout { width, words }, List.filled(words * width.lanes, u64(0)))
  var clocks = List.filled(10, format.any_counters(edit rng))
  var rows = List.filled(10 * words, u64(0))
  for clock, edit counters in clocks {
    i = rng.below(counters.size)
    counters[i] = format.any_counters(edit rng)[i]
    expect format.pack(counters, edit rows.chunk(clock, words))
  }

  (a, b) = (rng.below(10), rng.below(10))
  expect format.compare(rows, a, b) == format.compare_to(rows, a, clocks[b])
  var raised = copy rows
  expect format.merge(edit rows, a, b) and format.raise(edit raised, a, clocks[b])
  expect rows == raised
}
