import ./lanes { Width }

test "a counter goes up to the top of its lane, and no further" {
  width = each(Width.all)
  format = Format.new(Layout { width, words: 2 }, List.filled(width.lanes + 1, u64(5)))
  for i in 0..format.base.size {
    var counters = copy format.base, rows = [u64(0); 4]
    counters[i] += width.max_offset() - 1
    expect format.layout.pack(counters, format.base, edit rows[2..])
    expect format.increment(edit rows, 2, i) and not format.increment(edit rows, 2, i)
    counters[i] += 1
    expect List.filled_by(counters.size, j => format.counter(rows[2..], j)) == counters
  }
}

test "a stray's row isn't incremented" {
  format = Format.new(Layout { width: :bits5, words: 1 }, [0, 0])
  var rows = [stray_mark]
  expect not format.increment(edit rows, 0, 1) and rows == [stray_mark]
}

test "a full lane never stands for more than the largest counter" {
  format = Format.new(Layout { width: :bits8, words: 1 }, [7, u64.max_value() - 3])
  expect format.base == [7, u64.max_value() - 127]
}
