import ./format { Format }

fn shape(copies: Size, offset: u64) -> (Int, Int)? {
  layout = try Layout.smallest(copies, offset)
  (layout.words, layout.width.bits)
}

test "a layout has the fewest words, and then the widest lanes" {
  expect shape(0, 0) == (1, 64) and shape(3, 0) == (1, 21)
  expect shape(8, 127) == (1, 8) and shape(8, 128) == (2, 16)
  expect shape(8, 32_767) == (2, 16) and shape(8, 32_768) == (3, 21)
  expect shape(16, 7) == (1, 4) and shape(16, 127) == (2, 8)
  expect shape(32, 1) == (1, 2) and shape(33, 1) == (2, 3)
  expect shape(2, (1 << 63) - 1) == (2, 64) and shape(2, 1 << 63) is none
}

test "a row, worked by hand" {
  layout = Layout { width: :bits16, words: 2 }
  var row = [u64(0); 2]
  expect layout.pack([11, 22, 33, 44, 55], [10, 20, 30, 40, 50], edit row)
  expect row == [0x0004_0003_0002_0001, 0x0005]
}

test "counters fit just when each is within a lane's reach of its base" {
  width = each(Width.all)
  layout = Layout { width, words: 2 }
  base = List.filled(width.lanes + 1, u64(5))
  var row = [u64(0); 2]
  for i in 0..base.size {
    for counter in [4, 5, 5 + width.max_offset(), 6 + width.max_offset(), u64.max_value()] {
      var counters = copy base
      counters[i] = counter
      expect layout.pack(counters, base, edit row) == (5 <= counter <= 5 + width.max_offset())
    }
  }
}

test "a counter below the base doesn't fit by wrapping around" {
  var row = [u64(0)]
  expect not Layout.tightest(1).pack([0], [u64.max_value()], edit row)
}

test "unpacking undoes packing" (lanes: List<(u32, u64)>, width: Width) {
  layout = Layout { width, words: lanes.size / width.lanes + 1 }
  base = lanes.map(lane => u64(lane.0))
  offsets = lanes.map(lane => lane.1 & width.max_offset())
  counters = List.filled_by(lanes.size, i => base[i] + offsets[i])

  var row = List.filled(layout.words, u64.max_value()), unpacked = List.filled(lanes.size, u64(0))
  expect layout.pack(counters, base, edit row)
  layout.unpack(row, base, edit unpacked)
  expect unpacked == counters and row.all(word => word & width.guards == 0)
  format = Format.new(layout, base)
  for i, counter in counters { expect format.counter(row, i) == counter }
}
