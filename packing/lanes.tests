test "each width has a guard at the top of every lane that fits in a word" {
  for width in Width.all {
    var guards = u64(0)
    for lane in 1..=width.lanes { guards |= u64(1) << (lane * width.bits - 1) }
    expect width.lanes == 64 / width.bits and width.guards == guards
  }
}

test "four lanes, worked by hand" {
  width = Width.bits16
  a: u64 = 0x0005_7fff_0000_0009
  b: u64 = 0x0005_0000_7fff_000a
  expect width.offset(a, 0) == 9 and width.offset(a, 2) == 0x7fff
  expect width.behind(a, b) == 0x0000_0000_8000_8000
  expect width.behind(b, a) == 0x0000_8000_0000_0000
  expect width.larger(a, b) == 0x0005_7fff_7fff_000a
}

test "a whole word gives the answers of one lane at a time" (x: u64, y: u64) {
  for width in Width.all {
    a = x & ~width.guards
    b = y & ~width.guards
    expect width.larger(a, b) & width.guards == 0
    for lane in 0..width.lanes {
      guard = u64(1) << ((lane + 1) * width.bits - 1)
      (in_a, in_b) = (width.offset(a, lane), width.offset(b, lane))
      expect (width.behind(a, b) & guard != 0) == (in_a < in_b)
      expect width.offset(width.larger(a, b), lane) == max(in_a, in_b)
    }
  }
}
