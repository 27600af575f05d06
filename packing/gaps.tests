fn written(start: Size, numbers: [Size]) -> List<u8> {
  var bytes = List<u8>()
  write(start, numbers, edit bytes)
  bytes
}

expect written(10, [10, 10, 11, 265, 520, 1031]) == [0, 0, 1, 254, 255, 0, 255, 255, 1]

test "numbers come back, from no more bytes than were allowed for" (start: u32, gaps: List<u16>) {
  var numbers = List<Size>()
  for gap in gaps { numbers.push((numbers.last() else Int(start)) + gap) }

  bytes = written(start, numbers)
  expect read(bytes, start, numbers.size, Size.largest()) == numbers
  expect bytes.size <= most_bytes(start, numbers)
}

test "too many numbers, too few, one that's too high and an unfinished gap are refused" {
  expect read([1, 2], 10, 2, 14) == [11, 13]
  expect read([1, 2], 10, 1, 14) is none and read([1, 2], 10, 3, 14) is none
  expect read([1, 2], 10, 2, 13) is none
  expect read([1, 2, 255], 10, 2, 1000) is none
}
