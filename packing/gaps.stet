// Writes numbers that are in order as the gaps between them, which mostly take a byte each.
//
// Each byte is added to a running total. Unless it's `more`, the total is then the next number.

pub const more: u8 = 255

// The most bytes that `write` will append.
pub fn most_bytes(start: Size, numbers: [Size]) -> Size {
  numbers.size + ((numbers.last() else start) - start) / more
}

pub fn write(start: Size, numbers: [Size], edit out: List<u8>) {
  proved require are_in_order(numbers, start, Size.largest())

  spec size = old out.size
  claim (old out).is_prefix_of(out) and are_same(numbers, numbers_in(out[size..], start))
  claim out.size == size or out[out.size - 1] != more

  var total = start
  spec var written: List<u8> = []
  for n, number in numbers {
    // The bytes so far read back as the numbers so far.
    invariant out == old out + written and are_same(numbers[..n], numbers_in(written, start))

    while number - total >= more {
      invariant out == old out + written and are_same(numbers[..n], numbers_in(written, start))
      invariant total == start + written.sum() and total <= number

      spec written = written + [more]
      out.push(more)
      total += more
    }

    spec written = written + [u8(number - total)]
    out.push(u8(number - total))
    total = number
  }
}

// Returns none unless the bytes hold just `count` numbers, which are all below `limit`.
pub fn read(bytes: [u8], start: Size, count: Size, limit: Size) -> List<Size>? {
  spec found = numbers_in(bytes, start)
  claim (result is not none)
    == (bytes.last() != more and found.size == count and every number in found { number < limit })
  claim if result is some(numbers) {
    are_same(numbers, found) and are_in_order(numbers, start, limit)
  }

  if bytes.count(byte => byte != more) != count or bytes.last() == more { return none }

  var numbers = List<Size>(), total: Int = start
  numbers.reserve_exact(count)
  for at, byte in bytes {
    invariant total == start + bytes[..at].sum()
      and are_same(numbers, numbers_in(bytes[..at], start))
    invariant are_in_order(numbers, start, min(total + 1, limit))

    total += byte
    if total >= limit { return none }
    if byte != more { numbers.push(total) }
  }

  numbers
}

// The rest is only for the claims, and is never compiled.

pub spec fn numbers_in(bytes: [u8], start: Int) -> [Int] {
  claim result.size == bytes.count(byte => byte != more)
  claim if bytes.last() is some(last) and last != more { result.last() == start + bytes.sum() }

  last = bytes.last() else return []
  before = numbers_in(bytes[..bytes.size - 1], start)
  if last == more { before } else { before + [start + bytes.sum()] }
}

pub spec fn are_same(numbers: [Size], others: [Int]) -> Bool {
  numbers.size == others.size and every n in 0..numbers.size { numbers[n] == others[n] }
}

// Whether the numbers are from `start` up to `limit`, and none is less than one before it.
pub spec fn are_in_order(numbers: [Size], start: Int, limit: Int) -> Bool {
  every b in 0..numbers.size {
    start <= numbers[b] < limit and every a in 0..b { numbers[a] <= numbers[b] }
  }
}
