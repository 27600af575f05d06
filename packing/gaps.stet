// Writes numbers that are in order as the gaps between them, which mostly take a byte each.
//
// Each byte is added to a running total. Unless it's `more`, the total is then the next number.

const more: u8 = 255

// The most bytes that `write` will append.
pub fn most_bytes(start: Size, numbers: [Size]) -> Size {
  numbers.size + ((numbers.last() else start) - start) / more
}

pub fn write(start: Size, numbers: [Size], edit out: List<u8>) {
  var total = start
  for number in numbers {
    while number - total >= more {
      out.push(more)
      total += more
    }

    out.push(u8(number - total))
    total = number
  }
}

// Returns none unless the bytes hold just `count` numbers, which are all below `limit`.
pub fn read(bytes: [u8], start: Size, count: Size, limit: Size) -> List<Size>? {
  if bytes.count(byte => byte != more) != count or bytes.last() == more { return none }

  var numbers = List<Size>(), total: Int = start
  numbers.reserve_exact(count)
  for byte in bytes {
    total += byte
    if total >= limit { return none }
    if byte != more { numbers.push(total) }
  }

  numbers
}
