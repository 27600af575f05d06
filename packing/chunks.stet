// Words for claims about a list that's cut into chunks of one size, as rows and strays are. None of
// this is compiled.

// Chunk n, or nothing if the list doesn't have all of it.
pub spec fn chunk_of(items: [u64], n: Int, size: Int) -> [u64] {
  opaque

  claim result.size == 0 or result.size == size

  if 0 <= n and 0 <= size and n * size + size <= items.size {
    items[n * size..n * size + size]
  } else {
    []
  }
}

// Whether two lists differ in no chunk but n.
pub spec fn is_same_but(items: [u64], before: [u64], n: Int, size: Int) -> Bool {
  items.size == before.size and every other: Size {
    other == n or chunk_of(items, other, size) == chunk_of(before, other, size)
  }
}

pub proof fn chunk_is_slice(items: [u64], n: Int, size: Int) {
  require size >= 1

  spec is_there = 0 <= n and n * size + size <= items.size
  claim (chunk_of(items, n, size).size == size) == is_there
  claim if is_there {
    0 <= n * size and chunk_of(items, n, size) == items[n * size..n * size + size]
  }
}

pub proof fn same_or_apart(a: Int, b: Int, size: Int) {
  require size >= 0

  claim if a < b { a * size + size <= b * size }
  claim if b < a { b * size + size <= a * size }

  if a < b { mul_monotonic(a + 1, b, size) }
  if b < a { mul_monotonic(b + 1, a, size) }
}

pub proof fn others_are_same(items: [u64], before: [u64], n: Int, size: Int) {
  require size >= 1, items.size == before.size
  require every at in 0..items.size { n * size <= at < n * size + size or items[at] == before[at] }

  claim is_same_but(items, before, n, size)

  prove every other: Size {
    other == n or chunk_of(items, other, size) == chunk_of(before, other, size)
  } by {
    chunk_is_slice(items, other, size)
    chunk_is_slice(before, other, size)
    same_or_apart(other, n, size)
  }
}
