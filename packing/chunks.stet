// Words for claims about a list that's cut into chunks of one size, as rows and strays are. None of
// this is compiled.

// Chunk n, or nothing if the list doesn't have all of it.
pub spec fn chunk_of(items: [u64], n: Int, size: Int) -> [u64] {
  opaque

  claim result.size == 0 or (result.size == size and 0 <= n < items.size)

  if 0 <= n and 0 <= size and n * size + size <= items.size {
    items[n * size..n * size + size]
  } else {
    []
  }
}

// Whether two lists differ in no chunk but n.
pub spec fn is_same_but(items: [u64], before: [u64], n: Int, size: Int) -> Bool {
  items.size == before.size and every other: Size {
    other == n or chunk_of(items, other, size) == chunk_of(before, other, size)
  }
}

// Like `chunk_of`, but the end of the list may cut it short, as it does for `chunk_up_to`.
pub spec fn piece_of(items: [u64], n: Int, size: Int) -> [u64] {
  opaque
  if 0 <= n and 0 <= size {
    items[min(n * size, items.size)..min(n * size + size, items.size)]
  } else {
    []
  }
}

// Whether a list has no part of a chunk at its end.
pub spec fn is_whole(items: [u64], size: Int) -> Bool {
  opaque
  if size <= 0 { items.size == 0 } else { items.size % size == 0 }
}

pub proof fn chunk_is_slice(items: [u64], n: Int, size: Int) {
  require size >= 1

  spec is_there = 0 <= n and n * size + size <= items.size
  claim (chunk_of(items, n, size).size == size) == is_there
  claim if is_there {
    0 <= n * size and chunk_of(items, n, size) == items[n * size..n * size + size]
  }
}

pub proof fn same_or_apart(a: Int, b: Int, size: Int) {
  require size >= 0

  claim if a < b { a * size + size <= b * size }
  claim if b < a { b * size + size <= a * size }
}

pub proof fn others_are_same(items: [u64], before: [u64], n: Int, size: Int) {
  require size >= 1, items.size == before.size
  require every at in 0..items.size { n * size <= at < n * size + size or items[at] == before[at] }

  claim is_same_but(items, before, n, size)
}

pub proof fn count_of_chunks(items: [u64], count: Int, size: Int) {
  require size >= 1, items.size == count * size

  claim 0 <= count <= items.size and items.size / size == count and is_whole(items, size)
  claim every n in 0..count { chunk_of(items, n, size).size == size }

  claim every n: Size { n < count or chunk_of(items, n, size).size == 0 }
}

// Adding to a list leaves its chunks as they were.
pub proof fn prefix_has_chunks(items: [u64], prefix: [u64], size: Int) {
  require size >= 1, prefix.size <= items.size, items[..prefix.size] == prefix

  claim every n in 0..prefix.size {
    chunk_of(prefix, n, size).size == 0 or chunk_of(items, n, size) == chunk_of(prefix, n, size)
  }
}

pub proof fn front_has_chunks(items: [u64], count: Int, size: Int) {
  require size >= 1, 0 <= count <= items.size / size

  claim 0 <= count * size <= items.size
  claim every n in 0..count {
    chunk_of(items[..count * size], n, size) == chunk_of(items, n, size)
  }
}

pub proof fn end_is_same(items: [u64], before: [u64], count: Int, size: Int) {
  require size >= 1, 0 <= count, items.size == before.size
  require every at in count * size..items.size { items[at] == before[at] }

  claim every n: Size {
    n < count or chunk_of(items, n, size) == chunk_of(before, n, size)
  }
}

pub proof fn chunks_are_counted(items: [u64], size: Int) {
  require size >= 1

  claim every n in 0..items.size {
    (chunk_of(items, n, size).size > 0) == (n < items.size / size)
  }
}

pub proof fn chunk_is_replaced(items: [u64], before: [u64], n: Int, chunk: [u64]) {
  spec size = chunk.size

  require size >= 1, items.size == before.size, 0 <= n * size <= items.size - size
  require items[n * size..n * size + size] == chunk
  require every at in 0..items.size { n * size <= at < n * size + size or items[at] == before[at] }

  claim chunk_of(items, n, size) == chunk and is_whole(items, size) == is_whole(before, size)
  claim is_same_but(items, before, n, size)
}

pub proof fn chunk_is_added(items: [u64], chunk: [u64]) {
  spec size = chunk.size

  require size >= 1, is_whole(items, size)

  spec count = items.size / size
  claim is_whole(items + chunk, size) and 0 <= count <= items.size
  claim chunk_of(items, count, size).size == 0 and chunk_of(items + chunk, count, size) == chunk
  claim every n in 0..items.size {
    chunk_of(items, n, size).size == 0
      or chunk_of(items + chunk, n, size) == chunk_of(items, n, size)
  }
}

// A run of chunks has the same ones as its list, numbered from 0, unless the list ends first.
pub proof fn part_has_chunks(items: [u64], run: [u64], first: Int, count: Int, size: Int) {
  require size >= 1, 0 <= first, 0 <= count
  require run == items[min(first * size, items.size)..min((first + count) * size, items.size)]

  claim every n in 0..count { chunk_of(run, n, size) == chunk_of(items, first + n, size) }

  claim every total: Size {
    if items.size == total * size { run.size == (total - first).clamp(0, count) * size }
  }
}

pub proof fn piece_is_slice(items: [u64], n: Int, size: Int) {
  require 0 <= n, 0 <= size

  claim 0 <= n * size
  claim piece_of(items, n, size)
    == items[min(n * size, items.size)..min(n * size + size, items.size)]
}

// Changing the pieces from `start` up to `end` leaves the others alone.
pub proof fn other_pieces_are_same(items: [u64], before: [u64], start: Int, end: Int, size: Int) {
  require 0 <= size, items.size == before.size
  require every at in 0..items.size { start * size <= at < end * size or items[at] == before[at] }

  claim every n: Size {
    start <= n < end or piece_of(items, n, size) == piece_of(before, n, size)
  }
}

pub proof fn part_has_pieces(items: [u64], first: Int, count: Int, size: Int) {
  require 0 <= first, 0 <= count, 0 <= size

  spec run = items[min(first * size, items.size)..min((first + count) * size, items.size)]
  claim every n in 0..count { piece_of(run, n, size) == piece_of(items, first + n, size) }
}

// Piece n of a list of `total` chunks, with `count` chunks to a piece.
pub proof fn piece_has_chunks(items: [u64], total: Size, n: Int, count: Int, size: Int) {
  require size >= 1, 0 <= n, 0 <= count, items.size == total * size

  spec piece = piece_of(items, n, count * size)
  claim every r in 0..count {
    chunk_of(piece, r, size) == chunk_of(items, n * count + r, size)
  }

  claim piece.size / size == (total - n * count).clamp(0, count)
}

pub proof fn piece_is_short(items: [u64], n: Int, count: Int, size: Int) {
  require size >= 1, 0 <= n, 0 <= count

  claim piece_of(items, n, count * size).size / size <= count
}
