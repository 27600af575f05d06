// Lends out buffers of counters, so that a call on one clock seldom has to allocate.

// Lends `use` a buffer, which is on the stack unless it's long.
pub inline fn with_zeros<R: Owned, E>(size: Size, use: fn(edit [u64]) -> R fails E) -> R fails E {
  with_zeros_and(size, true, (edit buffer, take _) => use(edit buffer))
}

// Also hands `use` a value to keep, since a closure can't move one that it has captured.
pub inline fn with_zeros_and<V: Owned, R: Owned, E>(
  size: Size,
  take value: V,
  use: fn(edit [u64], take V) -> R fails E,
) -> R fails E {
  var short = [u64(0); 32], long = List<u64>()
  if size > short.size { long.grow_by(size, 0) }
  edit buffer = if size > short.size { long[..] } else { short[..size] }
  use(edit buffer, value)
}

// Calls `use` with just one counter for each copy, leaving any more out and adding zeros for any
// that are missing.
pub inline fn with_resized<R: Owned>(counters: [u64], copies: Size, use: fn([u64]) -> R) -> R {
  if counters.size >= copies { return use(counters[..copies]) }
  with_zeros(copies, (edit padded) => {
    padded[..counters.size].copy_from(counters)
    use(padded)
  })
}
