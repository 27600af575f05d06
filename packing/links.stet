// A list of numbers that take four bytes each, unless one of them needs more.

// `high` has the upper halves of just as many numbers as have needed it to.
pub type Links { low: List<u32>, high: List<u32> = [] }
  claim @high.size <= @low.size

pub fn Links.zeros(count: Size) -> Links {
  claim result.count() == count and every at in 0..count { result.item(at) == 0 }

  Links { low: List.filled(count, u32(0)) }
}

pub fn Links.count(self) -> Size { @low.size }

// How many of the numbers from `start` up to `end` are odd.
pub simd fn Links.count_odd(self, start: Size, end: Size) -> Size {
  @low[start..end].count(low => low % 2 == 1)
}

pub inline fn Links.get(self, at: Size) -> u64 {
  claim at < @count() and result == @item(at)

  if at < @high.size { (u64(@high[at]) << 32) | u64(@low[at]) } else { @low[at] }
}

pub inline fn Links.set(edit self, at: Size, link: u64) {
  claim @count() == old @count() and at < @count()
  claim every i in 0..@count() {
    @item(i) == if i == at { link } else { (old self).item(i) }
  }

  @low[at] = u32.wrap(link)
  high = u32(link >> 32)
  if high != 0 { @high.grow_to(at + 1, 0) }
  if at < @high.size { @high[at] = high }
}

pub fn Links.add_zeros(edit self, count: Size) {
  claim @count() == old @count() + count
  claim every i in 0..@count() {
    @item(i) == if i < old @count() { (old self).item(i) } else { 0 }
  }

  @low.grow_by(count, 0)
}

pub inline fn Links.push(edit self, link: u64) {
  claim @count() == old @count() + 1
  claim every i in 0..@count() {
    @item(i) == if i < old @count() { (old self).item(i) } else { link }
  }

  @low.push(0)
  @set(@low.size - 1, link)
}

pub fn Links.swap_remove(edit self, at: Size) {
  claim @count() == old @count() - 1
  claim every i in 0..@count() {
    @item(i) == (old self).item(if i == at { @count() } else { i })
  }

  last = @low.size - 1
  @set(at, @get(last))
  @low.truncate(last)
  @high.truncate(last)
}

pub inline fn Links.prefetch(self, at: Size) { @low.prefetch(at) }

// What `get` returns. This is only for the claims, and is never compiled.
pub spec fn Links.item(self, at: Int) -> u64 {
  opaque
  u64(Int(@high.get(at) else 0) * (1 << 32) + Int(@low.get(at) else 0))
}
