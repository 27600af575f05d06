// A list of numbers that take four bytes each, unless one of them needs more.

// `high` has the upper halves of just as many numbers as have needed it to.
pub type Links { low: List<u32>, high: List<u32> = [] }

pub fn Links.zeros(count: Size) -> Links { Links { low: List.filled(count, u32(0)) } }

pub fn Links.count(self) -> Size { @low.size }

pub inline fn Links.get(self, at: Size) -> u64 {
  if at < @high.size { (u64(@high[at]) << 32) | u64(@low[at]) } else { @low[at] }
}

pub inline fn Links.set(edit self, at: Size, link: u64) {
  @low[at] = u32.wrap(link)
  high = u32(link >> 32)
  if high != 0 { @high.grow_to(at + 1, 0) }
  if at < @high.size { @high[at] = high }
}

pub fn Links.add_zeros(edit self, count: Size) { @low.grow_by(count, 0) }

pub inline fn Links.push(edit self, link: u64) {
  @low.push(0)
  @set(@low.size - 1, link)
}

pub fn Links.swap_remove(edit self, at: Size) {
  last = @low.size - 1
  @set(at, @get(last))
  @low.truncate(last)
  @high.truncate(last)
}

pub inline fn Links.prefetch(self, at: Size) { @low.prefetch(at) }
