// What a list of clocks stands for, and what keeps that well defined. The claims are written in
// these words, and none of this is compiled.

part of laneclocks

// A clock's unpacked counter for a copy, which is what `counter` returns. A clock or a copy that
// the list doesn't have has no edits.
pub spec fn Clocks.edits(self, clock: Int, copy_number: Int) -> Int {
  is_held = clock >= 0 and @tick_in(clock % slot_count) == HeldTick { clock, copy_number }
  @stored().edits(clock, copy_number) + Int(is_held)
}

// Whether this is the verdict on a clock that does or doesn't lack some of another's edits, and
// does or doesn't have some that the other lacks.
pub spec fn Verdict.means(self, lacks_edits: Bool, has_extra_edits: Bool) -> Bool {
  match self {
    :equal => not lacks_edits and not has_extra_edits
    :earlier => lacks_edits and not has_extra_edits
    :later => not lacks_edits and has_extra_edits
    :conflicting => lacks_edits and has_extra_edits
  }
}

// Whether unpacked counters would give this verdict on a clock and one of another list, or this
// one.
pub spec fn Clocks.has_verdict(
  self,
  found: Verdict,
  clock: Int,
  other: Clocks,
  other_clock: Int,
) -> Bool {
  opaque
  copies = max(@base.size, other.base.size)
  found.means(
    any i in 0..copies { @edits(clock, i) < other.edits(other_clock, i) },
    any i in 0..copies { @edits(clock, i) > other.edits(other_clock, i) },
  )
}

// Whether a clock has all the edits of these counters.
pub spec fn Clocks.includes(self, clock: Int, counters: [u64]) -> Bool {
  every i in 0..counters.size { counters[i] <= @edits(clock, i) }
}

// Whether these counters have all the edits of a clock.
pub spec fn Clocks.is_included_in(self, clock: Int, counters: [u64]) -> Bool {
  every i in 0..@base.size { @edits(clock, i) <= item_or_zero(counters, i) }
}

// Whether a clock has just the edits of these counters.
pub spec fn Clocks.has_counters(self, clock: Int, counters: [u64]) -> Bool {
  every i: Size { @edits(clock, i) == item_or_zero(counters, i) }
}

// Whether a clock has the edits that it had before and those of these counters, and no others.
pub spec fn Clocks.has_merged(self, before: Clocks, clock: Int, counters: [u64]) -> Bool {
  every i: Size {
    @edits(clock, i) == max(before.edits(clock, i), item_or_zero(counters, i))
  }
}

// Whether these counters have no edits by a copy that the list lacks.
pub spec fn Clocks.knows_copies(self, counters: [u64]) -> Bool {
  every i in @base.size..counters.size { counters[i] == 0 }
}

// Whether every clock has the counters that it had before.
pub spec fn Clocks.keeps_counters(self, before: Clocks) -> Bool {
  @size == before.size and every clock: Size {
    every i: Size { @edits(clock, i) == before.edits(clock, i) }
  }
}

// Whether the copies are the same, and every clock but one has the counters that it had before.
pub spec fn Clocks.keeps_others(self, before: Clocks, changed: Int) -> Bool {
  @base.size == before.base.size and every clock: Size {
    every i: Size {
      clock == changed or @edits(clock, i) == before.edits(clock, i)
    }
  }
}

// Whether the list has the same clocks and copies, with the same counters.
pub spec fn Clocks.is_like(self, before: Clocks) -> Bool {
  @base.size == before.base.size and @keeps_counters(before)
}

// Whether one counter is 1 higher than before, and nothing else has changed.
pub spec fn Clocks.has_ticked(self, before: Clocks, clock: Int, copy_number: Int) -> Bool {
  @size == before.size and @keeps_others(before, clock) and every i: Size {
    @edits(clock, i) == before.edits(clock, i) + Int(i == copy_number)
  }
}

// The rest is about how the list is kept.

internal spec fn Clocks.has_probe(self, probe: LazyProbe, counters: [u64]) -> Bool {
  opaque

  claim if probe.made is none { result }

  probe.is_for(@format, counters)
}

// A list's rows and strays, which are all of it but the held ticks.
spec data Stored {
  format: Format,
  rows: List<u64>,
  strays: List<List<u64>>,
  segment_bits: SegmentBits,
  size: Size,
}

spec fn Clocks.stored(self) -> Stored {
  Stored { format: @format, rows: @rows, strays: @strays, segment_bits: @segment_bits, size: @size }
}

spec fn Stored.row(self, clock: Int) -> [u64] { @format.row(@rows, clock) }

spec fn Stored.strays_near(self, clock: Int) -> [u64] {
  @strays.get(clock >> @segment_bits) else []
}

spec fn Stored.edits(self, clock: Int, i: Int) -> Int {
  opaque

  claim 0 <= result <= u64.max_value()
  claim (0 <= clock < @size and 0 <= i < @format.base.size) or result == 0

  if 0 <= clock < @size { strays.edits(@format, @row(clock), @strays_near(clock), i) } else { 0 }
}

// Each clock has a row that's packed or leads to a stray, and no two share a stray.
spec fn Stored.is_valid(self) -> Bool {
  opaque
  @rows.size == @size * @format.layout.words
    and @strays.size == segments_for(@size, @segment_bits)
    and (every s in 0..@strays.size { chunks.is_whole(@strays[s], @format.base.size) })
    and (every clock in 0..@size { strays.is_sound(@format, @row(clock), @strays_near(clock)) })
    and every a in 0..@size {
      every b in 0..@size {
        a == b or a >> @segment_bits != b >> @segment_bits or strays.are_apart(@row(a), @row(b))
      }
    }
}

spec fn segments_for(size: Int, segment_bits: SegmentBits) -> Int {
  ((size - 1) >> segment_bits) + 1
}

// Whether no counter is the largest u64, and no full lane would be.
spec fn Stored.has_room(self) -> Bool {
  (every i in 0..@format.base.size { @format.base[i] + @format.max_offset < u64.max_value() })
    and every clock: Size {
      every i: Size { @edits(clock, i) < u64.max_value() }
    }
}

spec fn Clocks.tick_in(self, slot: Int) -> HeldTick {
  if @held is some(slots) and 0 <= slot < slot_count { slots[slot] } else { no_tick }
}

// Whether a slot is empty, or has a tick that will be found and can be counted.
spec fn Clocks.is_slot_valid(self, slot: Int) -> Bool {
  held = @tick_in(slot)
  held.clock < 0
    or (@patience > 0
      and held.clock < @size
      and held.clock % slot_count == slot
      and held.copy_number < @base.size
      and @stored().edits(held.clock, held.copy_number) < u64.max_value())
}

spec fn Clocks.holds_tick(self, clock: Int) -> Bool {
  clock >= 0 and @tick_in(clock % slot_count).clock == clock
}

spec fn Clocks.holds_no_ticks(self) -> Bool {
  every slot in 0..slot_count { @tick_in(slot).clock < 0 }
}

spec fn Clocks.keeps_ticks(self, before: Clocks) -> Bool {
  every slot in 0..slot_count { @tick_in(slot) == before.tick_in(slot) }
}

spec fn Clocks.adds_no_ticks(self, before: Clocks) -> Bool {
  every slot in 0..slot_count {
    @tick_in(slot).clock < 0 or @tick_in(slot) == before.tick_in(slot)
  }
}

// A clock's row can only be changed while it has no tick held.
spec fn Clocks.can_change(self, clock: Int) -> Bool {
  0 <= clock < @size and not @holds_tick(clock)
}

spec fn Clocks.changes_only(self, before: Clocks, clock: Int) -> Bool {
  @size == before.size and @keeps_others(before, clock) and @keeps_ticks(before)
}

// Whether a repack can give the list this many copies, and merge in the other list if there is one.
spec fn Clocks.can_take(self, copies: Int, other: read Clocks?) -> Bool {
  copies >= @base.size and if other is some(peer) { copies >= peer.base.size and @holds_no_ticks() }
}

spec fn Clocks.has_taken(self, before: Clocks, copies: Int, other: read Clocks?) -> Bool {
  @base.size == copies
    and @size == max(before.size, other?.size else 0)
    and @keeps_ticks(before)
    and every clock: Size {
      every i: Size {
        @stored().edits(clock, i) == merged_edits(before.stored(), other, clock, i)
      }
    }
}

spec fn merged_edits(ours: Stored, other: read Clocks?, clock: Int, i: Int) -> Int {
  max(ours.edits(clock, i), if other is some(peer) { peer.stored().edits(clock, i) } else { 0 })
}
