// Counts edits, and in a long list holds each one back while its row comes from memory.
//
// Changing the row at once would keep the processor waiting for it. So a tick only asks for its row
// and takes a slot, and it's counted when a later tick needs the slot. A clock has just one slot,
// so it has at most one tick held.
//
// The rows and strays don't have the held ticks. A call that reads a clock adds its tick, and one
// that changes a clock settles its tick first.

part of laneclocks

// Enough that a tick seldom has to leave its slot before its row has come.
const slot_count = 256

type HeldTick { clock: Int, copy_number: Size }

const no_tick = HeldTick { clock: -1, copy_number: 0 }

// Counts one more edit by a copy.
pub inline fn Clocks.tick(edit self, clock: Size, copy_number: Size) fails Refusal {
  require clock < @size, copy_number < @copies()

  claim fails == ((old self).edits(clock, copy_number) == u64.max_value())
  claim if succeeds { @has_ticked(old self, clock, copy_number) } else { identical(self, old self) }

  // A held tick may have filled the counter without setting `may_be_full` yet.
  if (@may_be_full or @is_held(clock)) and @counter(clock, copy_number) == u64.max_value() {
    fail :counter_full(copy_number)
  }

  @settle_slot(clock % slot_count)
  if not @may_be_full and edit @held is some(slots) {
    slots[clock % slot_count] = HeldTick { clock, copy_number }
    @patience = slot_count
    @rows.prefetch(clock * @format.layout.words + @format.places[copy_number].word)
    return
  }

  @increment(clock, copy_number)
}

fn Clocks.start_holding(edit self) {
  claim identical(@stored(), (old self).stored()) and @keeps_ticks(old self)

  if @held is none { @held = Box.of([no_tick; slot_count]) }
}

// Returns the copy whose edit a clock's row doesn't have yet.
inline fn Clocks.held_copy(self, clock: Size) -> Size? {
  claim if result is some(copy_number) {
    @tick_in(clock % slot_count) == HeldTick { clock, copy_number }
  } else {
    not @holds_tick(clock)
  }

  if @patience == 0 { return none }
  slots = try @held
  held = slots[clock % slot_count]
  if held.clock == clock { held.copy_number } else { none }
}

inline fn Clocks.is_held(self, clock: Size) -> Bool { @held_copy(clock) is not none }

fn Clocks.held_clocks(self) -> List<Size> {
  claim every clock in result { clock < @size }
  claim every clock: Size {
    if @holds_tick(clock) { result.has(clock) }
  }

  if @patience == 0 { return [] }
  slots = @held else return []
  slots.filter_map(held => Size.of(held.clock))
}

// After many changes with no tick between them, this settles every clock, so that later calls don't
// have to look in the slots.
fn Clocks.settle(edit self, clock: Size) {
  claim @is_like(old self) and @adds_no_ticks(old self) and not @holds_tick(clock)

  if @is_held(clock) { @settle_slot(clock % slot_count) }
  if @patience > 1 { @patience -= 1 } else { @settle_all() }
}

fn Clocks.settle_all(edit self) {
  claim @is_like(old self) and @holds_no_ticks()

  if @patience == 0 { return }
  for slot in 0..slot_count {
    invariant @is_like(old self) and every done in 0..slot { @tick_in(done).clock < 0 }

    @settle_slot(slot)
  }

  @patience = 0
}

inline fn Clocks.settle_slot(edit self, slot: Size) {
  claim @is_like(old self) and @adds_no_ticks(old self) and @tick_in(slot).clock < 0

  edit slots = @held else return
  held = replace(edit slots[slot], no_tick)
  if held.clock >= 0 { @increment(held.clock, held.copy_number) }
}

inline fn Clocks.increment(edit self, clock: Size, copy_number: Size) {
  proved require @can_change(clock) and copy_number < @base.size

  claim @has_ticked(old self, clock, copy_number) and @keeps_ticks(old self)

  spec was = @stored()
  proof clock_is_sound(was, clock)
  if @format.increment(edit @rows, clock, copy_number) {
    proof one_row_changed(@stored(), was, clock)
  } else {
    @increment_unpacked(clock, copy_number)
  }
}

fn Clocks.increment_unpacked(edit self, clock: Size, copy_number: Size) {
  proved require @can_change(clock) and copy_number < @base.size

  claim @has_ticked(old self, clock, copy_number) and @keeps_ticks(old self)

  spec was = @stored()
  proof clock_is_sound(was, clock)
  if is_stray(@row(clock)[0]) {
    edit whole = @strays[clock >> @segment_bits]
    if strays.increment(@format, @rows, edit whole, clock, copy_number) == u64.max_value() {
      @may_be_full = true
    }

    proof one_clock_changed(@stored(), was, clock)
  } else {
    var counters = @counters(clock)
    counters[copy_number] += 1
    @store(clock, counters)
  }
}
