// Vector clocks that are stored as small offsets from a shared base, packed into words.
//
// A clock has one counter for each copy of a record, which says how many of that copy's edits it
// includes. Copies are numbered from 0. In a list of counters, a copy that's past the end has made
// no edits.

pub module

part repacking, replicas, ticks

import parallel
import ./packing/blocks { Pairing, block_size }
import ./packing/columns { Rows }
import ./packing/fit { Fit }
import ./packing/format { Format }
import ./packing/lanes { stray_mark }
import ./packing/layout { Layout }
import ./packing/strays { is_stray, with_zeros }

// A list of clocks, numbered from 0. Asking for a clock or a copy that isn't there panics.
//
// Each clock has a row in `rows`. Those that don't fit the lanes are strays, which are kept whole.
// The clocks are divided into segments, each with its own list of strays, so that several cores can
// work on them at once.
pub type Clocks {
  pub readonly size: Size,
  pub readonly base: List<u64>,
  format: Format,
  rows: List<u64>,
  segment_bits: SegmentBits,
  strays: List<List<u64>>,
  stray_words: Size = 0,
  stray_limit: Size = 0,    // The clocks are repacked when `stray_words` grows past this.
  reviewed_size: Size = 0,  // The size when the lanes' width was last chosen or reviewed.
  held: Box<[HeldTick; slot_count]>? = none,
  patience: Size = 0,  // How many more changes the held ticks will outlast. At 0, there are none.
  may_be_full: Bool = false,  // Unless this is set, no stored counter is the largest u64.
}

// A segment has 2 to this power clocks.
internal type SegmentBits = Int where 3 <= it <= 20

// Two lists' segments then fit a core's own cache, even with rows of several words.
const usual_segment_bits = 14

// How one clock stands to another. `earlier` means that the other has all of its edits and more.
pub type Verdict = equal | earlier | later | conflicting

// A call that's refused changes nothing.
pub type Refusal = unknown_copy(Size) | counter_full(Size)

Refusal is Shown {
  fn text(self) -> Text {
    match self {
      :unknown_copy(number) => "the clock has edits by copy {number}, which hasn't been added"
      :counter_full(number) => "the counter of copy {number} can't go any higher"
    }
  }
}

// Makes `size` clocks that have no edits.
pub fn Clocks.new(copies: Size, size: Size = 0) -> Clocks {
  Clocks.with_segments(copies, size, usual_segment_bits)
}

// With small segments, a test's short list works as a long one does.
internal fn Clocks.with_segments(copies: Size, size: Size, segment_bits: SegmentBits) -> Clocks {
  format = Format.new(Layout.tightest(copies), List.filled(copies, u64(0)))
  row_words = size * format.layout.words
  var clocks = Clocks {
    size,
    base: format.base,
    format,
    rows: List.filled(row_words, u64(0)),
    segment_bits,
    strays: List.filled(size.ceil_div(1 << segment_bits), []),
    stray_limit: stray_allowance(row_words),
  }

  clocks.review_length()
  clocks
}

// Starts to fetch a clock's row. The clock may be past the end.
internal inline fn Clocks.prefetch(self, clock: Size) {
  @rows.prefetch(clock * @format.layout.words)
}

pub fn Clocks.copies(self) -> Size { @base.size }

// The width of a lane, with its guard bit.
pub fn Clocks.lane_bits(self) -> Int { @format.layout.width.bits }

// The 64-bit words that all the clocks take, apart from the base and any spare capacity.
pub fn Clocks.words_used(self) -> Size { @rows.size + @stray_words }

pub fn Clocks.counter(self, clock: Size, copy_number: Size) -> u64 {
  require clock < @size, copy_number < @copies()

  claim if @is_consistent() { result == @edits(clock, copy_number) }

  row = @row(clock)
  stored = if is_stray(row[0]) {
    @stray(clock)[copy_number]
  } else {
    @format.counter(row, copy_number)
  }

  stored + u64(Int(@held_copy(clock) == copy_number))
}

pub inline fn Clocks.counters(self, clock: Size) -> List<u64> {
  require clock < @size

  var counters = copy @base  // This is allocated faster than a list of zeros.
  @read_counters(clock, edit counters)
  counters
}

// Like `counters`, but fills a buffer that can be used again. Any extra items are set to 0.
pub inline fn Clocks.read_counters(self, clock: Size, edit counters: [u64]) {
  require clock < @size, counters.size >= @copies()

  @read_stored(clock, edit counters)
  if @held_copy(clock) is some(copy_number) { counters[copy_number] += 1 }
}

inline fn Clocks.read_stored(self, clock: Size, edit counters: [u64]) {
  if counters.size > @copies() { counters[@copies()..].fill(0) }
  if not @format.unpack(@rows, clock, edit counters[..@copies()]) {
    counters[..@copies()].copy_from(@stray(clock))
  }
}

// Adds a clock at the end, and returns its number.
pub fn Clocks.push(edit self, counters: [u64]) -> Size fails Refusal {
  @check_copies(counters)
  @append(counters)
  @size - 1
}

pub inline fn Clocks.set(edit self, clock: Size, counters: [u64]) fails Refusal {
  require clock < @size

  @check_copies(counters)
  if @patience > 0 { @settle(clock) }
  if counters.size == @copies() {
    if @format.pack(counters, edit @rows.chunk(clock, @format.layout.words)) { return }
  }

  @store(clock, counters)
}

// Removes a clock, and gives its number to the last one, as a List's `swap_remove` does.
pub fn Clocks.swap_remove(edit self, clock: Size) {
  require clock < @size

  last = @size - 1
  @settle(clock)
  @settle(last)
  words = @format.layout.words
  if is_stray(@row(last)[0]) and (last >> @segment_bits) != (clock >> @segment_bits) {
    @place(clock, @counters(last))
  } else {
    @rows.copy_items(last * words, clock * words, words)
  }

  @size = last
  @rows.truncate(last * words)
  if last % @segment_size() == 0 { @stray_words -= @strays.remove(@strays.size - 1).size }
}

// Gives a clock all the edits of another one.
pub inline fn Clocks.merge(edit self, clock: Size, other: Size) {
  require clock < @size, other < @size

  if @patience > 0 {
    @settle(clock)
    @settle(other)
  }

  if not @format.merge(edit @rows, clock, other) { @merge_strays(clock, other) }
}

fn Clocks.merge_strays(edit self, clock: Size, other: Size) {
  with_zeros(@copies(), (edit counters) => {
    @read_counters(other, edit counters)
    @raise_to(clock, counters)
  })
}

// Gives a clock all the edits of one that isn't in the list.
pub inline fn Clocks.merge_counters(edit self, clock: Size, counters: [u64]) fails Refusal {
  require clock < @size

  @check_copies(counters)
  if @patience > 0 { @settle(clock) }
  if counters.size == @copies() and @format.raise(edit @rows, clock, counters) { return }
  @raise_to(clock, counters)
}

// Adds copies that have made no edits, and returns the number of the first. This takes spare lanes
// if it can, and otherwise repacks.
pub fn Clocks.add_copies(edit self, count: Size) -> Size {
  first = @copies()
  if count == 0 { return first }
  if first + count > @format.layout.lanes() {
    @refit(first + count, none)
    return first
  }

  @base.grow_by(count, 0)
  @format = Format.new(@format.layout, @base)
  @review_length()
  @strays.parallel_each((_, edit whole) => { whole = strays.widened(whole, first, count) })

  // Each stray is longer now, but that's no reason to repack any sooner.
  before = @stray_words
  @count_strays()
  @stray_limit += @stray_words - before
  first
}

// Says how clock a stands to clock b.
pub inline fn Clocks.compare(self, a: Size, b: Size) -> Verdict {
  require a < @size, b < @size

  tested claim if @is_consistent() and @is_well_packed(a) and @is_well_packed(b) {
    result.means(
      any i in 0..@copies() { @edits(a, i) < @edits(b, i) },
      any i in 0..@copies() { @edits(a, i) > @edits(b, i) },
    )
  }

  if @is_held(a) or @is_held(b) { return @compare_unpacked(a, self, b) }
  (is_behind, is_ahead) = @format.compare(@rows, a, b) else return @compare_unpacked(a, self, b)
  verdict(is_behind, is_ahead)
}

// Says how a clock stands to one that isn't in the list, such as one that a peer has sent.
pub inline fn Clocks.compare_to(self, clock: Size, counters: [u64]) -> Verdict {
  require clock < @size

  tested claim if @is_consistent() {
    result.means(not @includes(clock, counters), not @is_included_in(clock, counters))
  }

  if counters.size == @copies() and not @is_held(clock) {
    if @format.compare_to(@rows, clock, counters) is some(found) {
      return verdict(found.0, found.1)
    }
  }

  @compare_resized(clock, counters)
}

// Like `compare_to`, but it also suits a stray, a held tick and a list of any length.
fn Clocks.compare_resized(self, clock: Size, counters: [u64]) -> Verdict {
  (is_behind, is_ahead) = with_resized(counters, @copies(), theirs => {
    if @is_held(clock) { return compare_counters(@counters(clock), theirs) }
    @format.compare_to(@rows, clock, theirs) else compare_counters(@stray(clock), theirs)
  })

  verdict(is_behind or unknown_copy(counters, @copies()) is not none, is_ahead)
}

// Says whether a has a counter that's less than b's, and whether it has a greater one.
fn compare_counters(a: [u64], b: [u64]) -> (Bool, Bool) {
  require a.size == b.size

  var is_behind = false, is_ahead = false
  for i, counter in a {
    is_behind |= counter < b[i]
    is_ahead |= counter > b[i]
  }

  (is_behind, is_ahead)
}

// Says how a clock stands to one of another list, or of this one. Either may be past the end.
fn Clocks.compare_unpacked(self, clock: Size, other: Clocks, other_clock: Size) -> Verdict {
  copies = max(@copies(), other.copies())
  with_zeros(copies, (edit ours) => with_zeros(copies, (edit theirs) => {
    if clock < @size { @read_counters(clock, edit ours[..@copies()]) }
    if other_clock < other.size {
      other.read_counters(other_clock, edit theirs[..other.copies()])
    }

    (is_behind, is_ahead) = compare_counters(ours, theirs)
    verdict(is_behind, is_ahead)
  }))
}

// A clock is behind if the other has an edit that it lacks. Verdicts are hard to predict, so this
// looks one up instead of branching.
inline fn verdict(is_a_behind: Bool, is_b_behind: Bool) -> Verdict {
  [Verdict.equal, :earlier, :later, :conflicting][Int(is_a_behind) + 2 * Int(is_b_behind)]
}

// Copies aren't added for a list of counters, since one from a faulty peer could then make every
// clock huge.
inline fn Clocks.check_copies(self, counters: [u64]) fails Refusal {
  if counters.size <= @copies() { return }
  if unknown_copy(counters, @copies()) is some(number) { fail :unknown_copy(number) }
}

// Returns the first copy past the known ones that has edits.
fn unknown_copy(counters: [u64], copies: Size) -> Size? {
  for i in copies..counters.size {
    if counters[i] != 0 { return i }
  }

  none
}

// Adds a clock with counters that have passed `check_copies`.
fn Clocks.append(edit self, counters: [u64]) {
  if (@size >> @segment_bits) == @strays.size { @strays.push([]) }
  @size += 1
  if counters.size != @copies() or not @format.append(counters, edit @rows) {
    @rows.grow_by(@format.layout.words, 0)
    @store(@size - 1, counters)
  }

  if @size >= 2 * @reviewed_size {
    @review_width()
    @review_length()
  }
}

// Replaces a clock with counters that have passed `check_copies`, and repacks if it's time to.
fn Clocks.store(edit self, clock: Size, counters: [u64]) {
  with_resized(counters, @copies(), exact => @place(clock, exact))
  @limit_strays()
}

// Merges counters that have passed `check_copies` into a clock.
fn Clocks.raise_to(edit self, clock: Size, others: [u64]) {
  edit whole = @strays[clock >> @segment_bits]
  before = whole.size
  with_resized(
    others,
    @base.size,
    exact => strays.raise(@format, edit @rows, edit whole, clock, exact),
  )
  @stray_words += whole.size - before
  @note_full(clock)
  @limit_strays()
}

// Packs a clock if it fits, and otherwise makes it a stray.
fn Clocks.place(edit self, clock: Size, counters: [u64]) {
  edit whole = @strays[clock >> @segment_bits]
  before = whole.size
  strays.write(@format, edit @rows.chunk(clock, @format.layout.words), edit whole, counters)
  @stray_words += whole.size - before
  @note_full(clock)
}

// A packed clock needs no check here, since `rewrite` has looked at what its lanes can hold.
inline fn Clocks.note_full(edit self, clock: Size) {
  if is_stray(@row(clock)[0]) and @stray(clock).has(u64.max_value()) { @may_be_full = true }
}

fn Clocks.count_strays(edit self) { @stray_words = @strays.sum(whole => whole.size) }

fn Clocks.segment_size(self) -> Size { 1 << @segment_bits }

inline fn Clocks.row(self, clock: Size) -> [u64] { @rows.chunk(clock, @format.layout.words) }

// The strays of a clock's segment.
inline fn Clocks.strays_near(self, clock: Size) -> [u64] { @strays[clock >> @segment_bits] }

fn Clocks.stray(self, clock: Size) -> [u64] {
  strays.counters_of(@format, @rows, @strays_near(clock), clock)
}

// Calls `use` with just one counter for each copy, leaving any more out and adding zeros for any
// that are missing.
inline fn with_resized<R: Owned>(counters: [u64], copies: Size, use: fn([u64]) -> R) -> R {
  if counters.size >= copies { return use(counters[..copies]) }
  with_zeros(copies, (edit padded) => {
    padded[..counters.size].copy_from(counters)
    use(padded)
  })
}

// The claims above are written in terms of these definitions, which are never compiled.

// Whether this is the verdict on a clock that does or doesn't lack some of another's edits, and
// does or doesn't have some that the other lacks.
pub spec fn Verdict.means(self, lacks_edits: Bool, has_extra_edits: Bool) -> Bool {
  match self {
    :equal => not lacks_edits and not has_extra_edits
    :earlier => lacks_edits and not has_extra_edits
    :later => not lacks_edits and has_extra_edits
    :conflicting => lacks_edits and has_extra_edits
  }
}

// A clock's unpacked counter for a copy, which is what `counter` returns.
pub spec fn Clocks.edits(self, clock: Int, copy_number: Int) -> Int {
  if not 0 <= copy_number < @base.size { return 0 }
  is_held = clock >= 0
    and @patience > 0
    and @held is some(slots)
    and slots[clock % slot_count] == HeldTick { clock, copy_number }
  @stored_edits(clock, copy_number) + Int(is_held)
}

spec fn Clocks.stored_edits(self, clock: Int, copy_number: Int) -> Int {
  row = @stored_row(clock)
  if row.size == 0 or not 0 <= copy_number < @base.size { return 0 }
  if row[0] >= stray_mark {
    whole = @strays.get(clock >> @segment_bits) else return 0
    return Int(whole.get(Int(row[0] - stray_mark) * @base.size + copy_number) else 0)
  }

  Int(@base[copy_number]) + @format.layout.stored(row, copy_number)
}

// Whether a clock has all the edits of these counters.
pub spec fn Clocks.includes(self, clock: Int, counters: [u64]) -> Bool {
  every i in 0..counters.size { counters[i] <= @edits(clock, i) }
}

// Whether these counters have all the edits of a clock.
pub spec fn Clocks.is_included_in(self, clock: Int, counters: [u64]) -> Bool {
  every i in 0..@base.size { @edits(clock, i) <= (counters.get(i) else 0) }
}

// A row that isn't a stray's has a lane for each copy, clear guards, and 0 in its spare lanes.
pub spec fn Clocks.is_well_packed(self, clock: Int) -> Bool {
  row = @stored_row(clock)
  lanes = row.size * @format.layout.width.lanes
  row.size > 0
    and (is_stray(row[0])
      or (@base.size <= lanes
        and @format.layout.is_clean(row)
        and every i in @base.size..lanes { @format.layout.stored(row, i) == 0 }))
}

// The format has the list's base.
pub spec fn Clocks.is_consistent(self) -> Bool { @base == @format.base }

spec fn Clocks.stored_row(self, clock: Int) -> [u64] {
  start = clock * @format.layout.words
  if 0 <= start and start + @format.layout.words <= @rows.size {
    @rows[start..start + @format.layout.words]
  } else {
    []
  }
}
