// Vector clocks that are stored as small offsets from a shared base, packed into words.
//
// A clock has one counter for each copy of a record, which says how many of that copy's edits it
// includes. Copies are numbered from 0. In a list of counters, a copy that's past the end has made
// no edits.

pub module

part meaning, repacking, replicas, saving, schedule, ticks, proofs/changes, proofs/segments

import parallel
import ./packing/blocks { Pairing, block_size, push_range }
import ./packing/buffers { with_resized, with_zeros }
import ./packing/chunks { chunk_of, piece_of }
import ./packing/columns { Rows }
import ./packing/fit { Fit }
import ./packing/format as formats { Format }
import ./packing/frames
import ./packing/lanes
import ./packing/layout { Layout, item_or_zero }
import ./packing/probe { LazyProbe, Probe }
import ./packing/snapshot { Contents, Snapshot, Split, contents_in }
import ./packing/strays { is_stray }

// A list of clocks, numbered from 0. Asking for a clock or a copy that isn't there panics.
//
// Each clock has a row in `rows`. Those that don't fit the lanes are strays, which are kept whole.
// The clocks are divided into segments, each with its own list of strays, so that several cores can
// work on them at once.
pub type Clocks {
  pub readonly size: Size,
  pub readonly base: List<u64>,
  format: Format,
  rows: List<u64>,
  segment_bits: SegmentBits,
  strays: List<List<u64>>,
  stray_words: Size = 0,
  schedule: Schedule,
  held: Box<[HeldTick; slot_count]>? = none,
  patience: Size = 0,  // How many more changes the held ticks will outlast. At 0, there are none.
  may_be_full: Bool = false,  // Unless this is set, no stored counter is the largest u64.
}
  // Every call has to keep these, so the other claims need no conditions. See meaning.stet.
  claim @base == @format.base and @stored().is_valid()
  claim every slot in 0..slot_count { @is_slot_valid(slot) }
  claim @may_be_full or @stored().has_room()
  claim @stray_words == @strays.sum(whole => whole.size)

// A segment has 2 to this power clocks.
internal type SegmentBits = Int where 3 <= it <= 20

// Two lists' segments then fit a core's own cache, even with rows of several words.
const usual_segment_bits = 14

// How one clock stands to another. `earlier` means that the other has all of its edits and more.
pub type Verdict = equal | earlier | later | conflicting

// A call that's refused changes nothing.
pub type Refusal = unknown_copy(Size) | counter_full(Size)

Refusal is Shown {
  fn text(self) -> Text {
    match self {
      :unknown_copy(number) => "the clock has edits by copy {number}, which hasn't been added"
      :counter_full(number) => "the counter of copy {number} can't go any higher"
    }
  }
}

// Makes `size` clocks that have no edits.
pub fn Clocks.new(copies: Size, size: Size = 0) -> Clocks {
  claim result.size == size and result.copies() == copies
  claim every clock: Size { result.has_counters(clock, []) }

  Clocks.with_segments(copies, size, usual_segment_bits)
}

// With small segments, a test's short list works as a long one does.
internal fn Clocks.with_segments(copies: Size, size: Size, segment_bits: SegmentBits) -> Clocks {
  claim result.size == size and result.copies() == copies
  claim every clock: Size { result.has_counters(clock, []) }

  format = Format.new(Layout.tightest(copies), List.filled(copies, u64(0)))
  row_words = size * format.layout.words
  var clocks = Clocks {
    size,
    base: format.base,
    format,
    rows: List.filled(row_words, u64(0)),
    segment_bits,
    strays: List.filled(size.ceil_div(1 << segment_bits), []),
    schedule: Schedule.new(size, row_words, stray_words: 0),
  }

  proof zeros_are_valid(clocks.stored())
  clocks.enable_speedups()
  clocks
}

// Sets up the ways of saving time that would cost a short list more than they saved.
fn Clocks.enable_speedups(edit self) {
  claim @is_like(old self) and @keeps_ticks(old self)

  if @size >= @segment_size() / 64 {
    @format.add_windows()
    proof tables_added(@stored(), (old self).stored())
  }

  if @size >= 4 * @segment_size() { @start_holding() }
}

// Starts to fetch a clock's row. The clock may be past the end.
internal inline fn Clocks.prefetch(self, clock: Size) {
  @rows.prefetch(clock * @format.layout.words)
}

pub fn Clocks.copies(self) -> Size { @base.size }

// The width of a lane, with its guard bit.
pub fn Clocks.lane_bits(self) -> Int { @format.layout.width.bits }

// The 64-bit words that all the clocks take, apart from the base and any spare capacity.
pub fn Clocks.words_used(self) -> Size {
  claim result == @rows.size + @strays.sum(whole => whole.size)

  @rows.size + @stray_words
}

pub fn Clocks.counter(self, clock: Size, copy_number: Size) -> u64 {
  require clock < @size, copy_number < @copies()

  claim result == @edits(clock, copy_number)

  row = @row(clock)
  stored = if is_stray(row[0]) {
    @stray(clock)[copy_number]
  } else {
    @format.counter(row, copy_number)
  }

  stored + u64(Int(@held_copy(clock) == copy_number))
}

pub inline fn Clocks.counters(self, clock: Size) -> List<u64> {
  require clock < @size

  claim result.size == @copies() and @has_counters(clock, result)

  var counters = copy @base  // This is allocated faster than a list of zeros.
  @read_counters(clock, edit counters)
  counters
}

// Like `counters`, but fills a buffer that can be used again. Any extra items are set to 0.
pub inline fn Clocks.read_counters(self, clock: Size, edit counters: [u64]) {
  require clock < @size, counters.size >= @copies()

  claim every i in 0..counters.size { counters[i] == @edits(clock, i) }

  @read_stored(clock, edit counters)
  if @held_copy(clock) is some(copy_number) { counters[copy_number] += 1 }
}

// Leaves out any held tick.
inline fn Clocks.read_stored(self, clock: Size, edit counters: [u64]) {
  proved require clock < @size

  claim every i in 0..counters.size { counters[i] == @stored().edits(clock, i) }

  // This repeats `strays.read` for speed. That has to be given the segment's strays, and looking
  // those up for a packed clock made reading it 10% slower.
  if counters.size > @copies() { counters[@copies()..].fill(0) }
  if not @format.unpack(@rows, clock, edit counters[..@copies()]) {
    counters[..@copies()].copy_from(@stray(clock))
  }
}

// A clock that's past the end has no edits.
inline fn Clocks.read_or_zero(self, clock: Size, edit counters: [u64]) {
  claim every i in 0..counters.size { counters[i] == @stored().edits(clock, i) }

  if clock < @size { @read_stored(clock, edit counters) } else { counters.fill(0) }
}

// Adds a clock at the end, and returns its number.
pub fn Clocks.push(edit self, counters: [u64]) -> Size fails Refusal {
  claim fails == not (old self).knows_copies(counters)
  claim if succeeds {
    result == old @size
      and @size == result + 1
      and @has_counters(result, counters)
      and @keeps_others(old self, result)
  } else {
    identical(self, old self)
  }

  @check_copies(counters)
  @append(counters)
  @size - 1
}

pub inline fn Clocks.set(edit self, clock: Size, counters: [u64]) fails Refusal {
  require clock < @size

  claim fails == not (old self).knows_copies(counters)
  claim @size == old @size and @keeps_others(old self, clock)
  claim if succeeds { @has_counters(clock, counters) } else { identical(self, old self) }

  @check_copies(counters)
  @count_change(clock)
  if @patience > 0 { @settle(clock) }
  if counters.size != @copies() or not @pack(clock, counters) { @store(clock, counters) }
}

// Returns false, and changes nothing, if the counters don't fit the lanes.
inline fn Clocks.pack(edit self, clock: Size, counters: [u64]) -> Bool {
  proved require @can_change(clock) and counters.size == @base.size

  claim @changes_only(old self, clock)
  claim if result { @has_counters(clock, counters) }

  spec was = @stored()
  is_packed = @format.pack(counters, edit @rows.chunk(clock, @format.layout.words))
  proof chunks.chunk_is_slice(@rows, clock, @format.layout.words)
  proof chunks.others_are_same(@rows, was.rows, clock, @format.layout.words)
  proof if is_packed { one_row_changed(@stored(), was, clock) } else { prove @rows == was.rows }
  is_packed
}

// Removes a clock, and gives its number to the last one, as a List's `swap_remove` does.
pub fn Clocks.swap_remove(edit self, clock: Size) {
  require clock < @size

  claim @size == old @size - 1 and @copies() == old @copies()
  claim every kept in 0..@size {
    every i: Size {
      @edits(kept, i) == (old self).edits(if kept == clock { @size } else { kept }, i)
    }
  }

  last = @size - 1
  @settle(clock)
  @settle(last)
  proof clock_is_sound(@stored(), last)
  if is_stray(@row(last)[0]) and (last >> @segment_bits) != (clock >> @segment_bits) {
    @place(clock, @counters(last))
    @drop_last(clock, clock)
  } else {
    @drop_last(clock, last)
  }

  @repack_if_halved()
}

// Gives `clock` the row of `source`, which is itself or the last one, and drops the last row.
inline fn Clocks.drop_last(edit self, clock: Size, source: Size) {
  proved require @can_change(clock)
    and @can_change(@size - 1)
    and (source == clock or source == @size - 1)
  proved require source >> @segment_bits == clock >> @segment_bits
    or @format.is_packed(@stored().row(source))

  claim @size == old @size - 1 and @base == old @base
  claim every kept in 0..@size {
    every i: Size {
      @edits(kept, i) == (old self).edits(if kept == clock { source } else { kept }, i)
    }
  }

  spec was = @stored()
  (last, words) = (@size - 1, @format.layout.words)
  is_segment_empty = last % @segment_size() == 0
  @rows.copy_items(source * words, clock * words, words)
  @size = last
  @rows.truncate(last * words)
  if is_segment_empty { @stray_words -= @strays.remove(@strays.size - 1).size }
  proof row_removed(@stored(), was, clock, source)
}

// Gives a clock all the edits of another one.
pub inline fn Clocks.merge(edit self, clock: Size, other: Size) {
  require clock < @size, other < @size

  claim @size == old @size and @keeps_others(old self, clock)
  claim every i: Size {
    @edits(clock, i) == max((old self).edits(clock, i), (old self).edits(other, i))
  }

  @count_change(clock)
  if @patience > 0 {
    @settle(clock)
    @settle(other)
  }

  @merge_settled(clock, other)
}

inline fn Clocks.merge_settled(edit self, clock: Size, other: Size) {
  proved require @can_change(clock) and @can_change(other)

  claim @changes_only(old self, clock)
  claim every i: Size {
    @edits(clock, i) == max((old self).edits(clock, i), (old self).edits(other, i))
  }

  spec was = @stored()
  proof clock_is_sound(was, clock)
  proof clock_is_sound(was, other)
  if @format.merge(edit @rows, clock, other) {
    proof one_row_changed(@stored(), was, clock)
  } else {
    @merge_strays(clock, other)
  }
}

fn Clocks.merge_strays(edit self, clock: Size, other: Size) {
  proved require @can_change(clock)

  claim @changes_only(old self, clock)
  claim every i: Size {
    @edits(clock, i) == max((old self).edits(clock, i), (old self).edits(other, i))
  }

  with_zeros(@copies(), (edit counters) => {
    @read_counters(other, edit counters)
    @raise_to(clock, counters)
  })
}

// Gives a clock all the edits of one that isn't in the list.
pub inline fn Clocks.merge_counters(edit self, clock: Size, counters: [u64]) fails Refusal {
  require clock < @size

  claim fails == not (old self).knows_copies(counters)
  claim @size == old @size and @keeps_others(old self, clock)
  claim if succeeds { @has_merged(old self, clock, counters) } else { identical(self, old self) }

  @check_copies(counters)
  @count_change(clock)
  if @patience > 0 { @settle(clock) }
  if counters.size != @copies() or not @raise_packed(clock, counters) { @raise_to(clock, counters) }
}

// Returns false for a stray, or if the counters don't all fit, and then some may have been merged.
inline fn Clocks.raise_packed(edit self, clock: Size, counters: [u64]) -> Bool {
  proved require @can_change(clock) and counters.size == @base.size

  claim @changes_only(old self, clock)
  claim every i: Size {
    before = (old self).edits(clock, i)
    @edits(clock, i) == max(before, item_or_zero(counters, i))
      or (not result and @edits(clock, i) == before)
  }

  spec was = @stored()
  proof clock_is_sound(was, clock)
  is_done = @format.raise(edit @rows, clock, counters)
  proof one_clock_changed(@stored(), was, clock)
  is_done
}

// Adds copies that have made no edits, and returns the number of the first. This takes spare lanes
// if it can, and otherwise repacks.
pub fn Clocks.add_copies(edit self, count: Size) -> Size {
  claim result == old @copies() and @copies() == result + count
  claim @keeps_counters(old self) and @keeps_ticks(old self)

  first = @copies()
  if count == 0 { return first }
  if first + count > @format.layout.lanes() {
    @refit(first + count, none)
  } else {
    @take_lanes(count)
  }

  first
}

fn Clocks.take_lanes(edit self, count: Size) {
  claim @copies() == old @copies() + count
  claim @keeps_counters(old self) and @keeps_ticks(old self)

  spec was = @stored()
  first = @copies()
  @base.grow_by(count, 0)
  @format = Format.new(@format.layout, @base)
  @strays.parallel_each((_, edit whole) => { whole = strays.widened(whole, first, count) })
  prove @format.base == @base
  proof lanes_taken(@stored(), was, count)

  before = replace(edit @stray_words, words_in(@strays))
  @schedule.excuse_stray_words(@stray_words - before)
  @enable_speedups()
}

// Says how clock a stands to clock b.
pub inline fn Clocks.compare(self, a: Size, b: Size) -> Verdict {
  require a < @size, b < @size

  claim @has_verdict(result, a, self, b)

  if @is_held(a) or @is_held(b) { return @compare_unpacked(a, self, b) }
  proof clock_is_sound(@stored(), a)
  proof clock_is_sound(@stored(), b)
  (is_behind, is_ahead) = @format.compare(@rows, a, b) else return @compare_unpacked(a, self, b)

  verdict(is_behind, is_ahead)
}

// Says how a clock stands to one that isn't in the list, such as one that a peer has sent.
pub inline fn Clocks.compare_to(self, clock: Size, counters: [u64]) -> Verdict {
  require clock < @size

  claim result.means(not @includes(clock, counters), not @is_included_in(clock, counters))

  if counters.size == @copies() and not @is_held(clock) {
    if @format.compare_to(@rows, clock, counters) is some(found) {
      proof clock_is_sound(@stored(), clock)

      return verdict(found.0, found.1)
    }
  }

  @compare_resized(clock, counters)
}

// Like `compare_to`, for a caller that compares the same counters with one clock after another. It
// passes the same probe each time, for as long as the list isn't changed.
internal inline fn Clocks.compare_in_turn(
  self,
  clock: Size,
  counters: [u64],
  edit probe: LazyProbe,
) -> Verdict {
  proved require clock < @size and @has_probe(probe, counters)

  claim @has_probe(probe, counters)
  claim result.means(not @includes(clock, counters), not @is_included_in(clock, counters))

  probe.count_row(@format, counters)
  match probe.made {
    some(made) => @compare_to_probe(clock, counters, made)
    none => @compare_to(clock, counters)
  }
}

// Like `compare_to`, but it compares a packed clock a word at a time.
fn Clocks.compare_to_probe(self, clock: Size, counters: [u64], probe: Probe) -> Verdict {
  proved require clock < @size and probe.is_for(@format, counters)

  claim result.means(not @includes(clock, counters), not @is_included_in(clock, counters))

  proof clock_is_sound(@stored(), clock)
  row = @row(clock)
  if is_stray(row[0]) or @is_held(clock) { return @compare_resized(clock, counters) }
  (is_behind, is_ahead) = probe.compare(@format, row, proof_only(counters))
  verdict(is_behind, is_ahead)
}

// Like `compare_to`, but it also suits a stray, a held tick and a list of any length.
fn Clocks.compare_resized(self, clock: Size, counters: [u64]) -> Verdict {
  proved require clock < @size

  claim result.means(not @includes(clock, counters), not @is_included_in(clock, counters))

  (is_behind, is_ahead) = with_resized(counters, @copies(), theirs => @compare_exact(clock, theirs))
  verdict(is_behind or unknown_copy(counters, @copies()) is not none, is_ahead)
}

inline fn Clocks.compare_exact(self, clock: Size, theirs: [u64]) -> (Bool, Bool) {
  proved require clock < @size and theirs.size == @base.size

  claim result.0 == any i in 0..theirs.size { @edits(clock, i) < theirs[i] }
  claim result.1 == any i in 0..theirs.size { @edits(clock, i) > theirs[i] }

  if @is_held(clock) { return compare_counters(@counters(clock), theirs) }
  proof clock_is_sound(@stored(), clock)

  @format.compare_to(@rows, clock, theirs) else compare_counters(@stray(clock), theirs)
}

// Says whether a has a counter that's less than b's, and whether it has a greater one.
fn compare_counters(a: [u64], b: [u64]) -> (Bool, Bool) {
  require a.size == b.size

  claim result.0 == any i in 0..a.size { a[i] < b[i] }
  claim result.1 == any i in 0..a.size { a[i] > b[i] }

  var is_behind = false, is_ahead = false
  for i, counter in a {
    is_behind |= counter < b[i]
    is_ahead |= counter > b[i]
  }

  (is_behind, is_ahead)
}

// Says how a clock stands to one of another list, or of this one. Either may be past the end.
fn Clocks.compare_unpacked(self, clock: Size, other: Clocks, other_clock: Size) -> Verdict {
  claim @has_verdict(result, clock, other, other_clock)

  copies = max(@copies_in(clock), other.copies_in(other_clock))
  with_zeros(copies, (edit ours) => with_zeros(copies, (edit theirs) => {
    if clock < @size { @read_counters(clock, edit ours[..@copies()]) }
    if other_clock < other.size {
      other.read_counters(other_clock, edit theirs[..other.copies()])
    }

    (is_behind, is_ahead) = compare_counters(ours, theirs)
    verdict(is_behind, is_ahead)
  }))
}

// A clock that's past the end has no counters to look at, however many copies its list has.
inline fn Clocks.copies_in(self, clock: Size) -> Size {
  if clock < @size { @copies() } else { 0 }
}

// A clock is behind if the other has an edit that it lacks. Verdicts are hard to predict, so this
// looks one up instead of branching.
inline fn verdict(is_a_behind: Bool, is_b_behind: Bool) -> Verdict {
  claim result.means(is_a_behind, is_b_behind)

  [Verdict.equal, :earlier, :later, :conflicting][Int(is_a_behind) + 2 * Int(is_b_behind)]
}

// Copies aren't added for a list of counters, since one from a faulty peer could then make every
// clock huge.
inline fn Clocks.check_copies(self, counters: [u64]) fails Refusal {
  claim fails == not @knows_copies(counters)

  if counters.size <= @copies() { return }
  if unknown_copy(counters, @copies()) is some(number) { fail :unknown_copy(number) }
}

// Returns the first copy past the known ones that has edits.
fn unknown_copy(counters: [u64], copies: Size) -> Size? {
  claim (result is none) == every i in copies..counters.size { counters[i] == 0 }

  for i in copies..counters.size {
    if counters[i] != 0 { return i }
  }

  none
}

fn Clocks.append(edit self, counters: [u64]) {
  proved require @knows_copies(counters)

  claim @size == old @size + 1 and @has_counters(old @size, counters)
  claim @keeps_others(old self, old @size) and @keeps_ticks(old self)

  if not @add_row(counters) { @store(@size - 1, counters) }
  if @has_doubled() {
    @repack_if_rows_can_narrow()
    @enable_speedups()
  }
}

// Adds a packed row, and returns whether it has these counters.
inline fn Clocks.add_row(edit self, counters: [u64]) -> Bool {
  claim @size == old @size + 1 and @keeps_others(old self, old @size) and @keeps_ticks(old self)
  claim @can_change(old @size)
  claim if result { @has_counters(old @size, counters) }

  spec was = @stored()
  if (@size >> @segment_bits) == @strays.size { @strays.push([]) }
  @size += 1
  is_packed = counters.size == @base.size and @format.append(counters, edit @rows)
  if not is_packed {
    @rows.grow_by(@format.layout.words, 0)
    proof formats.zeros_hold_base(@format, @rows[was.rows.size..])
  }

  proof row_added(@stored(), was)
  is_packed
}

// Replaces a clock, and repacks if it's time to.
fn Clocks.store(edit self, clock: Size, counters: [u64]) {
  proved require @can_change(clock) and @knows_copies(counters)

  claim @changes_only(old self, clock) and @has_counters(clock, counters)

  with_resized(counters, @copies(), exact => @place(clock, exact))
  @repack_if_strays_pile_up()
}

// Merges counters into a clock, and repacks if it's time to.
fn Clocks.raise_to(edit self, clock: Size, others: [u64]) {
  proved require @can_change(clock) and @knows_copies(others)

  claim @changes_only(old self, clock) and @has_merged(old self, clock, others)

  with_resized(others, @copies(), exact => @raise_exact(clock, exact))
  @repack_if_strays_pile_up()
}

inline fn Clocks.raise_exact(edit self, clock: Size, others: [u64]) {
  proved require @can_change(clock)

  claim @changes_only(old self, clock) and @has_merged(old self, clock, others)

  spec was = @stored()
  proof clock_is_sound(was, clock)
  edit whole = @strays[clock >> @segment_bits]
  before = whole.size
  strays.raise(@format, edit @rows, edit whole, clock, others)
  note_strays(@format, @rows, whole, before, clock, edit @stray_words, edit @may_be_full)
  proof one_clock_changed(@stored(), was, clock)
}

// Packs a clock if it fits, and otherwise makes it a stray.
fn Clocks.place(edit self, clock: Size, counters: [u64]) {
  proved require @can_change(clock) and counters.size == @base.size

  claim @changes_only(old self, clock) and @has_counters(clock, counters)

  spec was = @stored()
  proof clock_is_sound(was, clock)
  edit whole = @strays[clock >> @segment_bits]
  before = whole.size
  strays.write(@format, edit @rows.chunk(clock, @format.layout.words), edit whole, counters)
  proof chunks.chunk_is_slice(@rows, clock, @format.layout.words)
  proof chunks.others_are_same(@rows, was.rows, clock, @format.layout.words)
  note_strays(@format, @rows, whole, before, clock, edit @stray_words, edit @may_be_full)
  proof one_clock_changed(@stored(), was, clock)
}

// Brings what a list knows of its strays up to date, once a clock has been rewritten. Its segment's
// strays were `words_before` long. This can't be a method, as the list's claims don't hold till
// then.
inline fn note_strays(
  format: Format,
  rows: [u64],
  whole: [u64],
  words_before: Size,
  clock: Size,
  edit stray_words: Size,
  edit may_be_full: Bool,
) {
  proved require strays.is_sound(format, format.row(rows, clock), whole)

  stray_words += whole.size - words_before
  if strays.is_full(format, rows, whole, clock) { may_be_full = true }
}

fn words_in(all_strays: [List<u64>]) -> Size { all_strays.sum(whole => whole.size) }

fn Clocks.segment_size(self) -> Size { 1 << @segment_bits }

inline fn Clocks.row(self, clock: Size) -> [u64] { @rows.chunk(clock, @format.layout.words) }

// The strays of a clock's segment.
inline fn Clocks.strays_near(self, clock: Size) -> [u64] { @strays[clock >> @segment_bits] }

fn Clocks.stray(self, clock: Size) -> [u64] {
  proved require clock < @size and strays.number_of(@stored().row(clock)) >= 0

  claim result.size == @base.size
    and every i in 0..result.size { result[i] == @stored().edits(clock, i) }

  strays.counters_of(@format, @rows, @strays_near(clock), clock)
}
