// Says when a list repacks by itself. repacking.stet says how.
//
// A repack takes a pass over the whole list, so each of these waits for enough changes to pay for
// it. None can change a counter, so they only affect memory and speed.
//
// - Strays pile up past an allowance. `repack_if_strays_pile_up` follows each change that may have
//   added one.
// - The list doubles. A push then calls `repack_if_rows_can_narrow`, which tries a sample.
// - The list halves. `repack_if_halved` follows each removal, and gives back the spare memory.
// - A long load ends. Sets and merges call `count_change`, or `count_changes` for a whole list, and
//   every so often that leads to a survey, which may `repack_if_load_is_ending`.
//
// Two calls also repack, whatever the schedule says, when the lanes won't do for what they're
// asked. They're `add_copies`, if there are no spare lanes, and `merge_all`, if `merge_in_place`
// gives up.

part of laneclocks

// Only this file reads or sets these.
type Schedule {
  stray_limit: Size,    // In words.
  clocks_at_fit: Size,  // How many there were when the lanes were last chosen or checked.
  changes_to_survey: Int = 0,
  last_finding: Finding = :nothing_to_save,
  most_outliers: Size = Size.largest(),  // The most that were found since a survey last repacked.
}

// The strays that are there already may be joined by the allowance.
fn Schedule.new(clocks: Size, row_words: Size, stray_words: Size) -> Schedule {
  Schedule { stray_limit: stray_words + stray_allowance(row_words), clocks_at_fit: clocks }
}

// A list that's read back doesn't start afresh, or one that often is might never be repacked. Its
// strays count towards the allowance, and its lanes are checked at the next power of two.
fn Schedule.resumed(clocks: Size, row_words: Size) -> Schedule {
  Schedule.new((1 << clocks.bit_width()) / 2, row_words, stray_words: 0)
}

// A load sets off other repacks on its way, so its count of outliers has to outlast them.
fn Schedule.after_repack(self, clocks: Size, row_words: Size, stray_words: Size) -> Schedule {
  Schedule { ..Schedule.new(clocks, row_words, stray_words), most_outliers: @most_outliers }
}

// Strays pile up.

// Waiting for new strays in proportion to the rows spreads a repack's cost over many changes. Rows
// that are pushed later don't add to this, or a base that was chosen from the first few clocks
// could stay for good.
fn stray_allowance(row_words: Size) -> Size { row_words / 4 }

// New copies make each stray longer, but that's no reason to repack any sooner.
fn Schedule.excuse_stray_words(edit self, count: Int) { @stray_limit += count }

inline fn Clocks.repack_if_strays_pile_up(edit self) {
  claim @is_like(old self) and @keeps_ticks(old self)

  if @stray_words > @schedule.stray_limit { @refit(@copies(), none) }
}

// The list doubles or halves.

// Checking the lanes' width only needs a rough idea of the clocks.
const width_sample_size = 1000

// A tiny list could halve at every other call, and has little memory to give back.
const fewest_removals = 64

inline fn Clocks.has_doubled(self) -> Bool { @size >= 2 * @schedule.clocks_at_fit }

// A clock that was worth wider lanes in a short list may be a rarity once it has doubled.
fn Clocks.repack_if_rows_can_narrow(edit self) {
  claim @is_like(old self) and @keeps_ticks(old self)

  @schedule.clocks_at_fit = @size
  chosen = @fit_for(@copies(), none, width_sample_size, @suits_snug_fit(none))
  if chosen.layout.words < @format.layout.words { @refit(@copies(), none) }
}

// A list that has lost half its clocks still has their memory and their strays, and a limit on
// strays that was set for all of them.
fn Clocks.repack_if_halved(edit self) {
  claim @is_like(old self) and @keeps_ticks(old self)

  if @schedule.clocks_at_fit - @size <= max(@size, fewest_removals) { return }
  @refit(@copies(), none)
  @rows.shrink_to_fit()
}

// A long load ends.
//
// While a list is being loaded, its lanes or its strays have to hold both the old clocks and the
// new. No clock leaves the lanes as the load ends, so nothing above would set off a repack. Nor can
// the list tell when that is, so it counts changes, and surveys its clocks after every so many.
//
// An outlier is a clock that keeps the rest from fitting two words. The excess is the words of the
// strays, and those of each row past its second.

// A shorter list would spend too much of its time on surveys.
const fewest_segments_to_shrink = 32

// What a survey came to, which decides when the next one is and whether it looks.
type Finding =
  | nothing_to_save
  | still_loading(Size)  // About this many outliers were left.
  | left_strays          // It repacked, and the list is small enough but for the last outliers.

// Counts a `set` or a merge of one clock, if it might be one that lets the list shrink.
inline fn Clocks.count_change(edit self, clock: Size) {
  claim @is_like(old self) and @keeps_ticks(old self)

  if @format.layout.words > 2
      or (@has_many_strays() and (@has_very_many_strays() or is_stray(@row(clock)[0]))) {
    @count_changes(1)
  }
}

inline fn Clocks.count_changes(edit self, count: Size) {
  claim @is_like(old self) and @keeps_ticks(old self)

  @schedule.changes_to_survey -= count
  if @schedule.changes_to_survey < 0 { @survey() }
}

fn Clocks.survey(edit self) {
  claim @is_like(old self) and @keeps_ticks(old self)

  finding = if @is_worth_a_look() { @repack_if_load_is_ending() } else { Finding.nothing_to_save }
  @schedule.last_finding = finding
  @schedule.changes_to_survey = max(@wait_after(finding), @least_wait())
}

fn Clocks.is_worth_a_look(self) -> Bool {
  match @schedule.last_finding {
    :nothing_to_save | :still_loading(_) => @is_oversized()
    :left_strays => true
  }
}

// Repacks if the outliers are both few and dwindling. Clocks that are only moving on together would
// soon outgrow a snug fit, and need another.
fn Clocks.repack_if_load_is_ending(edit self) -> Finding {
  claim @is_like(old self) and @keeps_ticks(old self)

  few = @few_outliers()
  outliers = fit.estimate_outliers(@size, @copies(), few, (clock, edit counters) => {
    @read_or_zero(clock, edit counters)
  })

  if outliers >= few or not @schedule.have_outliers_halved(outliers) {
    @schedule.most_outliers = max(@schedule.most_outliers, outliers)
    return :still_loading(outliers)
  }

  @rewrite(@copies(), @fit_for(@copies(), none, @segment_size(), is_snug: true), none)
  @schedule.most_outliers = outliers
  if @has_many_strays() and not @is_oversized() { :left_strays } else { :nothing_to_save }
}

// With fewer than this kept as strays, a repack saves three quarters of the excess.
fn Clocks.few_outliers(self) -> Size { @excess_clocks() / 4 }

fn Schedule.have_outliers_halved(self, outliers: Size) -> Bool { outliers <= @most_outliers / 2 }

// How many changes to let pass before the next survey.
fn Clocks.wait_after(self, finding: Finding) -> Size {
  match finding {
    :nothing_to_save => 0

    // The count is only an estimate, so this stays well short of the load's end.
    :still_loading(outliers) => outliers / 4

    // They get just one look, so it waits until a load could have replaced nearly all of them.
    :left_strays => @excess_clocks() * 7 / 8
  }
}

// The first is well under `few_outliers`, so that a load can't end without a survey that finds few.
// The second spreads a survey's cost when there's little excess.
fn Clocks.least_wait(self) -> Size { max(@excess_clocks() / 16, @segment_size() / 64) }

// Whether a long list takes over two words a clock, and a repack might save a quarter of a word.
fn Clocks.is_oversized(self) -> Bool {
  @size >= fewest_segments_to_shrink * @segment_size()
    and @words_used() > 2 * @size
    and @excess_words() > @size / 4
}

// Strays that add less than a 32nd of a word to each clock aren't worth a survey.
inline fn Clocks.has_many_strays(self) -> Bool { @stray_words > @size / 32 }

// Until they add half a word to each clock, only the changes to strays are worth counting.
inline fn Clocks.has_very_many_strays(self) -> Bool { @stray_words > @size / 2 }

fn Clocks.excess_words(self) -> Size { @words_used() - @size * min(@format.layout.words, 2) }

// How many strays would take that many words.
fn Clocks.excess_clocks(self) -> Size { @excess_words() / max(@copies(), 1) }
