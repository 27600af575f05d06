// Gets a very long list back down to a word or two a clock, as the last of its old clocks go.
//
// While a list is being loaded, its lanes or its strays have to hold both the old clocks and the
// new. No clock leaves the lanes as the load ends, so nothing else would set off a repack. Nor can
// the list tell when that is, so it counts changes, and reviews its size after every so many.
//
// An outlier is a clock that keeps the rest from fitting two words.

part of laneclocks

// A shorter list would spend too much of its time on reviews.
const fewest_segments_to_shrink = 32

type Shrinking {
  changes_left: Int = 0,                 // Until the next review.
  most_outliers: Size = Size.largest(),  // The most that were found since a review last repacked.
  is_finishing: Bool = false,            // That repack shrank the list enough, but left strays.
}

// While only a few strays are in excess, changes to the other clocks aren't worth a review.
inline fn Clocks.count_change(edit self, clock: Size) {
  claim @is_like(old self) and @keeps_ticks(old self)

  if @format.layout.words > 2
      or (@has_many_strays() and (@stray_words > @size / 2 or is_stray(@row(clock)[0]))) {
    @count_changes(1)
  }
}

inline fn Clocks.count_changes(edit self, count: Size) {
  claim @is_like(old self) and @keeps_ticks(old self)

  @shrinking.changes_left -= count
  if @shrinking.changes_left < 0 { @review_size() }
}

// Repacks if that should save three quarters of the excess, and the outliers are dwindling. Clocks
// that are only moving on together would soon outgrow a snug fit, and need another.
fn Clocks.review_size(edit self) {
  claim @is_like(old self) and @keeps_ticks(old self)

  was_finishing = replace(edit @shrinking.is_finishing, false)
  if not was_finishing and not @is_oversized() {
    @put_off_review(0)
    return
  }

  few = @excess_clocks() / 4
  outliers = fit.estimate_outliers(@size, @copies(), few, (clock, edit counters) => {
    @read_or_zero(clock, edit counters)
  })

  if outliers >= few or outliers > @shrinking.most_outliers / 2 {
    @shrinking.most_outliers = max(@shrinking.most_outliers, outliers)
    @put_off_review(outliers / 4)
    return
  }

  @rewrite(@copies(), @fit_for(@copies(), none, @segment_size(), is_snug: true), none)
  @shrinking.most_outliers = outliers

  // There's just one more review for these, once a load could have replaced nearly all of them.
  @shrinking.is_finishing = @has_many_strays() and not @is_oversized()
  @put_off_review(if @shrinking.is_finishing { @excess_clocks() * 7 / 8 } else { 0 })
}

// The least wait is short enough that a load can't end without a review that finds few outliers.
fn Clocks.put_off_review(edit self, changes: Size) {
  @shrinking.changes_left = max(changes, max(@excess_clocks() / 16, @segment_size() / 64))
}

fn Clocks.is_oversized(self) -> Bool {
  @size >= fewest_segments_to_shrink * @segment_size()
    and @words_used() > 2 * @size
    and @excess_words() > @size / 4
}

inline fn Clocks.has_many_strays(self) -> Bool { @stray_words > @size / 32 }

// The words of the strays, and those of each row past its second.
fn Clocks.excess_words(self) -> Size { @words_used() - @size * min(@format.layout.words, 2) }

// How many strays would take that many words.
fn Clocks.excess_clocks(self) -> Size { @excess_words() / max(@copies(), 1) }
