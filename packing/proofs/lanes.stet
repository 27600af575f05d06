// What arithmetic on a whole word does to each of its lanes, at every width.

part of lanes

pub proof fn lane_is_bounded(width: Width, word: u64, lane: Int) {
  about width.lane(word, lane)

  claim width.lane(word, lane) <= width.max_offset()
}

pub proof fn clean_word_has_no_mark(width: Width, word: u64) {
  require width.is_clean(word)

  about width.is_clean(word)

  claim word < stray_mark and word & width.guards == 0
}

pub proof fn lanes_decide_word(width: Width, a: u64, b: u64) {
  require width.is_clean(a), width.is_clean(b)
  require every lane in 0..width.lanes { width.lane(a, lane) == width.lane(b, lane) }

  claim a == b

  behind_matches_lanes(width, a, b)
  behind_matches_lanes(width, b, a)
  one_is_behind(width, a, b)
}

proof fn one_is_behind(width: Width, a: u64, b: u64) {
  require width.is_clean(a), width.is_clean(b)

  claim a == b or width.behind(a, b) != 0 or width.behind(b, a) != 0
}

// One subtraction finds an offset that's behind if there is one, and only then.
pub proof fn behind_matches_lanes(width: Width, a: u64, b: u64) {
  require width.is_clean(a), width.is_clean(b)

  claim (width.behind(a, b) != 0)
    == any lane in 0..width.lanes { width.lane(a, lane) < width.lane(b, lane) }

  prove every lane in 0..width.lanes {
    width.has_guard(width.behind(a, b), lane) == (width.lane(a, lane) < width.lane(b, lane))
  } by {
    guard_matches_lane(width, a, b, lane)
  }

  some_guard_is_set(width, width.behind(a, b))
}

spec fn Width.has_guard(self, word: u64, lane: Int) -> Bool {
  0 <= lane < @lanes and (word >> (lane * @bits + @bits - 1)) & 1 == 1
}

proof fn guard_matches_lane(width: Width, a: u64, b: u64, lane: Int) {
  require a & width.guards == 0, b & width.guards == 0, 0 <= lane < width.lanes

  claim width.has_guard(width.behind(a, b), lane) == (width.offset(a, lane) < width.offset(b, lane))
}

proof fn some_guard_is_set(width: Width, word: u64) {
  require word & ~width.guards == 0

  claim (word != 0) == any lane in 0..32 { width.has_guard(word, lane) } by { cases width }
}

pub proof fn larger_matches_lanes(width: Width, a: u64, b: u64) {
  require width.is_clean(a), width.is_clean(b)

  claim width.is_clean(width.larger(a, b))
  claim every lane in 0..width.lanes {
    width.lane(width.larger(a, b), lane) == max(width.lane(a, lane), width.lane(b, lane))
  } by {
    larger_in_lane(width, a, b, lane)
  }
}

proof fn larger_in_lane(width: Width, a: u64, b: u64, lane: Int) {
  require a & width.guards == 0, b & width.guards == 0, 0 <= lane < width.lanes

  claim width.offset(width.larger(a, b), lane) == max(width.offset(a, lane), width.offset(b, lane))
}

// This holds of any word, even a stray's.
pub proof fn zero_raises_nothing(width: Width, word: u64) { claim width.larger(word, 0) == word }

pub proof fn union_matches_lanes(width: Width, a: u64, b: u64) {
  claim width.is_clean(a | b) == (width.is_clean(a) and width.is_clean(b))
  claim every lane in 0..width.lanes {
    width.lane(a | b, lane) == width.lane(a, lane) | width.lane(b, lane)
  }
}

pub proof fn union_fits(width: Width, a: u64, b: u64) {
  claim (a | b <= width.max_offset()) == (a <= width.max_offset() and b <= width.max_offset())
}

// An offset that's shifted to a lane touches no other.
pub proof fn shifted_to_lane(width: Width, offset: u64, lane: Int) {
  require offset <= width.max_offset(), 0 <= lane < width.lanes

  spec word = offset <<% (lane * width.bits)
  claim width.is_clean(word)
  claim every other in 0..width.lanes {
    width.lane(word, other) == if other == lane { offset } else { 0 }
  }
}

// An offset that's put in an empty lane touches no other.
pub proof fn put_in_lane(width: Width, word: u64, offset: u64, lane: Int) {
  require width.is_clean(word), offset <= width.max_offset(), 0 <= lane < width.lanes
  require width.lane(word, lane) == 0

  spec filled = word | (offset <<% (lane * width.bits))
  claim width.is_clean(filled)
  claim every other in 0..width.lanes {
    width.lane(filled, other) == if other == lane { offset } else { width.lane(word, other) }
  }

  shifted_to_lane(width, offset, lane)
  union_matches_lanes(width, word, offset <<% (lane * width.bits))
}

// If the top lane is empty, the others can move up to make room for an offset in the lowest.
pub proof fn rotated_up(width: Width, word: u64, offset: u64) {
  require width.is_clean(word), width.lane(word, width.lanes - 1) == 0
  require offset <= width.max_offset()

  spec moved = word.rotate_left(width.bits) | offset
  claim width.is_clean(moved) and width.lane(moved, 0) == offset
  claim every lane in 1..width.lanes { width.lane(moved, lane) == width.lane(word, lane - 1) }

  rotation_moves_lanes(width, word)
  put_in_lane(width, word.rotate_left(width.bits), offset, 0)
}

proof fn rotation_moves_lanes(width: Width, word: u64) {
  require width.is_clean(word), width.lane(word, width.lanes - 1) == 0

  spec moved = word.rotate_left(width.bits)
  claim width.is_clean(moved) and width.lane(moved, 0) == 0
  claim every lane in 1..width.lanes { width.lane(moved, lane) == width.lane(word, lane - 1) }
}

pub proof fn rotated_down(width: Width, word: u64) {
  claim word & width.max_offset() == width.lane(word, 0)
  claim every lane in 0..width.lanes - 1 {
    width.lane(word.rotate_right(width.bits), lane) == width.lane(word, lane + 1)
  }
}

// A sum of two words that sets no guard is the sum in each lane.
pub proof fn sum_matches_lanes(width: Width, a: u64, b: u64) {
  require width.is_clean(a), width.is_clean(b), (a +% b) & width.guards == 0

  claim width.is_clean(a +% b) by { cases width }
  claim every lane in 0..width.lanes {
    width.lane(a +% b, lane) == width.lane(a, lane) + width.lane(b, lane)
  } by {
    cases width
  }
}

pub proof fn difference_matches_lanes(width: Width, a: u64, b: u64) {
  require width.is_clean(a), width.is_clean(b), width.behind(a, b) == 0

  claim width.is_clean(a -% b) by { cases width }
  claim every lane in 0..width.lanes {
    width.lane(a -% b, lane) == width.lane(a, lane) - width.lane(b, lane)
  } by {
    cases width
  }
}

pub proof fn high_lanes_are_empty(width: Width, word: u64, used: Int) {
  require width.is_clean(word), 0 <= used <= width.lanes

  claim (used * width.bits >= 64 or word >> (used * width.bits) == 0)
    == every lane in used..width.lanes { width.lane(word, lane) == 0 }

  decreases width.lanes - used

  one_lane_is_empty(width, word, used)
  if used < width.lanes { high_lanes_are_empty(width, word, used + 1) }
}

spec fn Width.ends_before(self, word: u64, lane: Int) -> Bool {
  lane >= 0 and (lane * @bits >= 64 or word >> (lane * @bits) == 0)
}

proof fn one_lane_is_empty(width: Width, word: u64, lane: Int) {
  require width.is_clean(word), 0 <= lane <= width.lanes

  claim width.ends_before(word, lane)
    == (lane == width.lanes or (width.lane(word, lane) == 0 and width.ends_before(word, lane + 1)))
}
