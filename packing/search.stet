// Finds a place that passes a test, where the last place that did is likely to pass again.
//
// That's how one clock is quickly compared with many that conflict with it. Its writer's last edit
// is in none of them, so once a search has come round to that copy, each later one stops at once.

// Tries the places from `start` up to `count`, and then those before `start`.
pub inline fn find_around(count: Size, start: Size, passes: pure fn(Size) -> Bool) -> Size? {
  require start <= count

  claim if result is some(found) {
    found < count and passes(found)
  } else {
    every at in 0..count { not passes(at) }
  }

  for at in start..count {
    if passes(at) { return at }
  }

  for at in 0..start {
    if passes(at) { return at }
  }

  none
}
