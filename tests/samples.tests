// Makes clocks that are close enough to have every verdict, and that sit at the edges of lanes.

import random { Rng }
import ../support/choices { pick }

// The counters of a crowd's clocks are mostly between `lowest` and `lowest + reach`.
pub data Crowd { lowest: u64, reach: u64 }

pub fn any_copies(edit rng: Rng) -> Size {
  pick(edit rng, [1, 2, 3, 5, 7, 8, 9, 12, 16, 21, 32, 33])
}

// Most are small, so that a short list has many segments.
pub fn any_segment_bits(edit rng: Rng) -> Int { pick(edit rng, [3, 4, 5, 6, 14]) }

pub fn any_crowd(edit rng: Rng) -> Crowd {
  reach = (u64(1) << pick(edit rng, [1, 2, 3, 4, 5, 6, 7, 8, 9, 11, 15, 20, 31, 63])) - 1
  Crowd { lowest: pick(edit rng, [0, 1, 1_000_000, u64.max_value() - reach]), reach }
}

pub fn Crowd.any_clock(self, edit rng: Rng, copies: Size) -> List<u64> {
  var counters = List.filled(copies, @lowest + pick(edit rng, [0, @reach / 2, @reach]))
  for _ in 0..rng.below(3) {
    counters[rng.below(copies)] = @lowest + pick(edit rng, [0, 1, @reach - 1, @reach])
  }

  if rng.below(24) == 0 { counters[rng.below(copies)] = rng.next() >> rng.below(64) }
  counters
}
