// Loads lists of millions of clocks that start out empty, and checks their size without a repack.

import laneclocks { Clocks }
import random { Rng }
import ../support/checks { ensure }
import ../support/choices { TableCell, memory_table, pick }

fn timestamps(clock: Size) -> [u64; 8] {
  var counters = [u64(1_700_000_000_000); 8]
  for i, edit counter in counters { counter += u64((7 * clock + 13 * i) % 100) }
  counters
}

fn ensure_timestamps(clocks: Clocks, how: Str) {
  Console.print("{clocks.size} clocks that were {how} take {clocks.words_used()} words")
  ensure(clocks.words_used() <= 10_000_000, "too many words")
  ensure(clocks.to_bytes().size <= 84_000_000, "too many bytes")
  for clock in 0..clocks.size {
    ensure(clocks.counters(clock) == timestamps(clock), "a counter is wrong")
  }
}

fn load_timestamps() {
  size = 5_000_000
  var clocks = Clocks.new(copies: 8, size)
  for clock in 0..size { clocks.set(clock, timestamps(clock)) }
  ensure_timestamps(clocks, "set in order")

  clocks = Clocks.new(copies: 8, size)
  for step in 0..size {
    clock = 777_767 * step % size
    clocks.merge_counters(clock, timestamps(clock))
  }

  ensure_timestamps(clocks, "merged in out of order")
}

// A prime, so that any step visits every clock.
const million = 1_000_003

type Shape = even | bell | rising
type Way = set | merge_counters | in_two_passes | merge_all | over_older | with_a_restart

// One clock in 2,000 may be far ahead of the rest.
data Load {
  copies: Size,
  words: Size,
  lowest: u64,
  spread: Size,
  shape: Shape,
  has_busy: Bool,
  step: Size,
  way: Way,
}

fn any_load(way: Way, edit rng: Rng) -> Load {
  TableCell { copies, words, reach } = pick(edit rng, memory_table)
  near = u64(1 + rng.below(2 * reach))
  Load {
    copies,
    words,
    lowest: pick(edit rng, [near, near, 1000, 1_000_000, 1 << 40, u64.max_value() - (1 << 41)]),
    spread: reach - pick(edit rng, [0, rng.below(reach / 2 + 1)]),
    shape: pick(edit rng, Shape.all),
    has_busy: rng.below(2) == 0,
    step: pick(edit rng, [1, million - 1, 1 + rng.below(million - 1)]),
    way,
  }
}

fn Load.read(self, clock: Size, edit counters: [u64]) {
  var rng = random.new(clock)
  for edit counter in counters {
    counter = @lowest + u64(match @shape {
      :even => rng.below(@spread + 1)
      :bell => (rng.below(@spread + 1) + rng.below(@spread + 2)) / 2
      :rising => clock * (@spread + 1) / million
    })
  }

  if @has_busy and clock % 2000 == 7 { counters[0] += 1 << 40 }
}

// Calls `use` with each clock that's loaded from the turn `start` up to `end`, and its counters.
fn Load.each_clock<E>(self, start: Size, end: Size, use: fn(Size, [u64]) fails E) fails E {
  var counters = List.filled(@copies, u64(0))
  for turn in start..end {
    clock = turn * @step % million
    @read(clock, edit counters)
    use(clock, counters)
  }
}

fn Load.set(self, edit clocks: Clocks, start: Size, end: Size) {
  @each_clock(start, end, (clock, counters) => clocks.set(clock, counters))
}

// Merges in the counters of just the first few copies.
fn Load.merge(self, edit clocks: Clocks, copies: Size) {
  @each_clock(0, million, (clock, counters) => clocks.merge_counters(clock, counters[..copies]))
}

fn Load.run(self, edit rng: Rng) -> Clocks {
  var clocks = Clocks.new(@copies, million)
  partway = rng.below(million)
  match @way {
    :set => @set(edit clocks, 0, million)
    :merge_counters => @merge(edit clocks, @copies)
    :in_two_passes => for copies in [@copies / 2, @copies] { @merge(edit clocks, copies) }
    :merge_all => {
      var rest = copy clocks
      @set(edit clocks, 0, partway)
      @set(edit rest, partway, million)
      clocks.merge_all(rest)
    }
    :over_older => {
      Load { ..self, lowest: @lowest / 2 }.set(edit clocks, 0, million)
      @set(edit clocks, 0, million)
    }
    :with_a_restart => {
      @set(edit clocks, 0, partway)
      saved = clocks.to_bytes()
      clocks = Clocks.from_bytes(saved)
      @set(edit clocks, partway, million)
    }
  }

  clocks
}

// Clocks that would fit one word may take two, and those that need two may take a quarter more.
fn load_at_random(seed: Int) {
  var rng = random.new(seed)
  load = any_load(Way.all[seed % Way.all.size], edit rng)
  clocks = load.run(edit rng)
  words_each = F64(clocks.words_used()) / F64(million)
  Console.print("{words_each.to_fixed(3)} words for seed {seed}: {load}")
  ensure(words_each <= if load.words == 1 { 2.02 } else { 2.5 }, "too many words")
  load.each_clock(0, million, (clock, counters) => {
    ensure(clocks.compare_to(clock, counters) == :equal, "a counter is wrong")
  })
}

// To search for longer, pass a larger number of loads.
fn main() {
  for seed in 0..(Env.args().first()?.to_int() else 30) { load_at_random(seed) }
  load_timestamps()
}
