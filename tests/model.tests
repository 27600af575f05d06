// Takes the same steps on packed clocks and on plain lists, and expects the same answers.

import random { Rng }
import ../laneclocks { Clocks }
import ./plain
import ./samples { Crowd }

type Step = push | set | remove | tick | merge | merge_counters | repack | add_copies

type Both { clocks: Clocks, model: List<List<u64>>, copies: Size }

fn Both.take_step(edit self, step: Step, crowd: Crowd, edit rng: Rng) {
  (a, b) = (rng.below(@model.size), rng.below(@model.size))
  counters = crowd.any_clock(edit rng, @copies)
  match step {
    :push => {
      expect @clocks.push(counters) == @model.size
      @model.push(counters)
    }
    :set => {
      @clocks.set(a, counters)
      @model[a] = counters
    }
    :remove => if @model.size > 1 {
      @clocks.swap_remove(a)
      _ = @model.swap_remove(a)
    }
    :tick => {
      copy_number = rng.below(@copies)
      if @model[a][copy_number] == u64.max_value() {
        expect @clocks.tick(a, copy_number) fails :counter_full(_)
      } else {
        @clocks.tick(a, copy_number)
        @model[a][copy_number] += 1
      }
    }
    :merge => {
      @clocks.merge(a, b)
      @model[a] = plain.merged(@model[a], @model[b])
    }
    :merge_counters => {
      @clocks.merge_counters(a, counters)
      @model[a] = plain.merged(@model[a], counters)
    }
    :repack => @clocks.repack()
    :add_copies => {
      count = rng.below(3)
      expect @clocks.add_copies(count) == @copies
      @copies += count
      @model = @model.map(clock => plain.padded(clock, @copies))
    }
  }
}

fn Both.expect_agreement(self, edit rng: Rng) {
  expect @clocks.size == @model.size and @clocks.copies() == @copies
  for a, counters in @model {
    b = rng.below(@model.size)
    expect @clocks.counters(a) == counters
    expect @clocks.compare(a, b) == plain.compare(counters, @model[b])
    expect @clocks.compare_to(a, @model[b]) == plain.compare(counters, @model[b])
  }
}

test "packed clocks agree with plain ones after every step" (seed: u32, steps: List<Step>) {
  var rng = random.new(seed)
  copies = samples.any_copies(edit rng)
  crowd = samples.any_crowd(edit rng)

  var both = Both {
    clocks: Clocks.with_segments(copies, 1, samples.any_segment_bits(edit rng)),
    model: [plain.padded([], copies)],
    copies,
  }

  both.take_step(:set, crowd, edit rng)
  for _ in 0..rng.below(60) { both.take_step(:push, crowd, edit rng) }
  for step in steps {
    both.take_step(step, crowd, edit rng)
    both.expect_agreement(edit rng)
  }
}
