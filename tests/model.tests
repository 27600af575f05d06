// Takes the same steps on packed clocks and on plain lists, and expects the same answers.

import random { Rng }
import ../laneclocks { Clocks }
import ./modeled { Modeled }
import ./plain
import ./samples { Crowd }

type Step =
  | push
  | set
  | remove
  | tick
  | tick_many
  | pause
  | merge
  | merge_counters
  | repack
  | add_copies
  | read_back

fn Modeled.take_step(edit self, step: Step, crowd: Crowd, edit rng: Rng) {
  (a, b) = (rng.below(@model.size), rng.below(@model.size))
  counters = crowd.any_clock(edit rng, @copies)
  match step {
    :push => @push(counters)
    :set => {
      @clocks.set(a, counters)
      @model[a] = counters
    }
    :remove => if @model.size > 1 {
      @clocks.swap_remove(a)
      _ = @model.swap_remove(a)
    }
    :tick => @tick(a, rng.below(@copies))
    :tick_many => for _ in 0..@model.size { @tick(rng.below(@model.size), rng.below(@copies)) }
    :pause => for _ in 0..300 { @clocks.set(a, @model[a]) }  // This outlasts the held ticks.
    :merge => {
      @clocks.merge(a, b)
      @model[a] = plain.merged(@model[a], @model[b])
    }
    :merge_counters => {
      @clocks.merge_counters(a, counters)
      @model[a] = plain.merged(@model[a], counters)
    }
    :repack => @clocks.repack()
    :read_back => @clocks = Clocks.read_with_segments(@clocks.to_bytes(), @segment_bits)
    :add_copies => {
      count = rng.below(3)
      expect @clocks.add_copies(count) == @copies
      @copies += count
      @model = @model.map(clock => plain.padded(clock, @copies))
    }
  }
}

fn Modeled.expect_agreement(self, edit rng: Rng) {
  @expect_plain_counters()
  for a, counters in @model {
    b = rng.below(@model.size)
    i = rng.below(@copies)
    expect @clocks.counter(a, i) == counters[i]
    expect @clocks.compare(a, b) == plain.compare(counters, @model[b])
    expect @clocks.compare_to(a, @model[b]) == plain.compare(counters, @model[b])
  }
}

test "packed clocks agree with plain ones after every step" (seed: u32, steps: List<Step>) {
  var rng = random.new(seed)
  copies = samples.any_copies(edit rng)
  crowd = samples.any_crowd(edit rng)
  segment_bits = samples.any_segment_bits(edit rng)

  var list = Modeled.new(copies, 1, segment_bits)
  list.take_step(:set, crowd, edit rng)
  for _ in 0..rng.below(60) { list.take_step(:push, crowd, edit rng) }
  for step in steps {
    list.take_step(step, crowd, edit rng)
    list.expect_agreement(edit rng)
  }
}

// These lists are long enough to hold ticks back, to share slots, and to be repacked in two waves.
test "two long replicas agree with plain ones as they edit and exchange" (seed: u32) {
  var rng = random.new(seed)
  copies = [2, 8, 11][rng.below(3)]
  crowd = samples.any_crowd(edit rng)
  var first = Modeled.new(copies, 300, segment_bits: 3)
  for _ in 0..300 { first.take_step(:set, crowd, edit rng) }

  var replicas = [first, first]
  for round in 0..4 {
    edit replica = replicas[round % 2]
    replica.take_step(:tick_many, crowd, edit rng)
    for _ in 0..20 {
      replica.take_step(Step.all[rng.below(Step.all.size)], crowd, edit rng)
    }

    replica.expect_agreement(edit rng)
    replicas.edit_two(1 - round % 2, round % 2, (ours, peer) => {
      ours.expect_plain_verdicts(peer)
      ours.merge_all(peer)
    })
  }

  for replica in replicas { replica.expect_agreement(edit rng) }
}
