// Times a piece of work, for the scripts in test/ and the benchmarks.

pub data Timed<R: Owned> { answer: R, time: Duration }

pub fn timed<R: Owned, E>(work: fn() -> R fails E) -> Timed<R> fails E {
  start = Clock.monotonic()
  answer = work()
  Timed { answer, time: Clock.monotonic() - start }
}

pub fn time_of<E>(work: fn() fails E) -> Duration fails E { timed(work).time }

// Prints a line of a benchmark's table.
pub fn print_time(name: Str, time: Duration) {
  milliseconds = time.float_seconds() * 1000.0
  Console.print("  {name.pad_end(44)}{milliseconds.to_fixed(1).pad_start(8)} ms")
}

// Prints how long the work took, and returns its answer.
pub fn report<R: Owned, E>(name: Str, work: fn() -> R fails E) -> R fails E {
  Timed { answer, time } = timed(work)
  print_time(name, time)
  answer
}
