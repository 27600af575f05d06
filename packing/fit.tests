import random
import ../support/choices { TableCell, memory_table }

fn fit_for(clocks: [List<u64>]) -> Fit {
  choose(clocks.size, 8, is_snug: true, (clock, edit counters) => counters.copy_from(clocks[clock]))
}

// A thousand clocks, whose counters go from 5,000 to 5,099.
fn crowd() -> List<List<u64>> {
  List.filled_by(1000, i => List.filled(8, u64(5000 + i % 100)))
}

test "the base is each copy's lowest counter" {
  fit = fit_for([[9, 2, 3, 4, 5, 6, 7, 900], [1, 2, 3, 4, 5, 6, 70, 1000]])
  expect fit.base == [1, 2, 3, 4, 5, 6, 7, 900] and fit.layout.words == 1
}

test "with no clocks, the base is 0" {
  fit = fit_for([])
  expect fit.base == [0; 8] and fit.layout.words == 1
}

test "a few clocks that are far behind or far ahead are left out" {
  var clocks = crowd()
  clocks[0].fill(0)
  clocks[500][3] = 1_000_000
  fit = fit_for(clocks)
  expect fit.base == [5000; 8] and fit.layout.words == 1
}

test "the lanes widen when many clocks need it" {
  var clocks = crowd()
  for i in 0..100 { clocks[i][3] = 30_000 }
  fit = fit_for(clocks)
  expect fit.base == [5000; 8] and fit.layout.words == 2
}

test "leaving clocks out never takes more memory than fitting them all" (all: List<[u32; 8]>) {
  clocks = all.map(clock => clock.map(counter => u64(counter)))
  var spread = u64(0)
  for a in clocks {
    for b in clocks {
      for i in 0..8 { spread = max(spread, a[i].saturating_sub(b[i])) }
    }
  }

  fit = fit_for(clocks)
  var row = List.filled(fit.layout.words, u64(0)), words = 0
  for clock in clocks {
    words += row.size + if fit.layout.pack(clock, fit.base, edit row) { 0 } else { 8 }
  }

  expect words <= clocks.size * (try Layout.smallest(8, spread)).words
}

test "clocks that are too far apart for any lane don't get wide rows as well" {
  var rng = random.new(1)
  expect fit_for(List.filled_by(200, _ => List.filled_by(8, _ => rng.next()))).layout.words == 1
}

test "each part of a long list counts" {
  var clocks = List.filled(3 * part_size, List.filled(8, u64(5000)))
  for n in 0..3 { clocks[n * part_size + 7][n] = 4990 }
  expect fit_for(clocks).base[..4] == [4990, 4990, 4990, 5000]
}

// Records are often numbered so that one kind comes at a regular step. Each copy here stands for
// one place in the step, and its median is 1 if most of the sample is from that place.
test "no clocks that come at a regular step take over a sample, whatever the list's size" {
  step = each(8, 10, 12)
  for n in 100..2000 {
    typical = typical_clock(n * step, step, (clock, edit counters) => {
      for i, edit counter in counters { counter = u64(Int(clock % step == i)) }
    })

    expect not typical.has(1)
  }
}

test "a sample has its share of any run of clocks" (extra: u32, start: u32, length: u32) {
  size = 100 + Int(extra)
  first = Int(start) % size
  run = Int(length) % (size - first + 1)
  found = List.filled_by(100, n => sampled(n, 100, size))
  expect found.all(clock => clock < size)
  expect (found.count(clock => first <= clock < first + run) - 100 * run / size).abs() <= 4
}

fn outliers_among(copies: Size, counter_of: pure fn(Size) -> u64) -> Size {
  estimate_outliers(
    100_000,
    copies,
    2000,
    (clock, edit counters) => counters.fill(counter_of(clock)),
  )
}

test "clocks have no outliers just as far as README's table goes for two words" {
  TableCell { copies, reach, .. } = each(memory_table.filter(cell => cell.words == 2))
  expect outliers_among(copies, clock => 1000 + u64(clock % 2 * reach)) <= 500
  expect outliers_among(copies, clock => 1000 + u64(clock % 2 * (reach + 1))) >= 20_000
}

test "outliers are found wherever they are in a list" {
  first = each(0, 45_000, 90_000)
  found = outliers_among(8, clock => if first <= clock < first + 10_000 { 0 } else { 1 << 40 })
  expect 5000 <= found <= 20_000
}

expect outliers_among(65, _ => 0) == 100_000
