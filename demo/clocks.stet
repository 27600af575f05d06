import laneclocks { Clocks }

fn main() {
  var clocks = Clocks.new(copies: 3)
  a = clocks.push([4, 1, 0])
  b = clocks.push([4, 1, 0])
  clocks.tick(a, 0)  // Copy 0 edits one version, and copy 2 edits the other.
  clocks.tick(b, 2)
  Console.print("{clocks.compare(a, b)}")  // conflicting

  clocks.merge(a, b)
  Console.print("{clocks.counters(a)} is {clocks.compare(a, b)}")  // [5, 1, 1] is later
}
