import laneclocks { Clocks }

// Set these to the most that your lists could need.
const most_clocks = 10_000_000
const most_copies = 100

data TooLarge {}

fn merge_from_peer(bytes: [u8], edit ours: Clocks) {
  theirs = Clocks.from_bytes(bytes)
  if theirs.size > most_clocks or theirs.copies() > most_copies { fail TooLarge {} }
  ours.merge_all(theirs)
}

fn main() {
  var ours = Clocks.new(copies: 8, size: 1_000_000)
  merge_from_peer(Clocks.new(copies: 200_000).to_bytes(), edit ours) catch TooLarge(_) {
    Console.print("refused")
  }
}
