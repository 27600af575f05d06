// A phone and a laptop edit a shopping list while they're apart, and then two servers compare a
// million records' clocks.

import laneclocks { Clocks }
import laneclocks/versions { Versions }

const list = 0  // The shopping list's record number.

fn send(sender: Versions<Text>, edit receiver: Versions<Text>) {
  for version in sender.get(list) { _ = receiver.receive(version) }
}

fn show(title: Str, replica: Versions<Text>) {
  Console.print(title)
  for version in replica.get(list) { Console.print("  {version.counters} {version.value}") }
}

fn settle_a_conflict() {
  var phone = Versions<Text>.new(own_copy: 0, copies: 2, records: 1)
  var laptop = Versions<Text>.new(own_copy: 1, copies: 2, records: 1)
  phone.write(list, [], "tea")
  send(phone, edit laptop)

  phone.write(list, phone.get(list), "tea, jam")
  laptop.write(list, laptop.get(list), "tea, eggs")
  send(laptop, edit phone)
  show("Neither edit has seen the other, so the phone keeps both:", phone)

  seen = phone.get(list)
  phone.write(list, seen, "tea, jam, eggs")
  send(phone, edit laptop)
  show("The phone's next edit includes them, so the laptop keeps only that:", laptop)
}

fn compare_two_servers() {
  var east = Clocks.new(copies: 8)
  for record in 0..1_000_000 { _ = east.push([u64(7_000_000 + record % 100), 52_000]) }

  var west = copy east
  for record in 0..east.size by 1000 { east.tick(record, 0) }
  for record in 0..west.size by 2500 { west.tick(record, 1) }

  verdicts = east.compare_all(west)
  Console.print("{east.size} clocks of 8 counters take {east.words_used()} words. East's are:")
  for kind in laneclocks.Verdict.all {
    Console.print("  {verdicts.count(verdict => verdict == kind)} {kind}")
  }
}

fn main() {
  settle_a_conflict()
  compare_two_servers()
}
