import laneclocks/versions { Versions }

fn main() {
  var phone = Versions<Text>.new(own_copy: 0, copies: 2, records: 1)
  var laptop = Versions<Text>.new(own_copy: 1, copies: 2, records: 1)
  phone.write(0, [], "tea")
  laptop.write(0, [], "jam")
  for version in laptop.get(0) { _ = phone.receive(version) }

  seen = phone.get(0)  // Both versions are here, since they conflict.
  both = seen.map(version => version.value).sorted().join(" and ")
  phone.write(0, seen, both)  // allow(slow-guard): it only checks each seen version's record.
  for version in phone.get(0) { Console.print(version.value) }  // jam and tea
}
