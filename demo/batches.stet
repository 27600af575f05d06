import laneclocks/versions { Summary, Versions }

fn main() {
  var phone = Versions<Text>.new(own_copy: 0, copies: 2, records: 10)
  var laptop = Versions<Text>.new(own_copy: 1, copies: 2, records: 10)
  for record in [1, 2, 5, 6, 9] { laptop.write(record, [], "note {record}") }

  summary = Summary.from_bytes(phone.summary().to_bytes())
  records_at_first = laptop.records()
  var next: Size? = 0
  while next is some(start) and start < records_at_first {
    batch = laptop.batch_lacked_by(summary, start, cap: 2)
    Console.print("{batch.versions.map(one => one.record)}")  // [1, 2], [5, 6], and then [9]
    next = batch.next
    for version in take batch.versions { _ = phone.receive(version) }
  }
}
