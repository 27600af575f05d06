import laneclocks/versions { Summary, Version, Versions }

// Set these to the most that your stores could need.
const most_records = 10_000_000
const most_copies = 100

data TooLarge {}

// The reply to a summary. Send it in any format that suits your values.
data Reply { records: Size, copies: Size, lacking: List<Version<Text>> }

fn reply_to(summary_bytes: [u8], store: Versions<Text>) -> Reply {
  lacking = store.lacked_by(Summary.from_bytes(summary_bytes))
  Reply { records: store.records(), copies: store.clocks.copies(), lacking }
}

fn take_in(take reply: Reply, edit store: Versions<Text>) {
  // Records and copies take memory and are never removed, so don't take a peer's word for them.
  if reply.records > most_records or reply.copies > most_copies { fail TooLarge {} }

  _ = store.add_records(max(reply.records - store.records(), 0))
  _ = store.add_copies(max(reply.copies - store.clocks.copies(), 0))
  for version in take reply.lacking { _ = store.receive(version) }
}

fn main() {
  var phone = Versions<Text>.new(own_copy: 0, copies: 1, records: 1)
  var laptop = Versions<Text>.new(own_copy: 1, copies: 2, records: 2)
  phone.write(0, [], "tea")
  laptop.write(1, [], "jam")

  take_in(reply_to(phone.summary().to_bytes(), laptop), edit phone)      // This sends only jam.
  take_in(reply_to(laptop.summary().to_bytes(), phone), edit laptop)     // This sends only tea.
  Console.print("{phone.get(1)[0].value} and {laptop.get(0)[0].value}")  // jam and tea
}
