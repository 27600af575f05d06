type Step = add(u8) | remove(u8) | add_record

fn Chains.entries(self, record: Size) -> List<Size> {
  var found = List<Size>(), next = @first(record)
  while next is some(entry) {
    found.push(entry)
    next = @after(entry)
  }

  found.sorted()
}

test "each record lists just its own entries" (steps: List<Step>) {
  var chains = Chains.new(1), owners = List<Size>()
  for step in steps {
    match step {
      :add(record) => {
        owners.push(Int(record) % chains.records())
        chains.add(Int(record) % chains.records())
      }
      :remove(entry) => if not owners.is_empty() {
        chains.swap_remove(Int(entry) % owners.size)
        _ = owners.swap_remove(Int(entry) % owners.size)
      }
      :add_record => chains.add_records(1)
    }

    for record in 0..chains.records() {
      all = List.filled_by(owners.size, entry => entry)
      expect chains.entries(record) == all.filter(entry => owners[entry] == record)
    }
  }
}
