type Step = push(u64) | set(u8, u64) | remove(u8) | add_zero

test "links of any size behave as a plain list does" (steps: List<Step>) {
  var links = Links.zeros(1), plain: List<u64> = [0]
  for step in steps {
    match step {
      :push(link) => {
        links.push(link)
        plain.push(link)
      }
      :set(at, link) => {
        links.set(Int(at) % plain.size, link)
        plain[Int(at) % plain.size] = link
      }
      :remove(at) => if plain.size > 1 {
        links.swap_remove(Int(at) % plain.size)
        _ = plain.swap_remove(Int(at) % plain.size)
      }
      :add_zero => {
        links.add_zeros(1)
        plain.push(0)
      }
    }

    expect List.filled_by(links.count(), at => links.get(at)) == plain
  }
}

test "the odd numbers in a range are counted, however large they are" {
  var links = Links.zeros(1)
  for link in [u64(1), 1 << 40, (1 << 40) + 1, 7] { links.push(link) }
  expect links.count_odd(0, 5) == 3 and links.count_odd(2, 4) == 1 and links.count_odd(5, 5) == 0
}
