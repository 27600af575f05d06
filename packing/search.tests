test "a search goes on from its start, and then comes round" {
  expect find_around(6, each(0, 1, 5, 6), at => at % 3 == 1) == 1
  expect find_around(6, each(2, 4), at => at % 3 == 1) == 4
  expect find_around(6, each(0, 3, 6), at => at == 6) is none
}
