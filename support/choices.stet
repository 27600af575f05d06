// What the tests and the scripts draw their cases from.

import random { Rng }

pub fn pick<T: Copy>(edit rng: Rng, choices: [T]) -> T { choices[rng.below(choices.size)] }

// A clock of this many copies takes `words` words, if no counter is over `reach` above the base.
pub data TableCell { copies: Size, words: Size, reach: Int }

// README's table of memory, row by row. demo/readme.tests checks that it's the same.
pub const memory_table = [
  TableCell { copies: 3, words: 1, reach: 1_048_575 },
  TableCell { copies: 3, words: 2, reach: 2_147_483_647 },
  TableCell { copies: 4, words: 1, reach: 32_767 },
  TableCell { copies: 4, words: 2, reach: 2_147_483_647 },
  TableCell { copies: 8, words: 1, reach: 127 },
  TableCell { copies: 8, words: 2, reach: 32_767 },
  TableCell { copies: 16, words: 1, reach: 7 },
  TableCell { copies: 16, words: 2, reach: 127 },
  TableCell { copies: 32, words: 1, reach: 1 },
  TableCell { copies: 32, words: 2, reach: 7 },
]
