// Callers copy README's examples, so those that face a peer are the ones that are tested here.

import ../support/choices { memory_table }

const readme: Str = embed "../README.md"
const merge: Str = embed "merge.stet"
const sync: Str = embed "sync.stet"

fn is_in_readme(example: Str) -> Bool {
  readme.contains("```stet\n{example.replace("import ", "import local/")}```")
}

expect is_in_readme(merge)
expect is_in_readme(sync)

test "README's table of memory is the one that the tests draw from" {
  rows = memory_table.chunks(2).map(row => {
    "| {row[0].copies} | {row[0].reach.with_commas()} | {row[1].reach.with_commas()} |\n"
  })

  expect readme.contains("| Copies | One word | Two words |\n|-:|-:|-:|\n{rows.join("")}\n")
}
