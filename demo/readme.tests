// Callers copy README's examples, so each is a file here, and has tests beside it.

import ../support/choices { memory_table }

const readme: Str = embed "../README.md"
const conflict: Str = embed "conflict.stet"
const sync: Str = embed "sync.stet"
const batches: Str = embed "batches.stet"
const clocks: Str = embed "clocks.stet"
const merge: Str = embed "merge.stet"

test "README's examples are just the ones that are tested here" {
  examples = [conflict, sync, batches, clocks, merge]
  shown = readme.split_text("```stet\n").list()[1..].map(rest => copy rest.cut_text("```").0)
  expect shown == examples.map(example => example.replace("import ", "import local/"))
}

test "README's table of memory is the one that the tests draw from" {
  rows = memory_table.chunks(2).map(row => {
    "| {row[0].copies} | {row[0].reach.with_commas()} | {row[1].reach.with_commas()} |\n"
  })

  expect readme.contains("| Copies | One word | Two words |\n|-:|-:|-:|\n{rows.join("")}\n")
}
