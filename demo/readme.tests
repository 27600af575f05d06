// Callers copy README's examples, so those that face a peer are the ones that are tested here.

const readme: Str = embed "../README.md"
const merge: Str = embed "merge.stet"
const sync: Str = embed "sync.stet"

fn is_in_readme(example: Str) -> Bool {
  readme.contains("```stet\n{example.replace("import ", "import local/")}```")
}

expect is_in_readme(merge)
expect is_in_readme(sync)
