// Keeps README.md's code the same as the files in this folder, each of which has tests beside it.
// The opening fence of a block names the file that it shows, or whose output it shows.

const readme: Str = embed "../README.md"
const folder: [(Str, Str)] = embed "../examples/"

data Block { label: Text, body: Text }

fn blocks() -> List<Block> {
  var found = List<Block>(), is_inside = false
  for line in readme.lines() {
    if line.strip_prefix("```") is some(label) {
      if not is_inside { found.push(Block { label, body: "" }) }
      is_inside = not is_inside
    } else if is_inside {
      found[found.size - 1].body.add("{line}\n")
    }
  }

  found
}

pub fn body_of(label: Str) -> Text {
  blocks().first_where(block => block.label == label)?.body else panic("README.md lacks a block")
}

test "README.md shows each example as another project would write it" {
  for (name, source) in folder {
    if not name.ends_with(".stet") { continue }
    expect body_of("stet file=examples/{name}")
      == source.replace("import switchpoints", "import local/switchpoints")
  }
}

test "README.md has no block that goes unchecked" {
  expect blocks().map(block => block.label).sorted() == [
    "stet file=examples/explore.stet",
    "stet file=examples/read_step.stet",
    "stet file=examples/survey.stet",
    "stet file=examples/without_weak.stet",
    "text output=examples/explore.stet",
    "text output=examples/survey.stet",
  ]
}
