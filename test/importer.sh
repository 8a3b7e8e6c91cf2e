#!/bin/sh
# Adds the package to a new project, as a user would, and proves and runs the README's examples
# there. An importer gets neither the demo nor the saved proofs, and proves the guards in its own
# way, so it can refuse code that passes here.
set -eu

package=$PWD
work=$(mktemp -d)
trap 'rm -rf "$work"' EXIT

# Prints the README's first fenced block after the line that's given.
block_after() {
  awk -v line="$1" '
    $0 == line { found = 1 }
    found && /^```/ { if (inside) exit; inside = 1; next }
    inside
  ' "$package/README.md"
}

stet new "$work/app" tool empty
cd "$work/app"
stet add "$package" local/switchpoints

# Checks the program after the first line that's given against the output after the second.
check_example() {
  block_after "$1" > src/main.stet
  block_after "$2" > "$work/expected"
  stet prove
  stet prove deps
  stet run src/main.stet > "$work/printed"
  diff "$work/expected" "$work/printed"
}

check_example '## Using it' 'It prints:'
check_example '## Stopping early' 'That prints:'
