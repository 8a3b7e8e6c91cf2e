#!/bin/sh
# Adds the package to a new project, as a user would, and proves and runs the README's example
# there. An importer gets neither the demo nor the saved proofs, and proves the guards in its own
# way, so it can refuse code that passes here.
#
# For another example than the first, pass the README's lines before its program and its output.
set -eu

package=$PWD
work=$(mktemp -d)
trap 'rm -rf "$work"' EXIT

# Prints the README's first fenced block after the line that's given.
block_after() {
  awk -v line="$1" '
    $0 == line { found = 1 }
    found && /^```/ { if (inside) exit; inside = 1; next }
    inside
  ' "$package/README.md"
}

stet new "$work/app" tool empty
cd "$work/app"
stet add "$package" local/switchpoints
block_after "${1:-## Using it}" > src/main.stet
block_after "${2:-It prints:}" > "$work/expected"

stet prove
# The package's own claims are the same for every example.
if [ $# -eq 0 ]; then stet prove deps; fi
stet run src/main.stet > "$work/printed"
diff "$work/expected" "$work/printed"
