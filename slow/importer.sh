#!/bin/sh
# Adds the package to a new project, as a user would, and proves and runs the README's two programs
# there. An importer gets neither the demo nor the saved proofs, and proves the guards in its own
# way, so it can refuse code that passes here.
set -eu

package=$PWD
work=$(mktemp -d)
trap 'rm -rf "$work"' EXIT

# Prints the README's block whose opening fence has this label.
block() {
  awk -v fence="\`\`\`$1" '
    inside && /^```/ { exit }
    inside
    $0 == fence { inside = 1 }
  ' "$package/README.md"
}

stet new "$work/app" tool empty
cd "$work/app"
stet add "$package" local/switchpoints

for example in explore survey; do
  block "stet file=examples/$example.stet" > src/main.stet
  block "text output=examples/$example.stet" > "$work/expected"
  stet prove
  stet run src/main.stet > "$work/printed"
  diff "$work/expected" "$work/printed"
done

stet prove deps
