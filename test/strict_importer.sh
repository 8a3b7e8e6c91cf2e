#!/bin/sh
# A project that says `must only panic explicitly` has to prove each of its indexes. It should be
# able to do that from the package's claims.
set -eu

package=$PWD
work=$(mktemp -d)
trap 'rm -rf "$work"' EXIT

stet new "$work/app" tool empty
cd "$work/app"
stet add "$package" local/switchpoints
cat > src/main.stet <<'END'
must only panic explicitly

import local/switchpoints { Cost, Fraction, Plan }

fn main() {
  cost = Cost { fixed: Fraction(1), per_unit: Fraction(2) }
  report = switchpoints.explore(Fraction(0), Fraction(1), _ => Plan { details: 7, cost })
  Console.print("{report.ranges[0].plan.details}")
}
END

stet prove
