#!/bin/sh
# A project that says `must not panic` has to prove each of its guards, and the package's too. It
# should be able to do that from the package's claims. But a guard can't rest on claims that only
# hold if some code returns, and one such claim can spoil the rest. So this calls every public
# function.
set -eu

package=$PWD
work=$(mktemp -d)
trap 'rm -rf "$work"' EXIT

stet new "$work/app" tool empty
cd "$work/app"
stet add "$package" local/switchpoints
cat > src/main.stet <<'END'
must not panic

import local/switchpoints { Cost, Estimate, Fraction, Plan }

type Usd = Decimal(2)
type Count = Int where it >= 0

fn use_fractions(a: Fraction, b: Fraction) {
  price: Usd = 1.35
  made = [
    Fraction.from_integers(a.numerator, b.denominator),
    Fraction.from_decimal(price),
    Fraction.from_float(0.5),
    Fraction.parse("7/2"),
    a.add(b).sub(b).mul(b).div(b),
  ]

  Console.print("{made.count(number => number == a)} {a.to_fixed(2)} {a.to_float() else 0.0}")
  Console.print("{a.is_less_than(b)} {["below", "at", "above"][a.compare(b) + 1]}")
}

fn use_costs(a: Cost, b: Cost, rate: Fraction) {
  tie = a.tie_with(b) else rate
  Console.print("{a.at(tie)} {a.excess_over(b, rate)} {a.is_cheaper_than(b, rate)}")
}

fn use_survey(cost: Cost, floor: Fraction, step: Fraction?) {
  estimate = Estimate { plan: Plan { details: 7, cost }, floor }
  report = switchpoints.survey(Fraction(0), Fraction(1), _ => estimate, Fraction(0), 5, [], step)
  Console.print("{report.ranges[0].doubt} {report.answers[0].floor}")
}

fn main() {
  cost = Cost { fixed: Fraction(1), per_unit: Fraction(2) }
  use_fractions(cost.fixed, cost.per_unit)
  use_costs(cost, cost, Fraction(3))
  use_survey(cost, Fraction(0), none)
  use_survey(cost, Fraction(0), Fraction(1, 100))

  report = switchpoints.explore(Fraction(0), Fraction(1), _ => Plan { details: 7, cost })
  Console.print("{report.ranges[0].plan.details} {report.answers[0].rate}")
  spare_calls: Count = 2 * report.ranges.size + 1 - report.answers.size
  Console.print("{spare_calls}")
}
END

stet prove
