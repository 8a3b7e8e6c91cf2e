import big { Integer }
import switchpoints { Cost, Fraction, Plan, explore }

// Plan k costs k^2 - 2k * rate, so it's best at the rates that round to k.
fn nearest_plan(rate: Fraction) -> Plan<Int> {
  k = rate.numerator.div_rounded(rate.denominator, :half_even)?.to_int() else panic("it's small")
  Plan { details: k, cost: Cost { fixed: Fraction(k * k), per_unit: Fraction(-2 * k) } }
}

test "thousands of ranges are all found" {
  report = explore(Fraction(0), Fraction(2_000), nearest_plan)
  expect report.ranges.size == 2_001
  for k in 1..=2_000 {
    expect report.ranges[k].plan.details == k and report.ranges[k].low == Fraction(2 * k - 1, 2)
  }

  expect report.safest.plan.details == 1_000 and report.safest.worst_regret == Fraction(1_000_000)
}

test "a range that's far too narrow for a float is found" {
  tiny =
    Fraction.from_integers(Integer.from_int(1), Integer.from_int(10).pow(400)) else panic("not 0")
  costs = [
    Cost { fixed: Fraction(0), per_unit: Fraction(2) },
    Cost { fixed: Fraction(1).sub(tiny), per_unit: Fraction(1) },
    Cost { fixed: Fraction(2), per_unit: Fraction(0) },
  ]

  report = explore(Fraction(0), Fraction(2), rate => {
    var best = 0
    for at, cost in costs {
      if cost.is_cheaper_than(costs[best], rate) { best = at }
    }

    Plan { details: best, cost: costs[best] }
  })

  expect report.ranges.map(range => range.plan.details) == [0, 1, 2]
  expect report.ranges[1].low == Fraction(1).sub(tiny)
  expect report.ranges[1].high == Fraction(1).add(tiny)
}
