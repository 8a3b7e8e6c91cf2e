import big { Integer }
import switchpoints { Cost, Estimate, Fraction, Plan, explore, survey }

// Plan k costs k^2 - 2k * rate, so it's best at the rates that round to k.
fn nearest_plan(rate: Fraction) -> Plan<Int> {
  k = rate.numerator.div_rounded(rate.denominator, :half_even)?.to_int() else panic("it's small")
  Plan { details: k, cost: Cost { fixed: Fraction(k * k), per_unit: Fraction(-2 * k) } }
}

test "thousands of ranges are all found" {
  report = explore(Fraction(0), Fraction(2_000), nearest_plan)
  expect report.ranges.size == 2_001
  for k in 1..=2_000 {
    expect report.ranges[k].plan.details == k and report.ranges[k].low == Fraction(2 * k - 1, 2)
  }

  expect report.safest.plan.details == 1_000 and report.safest.worst_regret == Fraction(1_000_000)
}

test "a range that's far too narrow for a float is found" {
  tiny =
    Fraction.from_integers(Integer.from_int(1), Integer.from_int(10).pow(400)) else panic("not 0")
  costs = [
    Cost { fixed: Fraction(0), per_unit: Fraction(2) },
    Cost { fixed: Fraction(1).sub(tiny), per_unit: Fraction(1) },
    Cost { fixed: Fraction(2), per_unit: Fraction(0) },
  ]

  report = explore(Fraction(0), Fraction(2), rate => {
    var best = 0
    for at, cost in costs {
      if cost.is_cheaper_than(costs[best], rate) { best = at }
    }

    Plan { details: best, cost: costs[best] }
  })

  expect report.ranges.map(range => range.plan.details) == [0, 1, 2]
  expect report.ranges[1].low == Fraction(1).sub(tiny)
  expect report.ranges[1].high == Fraction(1).add(tiny)
}

// There's a new plan for every rate, and its floor is `gap` below its cost.
fn tangent(rate: Fraction, gap: Fraction) -> Estimate<Int> {
  cost = Cost { fixed: rate.mul(rate), per_unit: rate.mul(Fraction(-2)) }
  Estimate { plan: Plan { details: 0, cost }, floor: cost.at(rate).sub(gap) }
}

test "a survey makes a thousand calls, and can be continued from them" {
  (low, high, tolerance) = (Fraction(0), Fraction(1_024), Fraction(0))
  first = survey(low, high, rate => tangent(rate, Fraction(3)), tolerance, 1_000)
  expect first.answers.size == 1_000 and first.doubt == Fraction(5)

  rest = survey(low, high, rate => tangent(rate, Fraction(3)), tolerance, 25, first.answers)
  expect rest.answers.map(answer => answer.rate) == List.filled_by(1_025, k => Fraction(k))
  expect rest.ranges.size == 1_025 and rest.ranges.all(range => range.doubt == Fraction(7, 2))
}

// Each new floor overrules many others, and the rates grow to about a thousand bits.
test "a survey makes a thousand calls of an optimizer whose floors keep improving" {
  var calls = 0
  report = survey(Fraction(0), Fraction(8), rate => {
    calls += 1
    tangent(rate, Fraction(1_000, calls))
  }, Fraction(0), 1_000)

  expect report.ranges.size == 1_000 and report.is_cut_short
}

// Without a step, this optimizer's rates grow to thousands of bits.
test "a step keeps the rates short through a thousand calls" {
  var asked = List<Fraction>()
  step = Fraction(1, 1_000_000)
  report = survey(Fraction(1), Fraction(8), rate => {
    asked.push(rate)
    square = rate.mul(rate)
    cost = Cost { fixed: square.mul(rate).mul(Fraction(2)), per_unit: square.mul(Fraction(-3)) }
    Estimate { plan: Plan { details: 0, cost }, floor: cost.at(rate) }
  }, Fraction(0), 1_000, step: step)

  expect asked[..5] == [1_000_000, 8_000_000, 5_407_407, 3_708_984, 6_787_259].map(
    count => step.mul(Fraction(count))
  )
  expect asked.all(rate => rate.div(step)?.denominator == Integer.from_int(1))
  expect report.answers.size == 1_000 and report.is_cut_short
}
