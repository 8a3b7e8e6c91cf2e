import big { Integer }
import switchpoints { Cost, Estimate, Fraction, Plan, explore, survey }
import ../helpers { cheapest_of, cubic, tangent, with_floor }

// Plan k costs k^2 - 2k * rate, so it's best at the rates that round to k.
fn nearest_plan(rate: Fraction) -> Plan<Int> {
  k = rate.numerator.div_rounded(rate.denominator, :half_even)?.to_int() else panic("it's small")
  Plan { details: k, cost: Cost { fixed: Fraction(k * k), per_unit: Fraction(-2 * k) } }
}

fn loose_tangent(rate: Fraction) -> Estimate<Text> {
  with_floor(tangent(rate), rate, gap: Fraction(3))
}

test "thousands of ranges are all found" {
  report = explore(Fraction(0), Fraction(2_000), nearest_plan)
  expect report.ranges.size == 2_001
  for k in 1..=2_000 {
    expect report.ranges[k].plan.details == k and report.ranges[k].low == Fraction(2 * k - 1, 2)
  }

  expect report.safest.plan.details == 1_000 and report.safest.worst_regret == Fraction(1_000_000)
}

test "a range that's far too narrow for a float is found" {
  tiny =
    Fraction.from_integers(Integer.from_int(1), Integer.from_int(10).pow(400)) else panic("not 0")
  costs = [
    Cost { fixed: Fraction(0), per_unit: Fraction(2) },
    Cost { fixed: Fraction(1).sub(tiny), per_unit: Fraction(1) },
    Cost { fixed: Fraction(2), per_unit: Fraction(0) },
  ]

  plans = List.filled_by(costs.size, at => Plan { details: at, cost: costs[at] })
  report = explore(Fraction(0), Fraction(2), rate => cheapest_of(plans, rate))
  expect report.ranges.map(range => range.plan.details) == [0, 1, 2]
  expect report.ranges[1].low == Fraction(1).sub(tiny)
  expect report.ranges[1].high == Fraction(1).add(tiny)
}

test "a survey makes a thousand calls, and can be continued from them" {
  (low, high, tolerance) = (Fraction(0), Fraction(1_024), Fraction(0))
  first = survey(low, high, loose_tangent, tolerance, 1_000)
  expect first.answers.size == 1_000 and first.doubt == Fraction(5)

  rest = survey(low, high, loose_tangent, tolerance, 25, first.answers)
  expect rest.answers.map(answer => answer.rate) == List.filled_by(1_025, k => Fraction(k))
  expect rest.ranges.size == 1_025 and rest.ranges.all(range => range.doubt == Fraction(7, 2))
}

// Each new floor overrules many others, and the rates grow to about a thousand bits.
test "a survey makes a thousand calls of an optimizer whose floors keep improving" {
  var calls = 0
  report = survey(Fraction(0), Fraction(8), rate => {
    calls += 1
    with_floor(tangent(rate), rate, gap: Fraction(1_000, calls))
  }, Fraction(0), 1_000)

  expect report.ranges.size == 1_000 and report.is_cut_short
}

// Without a step, this optimizer's rates grow to thousands of bits.
test "a step keeps the rates short through a thousand calls" {
  var asked = List<Fraction>()
  step = Fraction(1, 1_000_000)
  report = survey(Fraction(1), Fraction(8), rate => {
    asked.push(rate)
    with_floor(cubic(rate), rate)
  }, Fraction(0), 1_000, step: step)

  expect asked[..5] == [1_000_000, 8_000_000, 5_407_407, 3_708_984, 6_787_259].map(
    count => step.mul(Fraction(count))
  )
  expect asked.all(rate => rate.div(step)?.denominator == Integer.from_int(1))
  expect report.answers.size == 1_000 and report.is_cut_short
}
