import switchpoints { Cost, Estimate, Fraction, Plan, SurveyReport }

// Your optimizer. This one only promises that its plan is within 1 of the best.
fn nearly_cheapest(fuel_price: Fraction) -> Estimate<Text> {
  var best = plan("truck", 0, 40)
  for other in [plan("rail", 30, 20), plan("barge", 100, 5)] {
    if other.cost.is_cheaper_than(best.cost, fuel_price) { best = other }
  }

  Estimate { plan: best, floor: best.cost.at(fuel_price).sub(Fraction(1)) }
}

fn plan(name: Str, fee: Int, liters: Int) -> Plan<Text> {
  Plan { details: name, cost: Cost { fixed: Fraction(fee), per_unit: Fraction(liters) } }
}

fn show(report: SurveyReport<Text>) {
  Console.print("{report.answers.size} answers, cut short: {report.is_cut_short}")
  for range in report.ranges {
    Console.print("  {range.low} to {range.high}: {range.plan.details}, doubt {range.doubt}")
  }

  Console.print("  safest: {report.safest.plan.details}, regret {report.safest.worst_regret}")
}

fn main() {
  (low, high, tolerance) = (Fraction(1), Fraction(6), Fraction(10))
  first = switchpoints.survey(low, high, nearly_cheapest, tolerance, max_calls: 2)
  show(first)

  // Later, go on from where it stopped.
  show(switchpoints.survey(low, high, nearly_cheapest, tolerance, 100, earlier: first.answers))

  // If your optimizer only takes whole cents, give it a step.
  cents = switchpoints.survey(low, high, nearly_cheapest, tolerance, 100, step: Fraction(1, 100))
  Console.print("asked about {cents.answers.map(answer => answer.rate.to_fixed(2)).join(", ")}")
}
