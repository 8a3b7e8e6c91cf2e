import switchpoints { Cost, Fraction, Plan }

// Your optimizer. This one tries three ways to ship, but it could be a route search or a solver.
fn cheapest(fuel_price: Fraction) -> Plan<Text> {
  var best = plan("truck", 0, 40)
  for other in [plan("rail", 30, 20), plan("barge", 100, 5)] {
    if other.cost.is_cheaper_than(best.cost, fuel_price) { best = other }
  }

  best
}

fn plan(name: Str, fee: Int, liters: Int) -> Plan<Text> {
  Plan { details: name, cost: Cost { fixed: Fraction(fee), per_unit: Fraction(liters) } }
}

fn main() {
  report = switchpoints.explore(Fraction(1), Fraction(6), cheapest)
  for range in report.ranges {
    Console.print("{range.low} to {range.high}: {range.plan.details}")
  }

  safest = report.safest
  Console.print("{safest.plan.details} costs at most {safest.worst_regret} more than the best")
}
