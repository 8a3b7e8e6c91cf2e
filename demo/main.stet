// Which way should a truck drive from Harbor to Summit? Each road has a toll and burns fuel, and
// nobody knows yet what fuel will cost. The optimizer is an ordinary shortest-path search.
import switchpoints { Cost, Fraction, Plan }

type Town = harbor | mill | ford | abbey | quarry | summit

// A road is one-way, and its toll is in dollars.
data Road { from: Town, to: Town, toll: Int, liters: Int }

// The roads into each town come before the roads out of it.
const roads = [
  Road { from: :harbor, to: :mill, toll: 0, liters: 30 },
  Road { from: :harbor, to: :ford, toll: 25, liters: 24 },
  Road { from: :mill, to: :ford, toll: 0, liters: 15 },
  Road { from: :mill, to: :abbey, toll: 0, liters: 40 },
  Road { from: :ford, to: :abbey, toll: 5, liters: 28 },
  Road { from: :ford, to: :quarry, toll: 20, liters: 22 },
  Road { from: :ford, to: :summit, toll: 70, liters: 31 },
  Road { from: :abbey, to: :summit, toll: 0, liters: 35 },
  Road { from: :quarry, to: :summit, toll: 10, liters: 22 },
]

type Route = Plan<List<Town>>

fn extended(route: Route, road: Road) -> Route {
  cost = Cost {
    fixed: route.cost.fixed.add(Fraction(road.toll)),
    per_unit: route.cost.per_unit.add(Fraction(road.liters)),
  }

  Plan { details: route.details + [road.to], cost }
}

fn cheapest_route(fuel_price: Fraction) -> Route {
  var best = Map<Town, Route>()
  best[:harbor] = Plan {
    details: [:harbor],
    cost: Cost { fixed: Fraction(0), per_unit: Fraction(0) },
  }

  for road in roads {
    route = extended(best.get(road.from) else panic("the roads are in order"), road)
    if best.get(road.to) is some(known) and not route.cost.is_cheaper_than(known.cost, fuel_price) {
      continue
    }

    best[road.to] = route
  }

  best.get(:summit) else panic("a road leads to the summit")
}

fn describe(route: Route) -> Text {
  towns = route.details.map(town => town.name).join(" > ")
  "{towns} (${route.cost.fixed} in tolls, {route.cost.per_unit} liters)"
}

fn main() {
  report = switchpoints.explore(Fraction(1, 2), Fraction(4), cheapest_route)

  Console.print("The best route, by the price of a liter of fuel:")
  for range in report.ranges {
    prices = "${range.low.to_fixed(2)} to ${range.high.to_fixed(2)} ({range.low} to {range.high})"
    Console.print("  {prices.pad_end(32)} {describe(range.plan)}")
  }

  safest = report.safest
  Console.print("The safest route to book now is {describe(safest.plan)}.")
  Console.print(
    "It costs at most ${safest.worst_regret.to_fixed(2)} more than the best, "
      + "when fuel is ${safest.worst_at.to_fixed(2)}."
  )

  Console.print("The optimizer was called {report.answers.size} times.")
}
