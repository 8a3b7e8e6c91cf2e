// Costs, optimizers and answers that several test files use.
import ./cost { Cost }
import ./fraction { Fraction }
import ./knowledge { Knowledge }
import ./plan { Plan }
import ./survey_answer { Estimate, Finding }

// With so few values, generated costs and rates often tie.
pub type Small = Int where -6 <= it <= 6

// A fixed and a per-unit cost.
pub type Line = (Int, Int)

pub fn cost(line: Line) -> Cost { Cost { fixed: Fraction(line.0), per_unit: Fraction(line.1) } }

// A correct optimizer. Of plans that tie, it returns the first.
pub fn cheapest_of<T: Owned + Copy>(plans: [Plan<T>], rate: Fraction) -> Plan<T> {
  var best = plans[0]
  for other in plans[1..] {
    if other.cost.at(rate).is_less_than(best.cost.at(rate)) { best = other }
  }

  best
}

// The plan's details are its line's position.
pub fn cheapest(lines: [Line], rate: Fraction) -> Plan<Int> {
  cheapest_of(List.filled_by(lines.size, at => Plan { details: at, cost: cost(lines[at]) }), rate)
}

// The floor is `gap` below the plan's cost.
pub fn with_floor<T: Owned>(
  take plan: Plan<T>,
  rate: Fraction,
  gap: Fraction = Fraction(0),
) -> Estimate<T> {
  floor = plan.cost.at(rate).sub(gap)
  Estimate { plan, floor }
}

// Every tangent of the curve -rate^2 is a plan, and each is best at just one rate.
pub fn tangent(rate: Fraction) -> Plan<Text> {
  Plan { details: "{rate}", cost: Cost { fixed: rate.mul(rate), per_unit: rate.mul(Fraction(-2)) } }
}

// The same for the curve -rate^3, at positive rates. Its ties grow to thousands of bits.
pub fn cubic(rate: Fraction) -> Plan<Text> {
  square = rate.mul(rate)
  fixed = square.mul(rate).mul(Fraction(2))
  Plan { details: "cubic", cost: Cost { fixed, per_unit: square.mul(Fraction(-3)) } }
}

// An answer with a floor. Its plan's details are its rate.
pub fn finding(rate: Int, line: Line, floor: Int) -> Finding<Int> {
  plan = Plan { details: rate, cost: cost(line) }
  Finding { rate: Fraction(rate), plan, floor: Fraction(floor) }
}

pub fn knowledge_of(answers: [Finding<Int>]) -> Knowledge<Int> {
  var knowledge = Knowledge<Int>.new()
  for answer in answers { _ = knowledge.add(answer) }
  knowledge
}
