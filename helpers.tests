import ./cost { Cost }
import ./fraction { Fraction }
import ./knowledge { Knowledge }
import ./plan { Plan }
import ./survey_answer { Finding }

// A fixed and a per-unit cost.
pub type Line = (Int, Int)

pub fn cost(line: Line) -> Cost { Cost { fixed: Fraction(line.0), per_unit: Fraction(line.1) } }

// A correct optimizer. Of plans that tie, it returns the first. A plan's details are its position.
pub fn cheapest(lines: [Line], rate: Fraction) -> Plan<Int> {
  var best = 0
  for at, line in lines {
    if cost(line).at(rate).is_less_than(cost(lines[best]).at(rate)) { best = at }
  }

  Plan { details: best, cost: cost(lines[best]) }
}

// An answer with a floor. Its plan's details are its rate.
pub fn finding(rate: Int, line: Line, floor: Int) -> Finding<Int> {
  plan = Plan { details: rate, cost: cost(line) }
  Finding { rate: Fraction(rate), plan, floor: Fraction(floor) }
}

pub fn knowledge_of(answers: [Finding<Int>]) -> Knowledge<Int> {
  var knowledge = Knowledge<Int>.new()
  for answer in answers { _ = knowledge.add(answer) }
  knowledge
}
