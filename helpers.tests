import ./answer { Plan }
import ./cost { Cost }
import ./fraction { Fraction }

// A fixed and a per-unit cost.
pub type Line = (Int, Int)

pub fn cost(line: Line) -> Cost { Cost { fixed: Fraction(line.0), per_unit: Fraction(line.1) } }

// A correct optimizer. Of plans that tie, it returns the first. A plan's details are its position.
pub fn cheapest(lines: [Line], rate: Fraction) -> Plan<Int> {
  var best = 0
  for at, line in lines {
    if cost(line).at(rate).is_less_than(cost(lines[best]).at(rate)) { best = at }
  }

  Plan { details: best, cost: cost(lines[best]) }
}
