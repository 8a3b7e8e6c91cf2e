// Asks an optimizer that gives floors about the ends of an interval, and then about the open rates.
import ./findings { Findings }
import ./floor { BrokenFloor, Estimate, Finding }
import ./fraction { Fraction }
import ./questions { Questions }

pub data Outcome<T: Owned> { findings: Findings<T>, is_cut_short: Bool }

// Returns the different ends of the interval that have no answer, low one first.
pub fn unanswered_ends<T: Owned>(
  low: Fraction,
  high: Fraction,
  earlier: [Finding<T>],
) -> List<Fraction> {
  var ends: List<Fraction> = if low.is_less_than(high) { [low, high] } else { [low] }
  ends.retain(end => not earlier.any(answer => answer.rate == end))
  ends
}

// The earlier answers have to be for different rates, and the limit has to allow for the ends.
pub fn gather_findings<T: Owned + Copy, E>(
  low: Fraction,
  high: Fraction,
  optimizer: fn(Fraction) -> Estimate<T> fails E,
  tolerance: Fraction,
  max_calls: Int,
  earlier: [Finding<T>],
) -> Outcome<T> fails BrokenFloor | E {
  var findings = Findings<T>.new()
  for answer in earlier { _ = findings.add(answer) }

  ends = unanswered_ends(low, high, earlier)
  for end in ends { _ = findings.add(ask(end, optimizer)) }

  var questions = Questions(findings, low, high, tolerance)
  for _ in ends.size..max_calls {
    rate = questions.next(findings) else return Outcome { findings, is_cut_short: false }
    corners = findings.add(ask(rate, optimizer))
    questions.add(corners, findings)
  }

  is_cut_short = questions.next(findings) is not none
  Outcome { findings, is_cut_short }
}

// Claims can't name the calls of a closure, so every call of the optimizer has to go through this.
pub fn ask<T: Owned, E>(
  rate: Fraction,
  optimizer: fn(Fraction) -> Estimate<T> fails E,
) -> Finding<T> fails E {
  Estimate { plan, floor } = optimizer(rate)
  Finding { rate, plan, floor }
}
