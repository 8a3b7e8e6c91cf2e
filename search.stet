// Chooses the rates to ask about, by the method of Eisner and Severance (1976).
//
// The answers are kept in order of rate. The gap between two neighbors is *settled* if one of their
// plans is best at both of its ends, since costs are straight lines and it's then best all the way
// across. Otherwise the two plans tie strictly inside the gap, and that's the next rate to ask
// about.
import ./answer { Answer, OptimizerError, Plan }
import ./fraction { Fraction }

// Returns every answer, in order of rate, once all the gaps are settled.
pub fn gather_answers<T: Owned, E>(
  low: Fraction,
  high: Fraction,
  optimizer: fn(Fraction) -> Plan<T> fails E,
) -> List<Answer<T>> fails OptimizerError | E {
  var answers = List<Answer<T>>()
  answers.push(ask(low, optimizer))
  if not low.is_less_than(high) { return answers }

  answers.push(ask(high, optimizer))
  answers[1].check_against(answers[0])
  answers[0].check_against(answers[1])

  // The gaps before answers[at] are settled.
  var at = 0
  while at + 1 < answers.size {
    if next_question(answers[at], answers[at + 1]) is some(rate) {
      middle = ask(rate, optimizer)
      check_between(answers[at], middle, answers[at + 1])
      answers.insert(at + 1, middle)
    } else {
      at += 1
    }
  }

  answers
}

fn ask<T: Owned, E>(rate: Fraction, optimizer: fn(Fraction) -> Plan<T> fails E) -> Answer<T>
    fails E {
  Answer { rate, plan: optimizer(rate) }
}

// Returns the rate to ask about between two neighbors, or none if their gap is settled.
fn next_question<T: Owned>(left: Answer<T>, right: Answer<T>) -> Fraction? {
  tie = try left.plan.cost.tie_with(right.plan.cost)
  if left.rate.is_less_than(tie) and tie.is_less_than(right.rate) { tie } else { none }
}

// An answer that agrees with both of its neighbors agrees with all the others too.
fn check_between<T: Owned>(left: Answer<T>, middle: Answer<T>, right: Answer<T>)
    fails OptimizerError {
  middle.check_against(left)
  middle.check_against(right)
  left.check_against(middle)
  right.check_against(middle)
}
