// Turns the optimizer's answers into ranges of rates, each with its best plan.
import ./answer { Answer, Plan }
import ./fraction { Fraction }

// The plan is best at every rate from `low` to `high`, including both.
pub data Range<T: Owned> { low: Fraction, high: Fraction, plan: Plan<T> }

// The answers have to be in order of rate, with every gap between them settled.
pub fn ranges_of<T: Owned + Copy>(answers: [Answer<T>]) -> List<Range<T>> {
  if answers is [only] {
    return [Range { low: only.rate, high: only.rate, plan: only.plan }]
  }

  var ranges = List<Range<T>>()
  for at in 1..answers.size {
    append(edit ranges, range_between(answers[at - 1], answers[at]))
  }

  ranges
}

// The left plan is best across a settled gap, unless it has been overtaken at the right end.
fn range_between<T: Owned + Copy>(left: Answer<T>, right: Answer<T>) -> Range<T> {
  is_overtaken = right.plan.cost.is_cheaper_than(left.plan.cost, right.rate)
  Range {
    low: left.rate,
    high: right.rate,
    plan: if is_overtaken { right.plan } else { left.plan },
  }
}

// The two plans tie where they meet, so if their per-unit costs are equal, the best doesn't change.
fn append<T: Owned>(edit ranges: List<Range<T>>, take next: Range<T>) {
  if edit ranges.last() is some(last)
      and not next.plan.cost.per_unit.is_less_than(last.plan.cost.per_unit) {
    last.high = next.high
  } else {
    ranges.push(next)
  }
}
