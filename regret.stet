// Picks the plan to commit to before the rate is known.
//
// A plan's *regret* at a rate is how much more it costs than the best plan there. Its excess over
// any one rival is a straight line, so its worst regret is always at an end of the interval.
import ./answer { Answer, Plan }
import ./fraction { Fraction }

// The plan's regret is `worst_regret` at the rate `worst_at`, and no more anywhere in the interval.
pub data Choice<T: Owned> { plan: Plan<T>, worst_regret: Fraction, worst_at: Fraction }

// The answers have to be in order of rate, and include both ends of the interval. Of plans that are
// equally safe, this returns the first.
pub fn safest_of<T: Owned + Copy>(answers: [Answer<T>]) -> Choice<T> {
  require answers.size > 0

  first = answers[0]
  last = answers[answers.size - 1]
  var safest = assess(first.plan, first, last)
  for at in 1..answers.size {
    choice = assess(answers[at].plan, first, last)
    if choice.worst_regret.is_less_than(safest.worst_regret) { safest = choice }
  }

  safest
}

fn assess<T: Owned + Copy>(plan: Plan<T>, first: Answer<T>, last: Answer<T>) -> Choice<T> {
  at_low = plan.cost.excess_over(first.plan.cost, first.rate)
  at_high = plan.cost.excess_over(last.plan.cost, last.rate)
  if at_low.is_less_than(at_high) {
    Choice { plan, worst_regret: at_high, worst_at: last.rate }
  } else {
    Choice { plan, worst_regret: at_low, worst_at: first.rate }
  }
}
