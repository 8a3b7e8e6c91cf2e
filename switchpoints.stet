// Finds the exact rates at which the best plan changes.
//
// Each plan costs a fixed amount, and so much for each unit of a rate that isn't known yet, such as
// the price of fuel. Given an optimizer that finds the cheapest plan for any one rate, `explore`
// finds the cheapest plan for every rate in an interval, with about two calls for each such plan.

pub module

import ./answer
import ./cost
import ./fraction
import ./ranges { ranges_of }
import ./regret { safest_of }
import ./search { gather_answers }
import ./ratio

pub type Ratio = ratio.Ratio

pub type Fraction = fraction.Fraction
pub type Cost = cost.Cost
pub type Plan<T: Owned> = answer.Plan<T>
pub type Answer<T: Owned> = answer.Answer<T>
pub type Range<T: Owned> = ranges.Range<T>
pub type Choice<T: Owned> = regret.Choice<T>
pub type OptimizerError = answer.OptimizerError

pub data Report<T: Owned> {
  // In order of rate. Each starts where the one before it ends.
  ranges: List<Range<T>>,
  // Of all the plans in `answers`, the one whose worst regret is smallest.
  safest: Choice<T>,
  // One for each call of the optimizer, in order of rate.
  answers: List<Answer<T>>,
}

pub data BackwardInterval { low: Fraction, high: Fraction }

pub BackwardInterval is Shown {
  fn text(self) -> Text {
    "the interval's low end, {@low}, is above its high end, {@high}"
  }
}

// Finds the best plans for all the rates from `low` to `high`, including both.
//
// The optimizer has to return a plan that's cheapest at the rate that it's given. If it fails, the
// search stops, and fails in the same way. The search only ends by itself if finitely many costs
// are best somewhere in the interval.
pub fn explore<T: Owned + Copy, E>(
  low: Fraction,
  high: Fraction,
  optimizer: fn(Fraction) -> Plan<T> fails E,
) -> Report<T> fails BackwardInterval | OptimizerError | E {
  if high.is_less_than(low) { fail BackwardInterval { low, high } }

  answers = gather_answers(low, high, optimizer)
  Report { ranges: ranges_of(answers), safest: safest_of(answers), answers }
}
