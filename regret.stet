// Picks the plan to commit to before the rate is known.
//
// A plan's *regret* at a rate is how much more it costs than the best plan there. Its excess over
// any one rival is a straight line, so its worst regret is always at an end of the interval.

part proofs/regret

import ./cost { Cost, excess_follows_slope }
import ./explore_answer { Answer, is_possible }
import ./fraction { Fraction }
import ./plan { Plan }
import ./ratio { Ratio }

// The plan's regret is `worst_regret` at the rate `worst_at`, and no more anywhere in the interval.
pub data Choice<T: Owned> { plan: Plan<T>, worst_regret: Fraction, worst_at: Fraction }

// An end of the interval, and the cost that regret is measured against there.
pub data Benchmark { rate: Fraction, cost: Cost }

// Of plans that are equally safe, this returns the first.
pub fn safest_against<T: Owned + Copy>(
  plans: [read Plan<T>],
  low: Benchmark,
  high: Benchmark,
) -> Choice<T> {
  proved require plans.size > 0
  claim terminates
  claim (any plan in plans { identical(plan, result.plan) }) and result.is_measured_by(low, high)
  claim every plan in plans { falls_behind(plan.cost, result.worst_regret, low, high) }

  var safest = assess(plans[0], low, high)
  for at in 1..plans.size {
    // The choice so far is already right for the plans before this one.
    invariant (any plan in plans { identical(plan, safest.plan) })
      and safest.is_measured_by(low, high)
    invariant every i in 0..at { falls_behind(plans[i].cost, safest.worst_regret, low, high) }

    choice = assess(plans[at], low, high)
    if choice.worst_regret.is_less_than(safest.worst_regret) {
      proof smaller_loss_is_reached_too(choice.worst_regret, safest.worst_regret, low, high)
      safest = choice
    } else {
      proof smaller_loss_is_reached_too(safest.worst_regret, choice.worst_regret, low, high)
    }
  }

  safest
}

fn assess<T: Owned + Copy>(plan: Plan<T>, low: Benchmark, high: Benchmark) -> Choice<T> {
  claim identical(result.plan, plan) and result.is_measured_by(low, high)
  claim falls_behind(plan.cost, result.worst_regret, low, high)

  at_low = plan.cost.excess_over(low.cost, low.rate)
  at_high = plan.cost.excess_over(high.cost, high.rate)
  if at_low.is_less_than(at_high) {
    proof ratio.order_is_transitive(low.regret_of(plan.cost), at_low.value(), at_high.value())
    Choice { plan, worst_regret: at_high, worst_at: high.rate }
  } else {
    Choice { plan, worst_regret: at_low, worst_at: low.rate }
  }
}

// The claims are written in these terms, which are never compiled.

pub spec fn Benchmark.regret_of(self, cost: Cost) -> Ratio { cost.excess_value(@cost, @rate) }

// Against one benchmark or the other, a plan with this cost has at least this much regret.
pub spec fn falls_behind(cost: Cost, loss: Fraction, low: Benchmark, high: Benchmark) -> Bool {
  loss.value().is_at_most(low.regret_of(cost)) or loss.value().is_at_most(high.regret_of(cost))
}

// The worst regret is the greater of those against the two benchmarks, and names that one's rate.
internal spec fn Choice.is_measured_by(self, low: Benchmark, high: Benchmark) -> Bool {
  worst = @worst_regret.value()
  low.regret_of(@plan.cost).is_at_most(worst)
    and high.regret_of(@plan.cost).is_at_most(worst)
    and ((@worst_at == low.rate and low.regret_of(@plan.cost).is_same_as(worst))
      or (@worst_at == high.rate and high.regret_of(@plan.cost).is_same_as(worst)))
}

// Only `explore`'s claims use the rest, since its answers are the best plans at their rates.

pub spec fn regret_at<T: Owned>(cost: Cost, best: Answer<T>) -> Ratio {
  cost.excess_value(best.plan.cost, best.rate)
}

// At one end of the interval or the other, a plan with this cost has at least this much regret.
pub spec fn can_lose<T: Owned>(cost: Cost, loss: Fraction, answers: [Answer<T>]) -> Bool {
  answers.size > 0
    and (loss.value().is_at_most(regret_at(cost, answers[0]))
      or loss.value().is_at_most(regret_at(cost, answers[answers.size - 1])))
}

// No possible plan saves more than the limit, at any rate in the interval.
pub spec fn never_loses_more<T: Owned>(cost: Cost, limit: Fraction, answers: [Answer<T>]) -> Bool {
  answers.size > 0 and every rival: Cost {
    every rate: Fraction {
      if is_possible(rival, answers)
          and rate.is_between(answers[0].rate, answers[answers.size - 1].rate) {
        cost.excess_value(rival, rate).is_at_most(limit.value())
      }
    }
  }
}

// The worst regret is never exceeded, and is reached at the rate that's named.
pub spec fn Choice.is_accurate(self, answers: [Answer<T>]) -> Bool {
  never_loses_more(@plan.cost, @worst_regret, answers) and any best in answers {
    best.rate == @worst_at and regret_at(@plan.cost, best).is_same_as(@worst_regret.value())
  }
}
