// This file is only here for its proofs, and the package's users can't import it.
import ./explore_search
import ./multiple { fits_step, is_kept_short }
import ./survey_search
import ./switchpoints { Estimate, Finding, Fraction, Plan, Report, SurveyReport }

// Nothing is known about this optimizer, so the proofs cover one that's wrong, that changes its
// mind or that fails.
pub port Optimizer {
  solve(rate: Fraction) -> Plan<Int> fails GaveUp
  estimate(rate: Fraction) -> Estimate<Int> fails GaveUp
}

pub data GaveUp {}

// The claims of a function that takes a closure are only proved if something calls it.
pub fn explore_any(low: Fraction, high: Fraction) -> Report<Int> {
  claim before Optimizer.solve(rate) { rate.is_between(low, high) }

  // The other claims say nothing of a search that panics. big multiplies long numbers by recursion.
  claim never panics except ["deep recursion"]

  // The optimizer's own failure ends the search, and is passed on.
  claim before Optimizer.solve(_) { Optimizer.solve never failed }
  claim (fails GaveUp(_)) == Optimizer.solve failed _

  // However the search ends, no call has gone around `ask`, which is what the package's own claims
  // are about.
  claim Optimizer.solve.calls.size == explore_search.ask.calls.size
  claim if succeeds { Optimizer.solve.calls.size == result.answers.size }
  claim if succeeds { Optimizer.solve.calls.size <= 2 * result.ranges.size + 1 }

  switchpoints.explore(low, high, rate => Optimizer.solve(rate))
}

// `ask` makes one call, for the rate that it's given, and keeps just what the optimizer returned.
pub fn ask_any(rate: Fraction) -> switchpoints.Answer<Int> {
  claim Optimizer.solve.calls.size == 1
  claim before Optimizer.solve(asked) { asked == rate }
  claim if succeeds {
    result.rate == rate and Optimizer.solve(rate) returned result.plan
  }

  explore_search.ask(rate, asked => Optimizer.solve(asked))
}

pub fn survey_any(
  low: Fraction,
  high: Fraction,
  tolerance: Fraction,
  max_calls: Int,
  earlier: [Finding<Int>],
  step: Fraction?,
) -> SurveyReport<Int> {
  claim before Optimizer.estimate(rate) { rate.is_between(low, high) }
  claim before Optimizer.estimate(rate) { rate == low or rate == high or fits_step(rate, step) }
  claim before Optimizer.estimate(rate) {
    if step is none and tolerance.numerator.value() > 0 {
      rate == low or rate == high or is_kept_short(rate, low, high)
    }
  }

  claim before Optimizer.estimate(_) { Optimizer.estimate.calls.size < max_calls }
  claim never panics except ["deep recursion"]
  claim terminates

  // The optimizer's own failure ends the search, and is passed on.
  claim before Optimizer.estimate(_) { Optimizer.estimate never failed }
  claim (fails GaveUp(_)) == Optimizer.estimate failed _

  // However the search ends, no call has gone around `ask`.
  claim Optimizer.estimate.calls.size == survey_search.ask.calls.size

  switchpoints.survey(
    low,
    high,
    rate => Optimizer.estimate(rate),
    tolerance,
    max_calls,
    earlier,
    step,
  )
}

// A survey's `ask` also makes one call, and keeps just the plan and the floor that came back.
pub fn ask_any_estimate(rate: Fraction) -> Finding<Int> {
  claim Optimizer.estimate.calls.size == 1
  claim before Optimizer.estimate(asked) { asked == rate }
  claim if succeeds {
    result.rate == rate
      and Optimizer.estimate(rate) returned Estimate { plan: result.plan, floor: result.floor }
  }

  survey_search.ask(rate, asked => Optimizer.estimate(asked))
}
