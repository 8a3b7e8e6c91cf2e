// This file is only here for its proofs, and the package's users can't import it.
import ./search
import ./switchpoints { Fraction, Plan, Report }

// Nothing is known about this optimizer, so the proofs cover one that's wrong, that changes its
// mind or that fails.
pub port Optimizer {
  solve(rate: Fraction) -> Plan<Int> fails GaveUp
}

pub data GaveUp {}

// The claims of a function that takes a closure are only proved if something calls it.
pub fn explore_any(low: Fraction, high: Fraction) -> Report<Int> {
  claim before Optimizer.solve(rate) { rate.is_between(low, high) }

  // The other claims say nothing of a search that panics. big multiplies long numbers by recursion.
  claim never panics except ["deep recursion"]

  // The optimizer's own failure ends the search, and is passed on.
  claim before Optimizer.solve(_) { Optimizer.solve never failed }
  claim (fails GaveUp(_)) == Optimizer.solve failed _

  // However the search ends, no call has gone around `ask`, which is what the package's own claims
  // are about.
  claim Optimizer.solve.calls.size == search.ask.calls.size
  claim if succeeds { Optimizer.solve.calls.size == result.answers.size }
  claim if succeeds { Optimizer.solve.calls.size <= 2 * result.ranges.size + 1 }

  switchpoints.explore(low, high, rate => Optimizer.solve(rate))
}

// `ask` makes one call, for the rate that it's given, and keeps just what the optimizer returned.
pub fn ask_any(rate: Fraction) -> switchpoints.Answer<Int> {
  claim Optimizer.solve.calls.size == 1
  claim before Optimizer.solve(asked) { asked == rate }
  claim if succeeds {
    result.rate == rate and Optimizer.solve(rate) returned result.plan
  }

  search.ask(rate, asked => Optimizer.solve(asked))
}
