// This file is only here for its proofs, and the package's users can't import it.
import ./switchpoints { Fraction, Plan, Report }

// Nothing is known about this optimizer, so the proofs cover one that's wrong, that changes its
// mind or that fails.
pub port Optimizer {
  solve(rate: Fraction) -> Plan<Int> fails GaveUp
}

pub data GaveUp {}

// The claims of a function that takes a closure are only proved if something calls it.
pub fn explore_any(low: Fraction, high: Fraction) -> Report<Int> {
  switchpoints.explore(low, high, rate => Optimizer.solve(rate))
}
