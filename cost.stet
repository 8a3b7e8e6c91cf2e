// What a plan costs, which is a straight line in the rate.
import ./fraction { Fraction }

// At a given rate, the plan costs fixed + per_unit * rate. Either part may be zero or negative.
pub data Cost { fixed: Fraction, per_unit: Fraction }

pub fn Cost.at(self, rate: Fraction) -> Fraction { @fixed.add(@per_unit.mul(rate)) }

// Returns how much more this costs than the other at a rate, which is negative if it's cheaper.
pub fn Cost.excess_over(self, other: Cost, rate: Fraction) -> Fraction {
  @at(rate).sub(other.at(rate))
}

pub fn Cost.is_cheaper_than(self, other: Cost, rate: Fraction) -> Bool {
  @at(rate).is_less_than(other.at(rate))
}

// Returns the one rate at which both cost the same, or none if their per-unit costs are equal.
pub fn Cost.tie_with(self, other: Cost) -> Fraction? {
  other.fixed.sub(@fixed).div(@per_unit.sub(other.per_unit))
}
