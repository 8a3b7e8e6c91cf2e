// What a plan costs, which is a straight line in the rate.

part proofs/cost

import big { Integer }
import ./fraction { Fraction }
import ./ratio { Ratio }

// At a given rate, the plan costs fixed + per_unit * rate. Either part may be zero or negative.
pub data Cost { fixed: Fraction, per_unit: Fraction }

pub fn Cost.at(self, rate: Fraction) -> Fraction {
  claim result.value().is_same_as(@value_at(rate))

  (top, bottom) = @unreduced_at(rate)
  Fraction.from_integers(top, bottom) else panic("a denominator isn't zero")
}

// Returns a numerator and a denominator. Reducing is slow, and a comparison doesn't need it.
fn Cost.unreduced_at(self, rate: Fraction) -> (Integer, Integer) {
  claim result.0.value() == @value_at(rate).top and result.1.value() == @value_at(rate).bottom

  top = @per_unit.numerator.mul(rate.numerator)
  bottom = @per_unit.denominator.mul(rate.denominator)
  (@fixed.numerator.mul(bottom).add(top.mul(@fixed.denominator)), @fixed.denominator.mul(bottom))
}

// Returns how much more this costs than the other at a rate, which is negative if it's cheaper.
pub fn Cost.excess_over(self, other: Cost, rate: Fraction) -> Fraction {
  claim result.value().is_same_as(@excess_value(other, rate))

  mine = @at(rate)
  theirs = other.at(rate)
  excess = mine.sub(theirs)
  proof {
    ratio.substitute(mine.value(), @value_at(rate), theirs.value(), other.value_at(rate))
    ratio.sameness_is_transitive(
      excess.value(),
      mine.value().minus(theirs.value()),
      @excess_value(other, rate),
    )
  }

  excess
}

pub fn Cost.is_cheaper_than(self, other: Cost, rate: Fraction) -> Bool {
  claim result == not other.is_at_most(self, rate)

  (my_top, my_bottom) = @unreduced_at(rate)
  (their_top, their_bottom) = other.unreduced_at(rate)
  my_top.mul(their_bottom).compare(their_top.mul(my_bottom)) < 0
}

// Returns the one rate at which both cost the same, or none if their per-unit costs are equal.
pub fn Cost.tie_with(self, other: Cost) -> Fraction? {
  claim (result is none) == (@is_no_steeper(other) and other.is_no_steeper(self))
  claim if result is some(rate) { @ties(other, rate) }

  head_start = other.fixed.sub(@fixed)
  closing_speed = @per_unit.sub(other.per_unit)
  spec slope = @per_unit.value().minus(other.per_unit.value())
  proof ratio.signs_follow_order(closing_speed.value(), slope)
  proof ratio.signs_follow_order(slope, closing_speed.value())
  tie = try head_start.div(closing_speed)
  proof {
    x = tie.value()
    ratio.sameness_is_transitive(x.times(slope), x.times(closing_speed.value()), head_start.value())
    ratio.sameness_is_transitive(
      x.times(slope),
      head_start.value(),
      other.fixed.value().minus(@fixed.value()),
    )
  }

  tie
}

// The claims are written in these terms, which are never compiled.

pub spec fn Cost.value_at(self, rate: Fraction) -> Ratio {
  @fixed.value().plus(@per_unit.value().times(rate.value()))
}

pub spec fn Cost.excess_value(self, other: Cost, rate: Fraction) -> Ratio {
  @value_at(rate).minus(other.value_at(rate))
}

pub spec fn Cost.is_at_most(self, other: Cost, rate: Fraction) -> Bool {
  opaque
  @value_at(rate).is_at_most(other.value_at(rate))
}

pub spec fn Cost.ties(self, other: Cost, rate: Fraction) -> Bool {
  @is_at_most(other, rate) and other.is_at_most(self, rate)
}

pub spec fn Cost.is_no_steeper(self, other: Cost) -> Bool {
  @per_unit.value().is_at_most(other.per_unit.value())
}

pub spec fn Cost.is_parallel_to(self, other: Cost) -> Bool {
  @is_no_steeper(other) and other.is_no_steeper(self)
}
