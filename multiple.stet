// Rounds a rate to a whole multiple of a step, for an optimizer that only takes such rates.
import ./fraction { Fraction }

// Returns the rate that the optimizer is asked about in place of this one.
pub fn stand_in(rate: Fraction, step: Fraction?) -> Fraction {
  proved require is_valid_step(step)

  if step is some(size) { nearest_multiple(rate, size) } else { rate }
}

// Multiples are counted from zero. Halfway between two, it returns the lower, whatever their sign.
fn nearest_multiple(rate: Fraction, step: Fraction) -> Fraction {
  proved require step.numerator.value() > 0

  top = rate.numerator.mul(step.denominator)
  bottom = rate.denominator.mul(step.numerator)
  below = top.div_rem_floor(bottom) else panic("a step isn't zero")
  is_past_halfway = below.remainder.mul_int(2).compare(bottom) > 0
  count = below.quotient.add_int(Int(is_past_halfway))
  Fraction.from_integers(count.mul(step.numerator), step.denominator)
    else panic("a denominator isn't zero")
}

// The claims are written in these terms, which are never compiled.

pub spec fn is_valid_step(step: Fraction?) -> Bool {
  if step is some(size) { size.numerator.value() > 0 } else { true }
}
