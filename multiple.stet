// Rounds a rate to a whole multiple of a step, for an optimizer that only takes such rates.
import ./fraction { Fraction }

// Multiples are counted from zero. Halfway between two, it returns the lower, whatever their sign.
pub fn nearest_multiple(rate: Fraction, step: Fraction) -> Fraction {
  proved require step.numerator.value() > 0

  top = rate.numerator.mul(step.denominator)
  bottom = rate.denominator.mul(step.numerator)
  below = top.div_rem_floor(bottom) else panic("a step isn't zero")
  is_past_halfway = below.remainder.mul_int(2).compare(bottom) > 0
  count = below.quotient.add_int(Int(is_past_halfway))
  Fraction.from_integers(count.mul(step.numerator), step.denominator)
    else panic("a denominator isn't zero")
}
