// Rounds a rate to a whole multiple of a step, for an optimizer that only takes such rates.

part proofs/multiple

import ./fraction { Fraction }
import ./ratio { Ratio }

// Returns the rate that the optimizer is asked about in place of this one.
pub fn stand_in(rate: Fraction, step: Fraction?) -> Fraction {
  proved require is_valid_step(step)
  claim stands_in_for(result, rate, step)
  claim fits_step(result, step)

  if step is some(size) { nearest_multiple(rate, size) } else { rate }
}

// Multiples are counted from zero. Halfway between two, it returns the lower, whatever their sign.
fn nearest_multiple(rate: Fraction, step: Fraction) -> Fraction {
  proved require step.numerator.value() > 0
  claim is_nearest_multiple(result, rate, step)

  top = rate.numerator.mul(step.denominator)
  bottom = rate.denominator.mul(step.numerator)
  below = top.div_rem_floor(bottom) else panic("a step isn't zero")
  is_past_halfway = below.remainder.mul_int(2).compare(bottom) > 0
  count = below.quotient.add_int(Int(is_past_halfway))
  nearest = Fraction.from_integers(count.mul(step.numerator), step.denominator)
    else panic("a denominator isn't zero")
  proof count_decides(Steps { count: count.value() }, nearest, rate, step)
  nearest
}

// The claims are written in these terms, which are never compiled.

pub spec fn is_valid_step(step: Fraction?) -> Bool {
  if step is some(size) { size.numerator.value() > 0 } else { true }
}

// A plain `any count: Int` would only cover 64 bits.
spec data Steps { count: Int }

spec fn Steps.lead_to(self, rate: Fraction, step: Fraction) -> Bool {
  rate.value().is_same_as(step.value().times(Ratio { top: @count, bottom: 1 }))
}

pub spec fn is_multiple(rate: Fraction, step: Fraction) -> Bool {
  any steps: Steps { steps.lead_to(rate, step) }
}

spec fn is_nearest_multiple(multiple: Fraction, rate: Fraction, step: Fraction) -> Bool {
  is_multiple(multiple, step) and is_near(multiple.value(), rate.value(), step.value())
}

// It's at most half a step below the rate, or less than half a step above it.
spec fn is_near(multiple: Ratio, rate: Ratio, step: Ratio) -> Bool {
  half = step.times(Ratio { top: 1, bottom: 2 })
  rate.minus(half).is_at_most(multiple) and not rate.plus(half).is_at_most(multiple)
}

pub spec fn fits_step(rate: Fraction, step: Fraction?) -> Bool {
  opaque
  if step is some(size) { is_multiple(rate, size) } else { true }
}

pub spec fn stands_in_for(asked: Fraction, rate: Fraction, step: Fraction?) -> Bool {
  opaque
  if step is some(size) { is_nearest_multiple(asked, rate, size) } else { asked == rate }
}
