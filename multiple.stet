// Rounds a rate to a whole multiple of a step, for an optimizer that only takes such rates, or to
// keep the rates from growing ever longer.

part proofs/multiple

import big { Integer }
import ./fraction { Fraction }
import ./ratio { Ratio }
import ./settings { Settings, is_valid_step }

// A rate is *long* if its denominator is above this.
const max_denominator = 10.pow(18)

// The two multiples around a rate. They may be asked about in its place, in this order.
pub data StandIns { nearest: Fraction, other_side: Fraction }

// Returns none if the rate needs no rounding, since it can be asked about as it is.
pub fn stand_ins_for(rate: Fraction, settings: Settings) -> StandIns? {
  proved require is_valid_step(settings.step) and not settings.high.is_at_most(settings.low)
  claim (result is none) == fits_settings(rate, settings)
  claim if result is some(stand_ins) {
    stand_ins.are_for(rate, settings)
      and fits_settings(stand_ins.nearest, settings)
      and fits_settings(stand_ins.other_side, settings)
  }

  if settings.step is some(size) { return multiples_around(rate, size) }

  // A plan that's found at a long rate can tie with the others at a far longer one, and so on.
  if settings.tolerance.numerator.sign() > 0
      and rate.denominator.compare(Integer.from_int(max_denominator)) > 0 {
    fine = fine_step(settings.low, settings.high)
    prove every step: Fraction {
      if is_fine_step(step, settings.low, settings.high) { step == fine }
    } by {
      fine_step_is_unique(step, fine, settings.low, settings.high)
    }

    return multiples_around(rate, fine)
  }

  none
}

fn fine_step(low: Fraction, high: Fraction) -> Fraction {
  proved require not high.is_at_most(low)
  claim is_fine_step(result, low, high) and result.numerator.value() > 0

  usual = Fraction(1, max_denominator)
  width = high.sub(low)
  one = Fraction(1)
  proof ratio.substitute(
    one.value(),
    Ratio { top: 1, bottom: 1 },
    width.value(),
    high.value().minus(low.value()),
  )
  if not width.is_less_than(one) { return usual }

  narrowed = usual.mul(width)
  proof narrowed_step_is_fine(narrowed, usual, width, low, high)
  narrowed
}

// Returns none if the rate is itself a multiple.
fn multiples_around(rate: Fraction, step: Fraction) -> StandIns? {
  proved require step.numerator.value() > 0
  claim (result is none) == is_multiple(rate, step)
  claim if result is some(around) {
    around.are_around(rate, step)
      and is_multiple(around.nearest, step)
      and is_multiple(around.other_side, step)
  }

  nearest = nearest_multiple(rate, step)
  proof if is_multiple(rate, step) { nearest_is_unique(nearest, rate, rate, step) }
  if nearest == rate { return none }

  other_side = if nearest.is_less_than(rate) { nearest.add(step) } else { nearest.sub(step) }
  proof neighbor_is_multiple(nearest, other_side, step)
  StandIns { nearest, other_side }
}

// Multiples are counted from zero. Halfway between two, it returns the lower, whatever their sign.
fn nearest_multiple(rate: Fraction, step: Fraction) -> Fraction {
  proved require step.numerator.value() > 0
  claim is_nearest_multiple(result, rate, step)

  top = rate.numerator.mul(step.denominator)
  bottom = rate.denominator.mul(step.numerator)
  below = top.div_rem_floor(bottom) else panic("a step isn't zero")
  is_past_halfway = below.remainder.mul_int(2).compare(bottom) > 0
  count = below.quotient.add_int(Int(is_past_halfway))
  nearest = Fraction.from_integers(count.mul(step.numerator), step.denominator)
    else panic("a denominator isn't zero")
  proof count_decides(StepCount { count: count.value() }, nearest, rate, step)
  nearest
}

// The claims are written in these terms, which are never compiled.

// A plain `any count: Int` would only cover 64 bits.
spec data StepCount { count: Int }

spec fn StepCount.lead_to(self, rate: Fraction, step: Fraction) -> Bool {
  rate.value().is_same_as(step.value().times(Ratio { top: @count, bottom: 1 }))
}

pub spec fn is_multiple(rate: Fraction, step: Fraction) -> Bool {
  any steps: StepCount { steps.lead_to(rate, step) }
}

spec fn is_nearest_multiple(multiple: Fraction, rate: Fraction, step: Fraction) -> Bool {
  is_multiple(multiple, step) and is_near(multiple.value(), rate.value(), step.value())
}

// It's at most half a step below the rate, or less than half a step above it.
spec fn is_near(multiple: Ratio, rate: Ratio, step: Ratio) -> Bool {
  half = step.times(Ratio { top: 1, bottom: 2 })
  rate.minus(half).is_at_most(multiple) and not rate.plus(half).is_at_most(multiple)
}

pub spec fn fits_step(rate: Fraction, step: Fraction?) -> Bool {
  opaque
  if step is some(size) { is_multiple(rate, size) } else { true }
}

spec fn is_long(rate: Fraction) -> Bool { rate.denominator.value() > 1_000_000_000_000_000_000 }

// It's 1/10^18, times the interval's width if that's less than 1.
spec fn fine_step_value(low: Fraction, high: Fraction) -> Ratio {
  width = high.value().minus(low.value())
  usual = Ratio { top: 1, bottom: 1_000_000_000_000_000_000 }
  if width.top < width.bottom { usual.times(width) } else { usual }
}

spec fn is_fine_step(step: Fraction, low: Fraction, high: Fraction) -> Bool {
  opaque
  step.value().is_same_as(fine_step_value(low, high))
}

// Its denominator is at most 10^18, or it's a multiple of the interval's fine step.
pub spec fn is_kept_short(rate: Fraction, low: Fraction, high: Fraction) -> Bool {
  opaque
  not is_long(rate)
    or any step: Fraction { is_fine_step(step, low, high) and is_multiple(rate, step) }
}

// The rate needs no rounding. That holds of every rate that a survey asks about, but the two ends.
pub spec fn fits_settings(rate: Fraction, settings: Settings) -> Bool {
  fits_step(rate, settings.step)
    and if settings.step is none and settings.tolerance.numerator.value() > 0 {
      is_kept_short(rate, settings.low, settings.high)
    }
}

// They're the nearest multiple, and the next one on the rate's other side.
pub spec fn StandIns.are_around(self, rate: Fraction, step: Fraction) -> Bool {
  opaque
  step.numerator.value() > 0
    and is_nearest_multiple(@nearest, rate, step)
    and if rate.is_at_most(@nearest) {
      @other_side.value().is_same_as(@nearest.value().minus(step.value()))
    } else {
      @other_side.value().is_same_as(@nearest.value().plus(step.value()))
    }
}

// They're multiples of the survey's step, or of the fine step if it has none.
pub spec fn StandIns.are_for(self, rate: Fraction, settings: Settings) -> Bool {
  opaque
  if settings.step is some(size) { return @are_around(rate, size) }
  any fine: Fraction {
    is_fine_step(fine, settings.low, settings.high) and @are_around(rate, fine)
  }
}
