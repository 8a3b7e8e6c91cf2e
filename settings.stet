// What decides a survey's next question, besides the answers so far.
//
// The limit on calls isn't here, since it only says when to stop. So a survey can be continued.
import ./fraction { Fraction }

pub data Settings { low: Fraction, high: Fraction, tolerance: Fraction, step: Fraction? }

// The claims are written in these terms, which are never compiled.

pub spec fn is_valid_step(step: Fraction?) -> Bool {
  if step is some(size) { size.numerator.value() > 0 } else { true }
}
