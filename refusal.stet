// The reasons to refuse a search before anything is asked, each with its check.
import ./fraction { Fraction }
import ./settings { is_valid_step }
import ./survey_answer { Finding, have_different_rates, is_answered }

pub data BackwardInterval { low: Fraction, high: Fraction }

pub BackwardInterval is Shown {
  fn text(self) -> Text {
    "the interval's low end, {@low}, is above its high end, {@high}"
  }
}

pub fn check_interval(low: Fraction, high: Fraction) fails BackwardInterval {
  claim fails == not low.is_at_most(high)

  if high.is_less_than(low) { fail BackwardInterval { low, high } }
}

pub data NegativeTolerance { tolerance: Fraction }

pub NegativeTolerance is Shown {
  fn text(self) -> Text { "the tolerance, {@tolerance}, is negative" }
}

pub fn check_tolerance(tolerance: Fraction) fails NegativeTolerance {
  claim fails == (tolerance.numerator.value() < 0)

  if tolerance.numerator.sign() < 0 { fail NegativeTolerance { tolerance } }
}

pub data DuplicateAnswer { rate: Fraction }

pub DuplicateAnswer is Shown {
  fn text(self) -> Text { "two earlier answers are for rate {@rate}" }
}

pub fn check_rates_differ<T: Owned>(answers: [Finding<T>]) fails DuplicateAnswer {
  claim fails == not have_different_rates(answers)

  var seen = Set<Fraction>()
  for at, answer in answers {
    invariant have_different_rates(answers[..at])
    invariant every rate: Fraction { seen.has(rate) == is_answered(rate, answers[..at]) }

    if not seen.add(answer.rate) { fail DuplicateAnswer { rate: answer.rate } }
  }
}

// `needed` is the number of different ends of the interval that have no earlier answer.
pub data TooFewCalls { max_calls: Int, needed: Int }

pub TooFewCalls is Shown {
  fn text(self) -> Text {
    "the limit on calls, {@max_calls}, is below the {@needed} that the interval's ends need"
  }
}

pub fn check_limit(max_calls: Int, needed: Int) fails TooFewCalls {
  claim fails == (max_calls < needed)

  if max_calls < needed { fail TooFewCalls { max_calls, needed } }
}

pub data NonPositiveStep { step: Fraction }

pub NonPositiveStep is Shown {
  fn text(self) -> Text { "the step, {@step}, is zero or less" }
}

pub fn check_step(step: Fraction?) fails NonPositiveStep {
  claim fails == not is_valid_step(step)

  if step is some(size) and size.numerator.sign() <= 0 { fail NonPositiveStep { step: size } }
}
