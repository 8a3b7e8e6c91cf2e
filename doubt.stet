// What doubt means, in terms of every answer and every possible plan, and the rule that picks a
// survey's next question from it, which is `is_next`. Nothing here is compiled.

part proofs/doubt

import ./cost { Cost }
import ./fraction { Fraction }
import ./multiple { StandIns, fits_settings }
import ./ratio
import ./regret
import ./settings { Settings }
import ./survey_answer { Finding, is_among, is_answered, is_possible }

pub spec fn is_cheapest_found<T: Owned>(cost: Cost, rate: Fraction, answers: [Finding<T>]) -> Bool {
  (any answer in answers { answer.plan.cost == cost })
    and every answer in answers { cost.is_at_most(answer.plan.cost, rate) }
}

pub spec fn is_cheapest_possible<T: Owned>(
  cost: Cost,
  rate: Fraction,
  answers: [Finding<T>],
) -> Bool {
  is_possible(cost, answers) and every rival: Cost {
    if is_possible(rival, answers) { cost.is_at_most(rival, rate) }
  }
}

// No possible plan saves more than this amount against the cost, at the rate.
pub spec fn loses_at_most<T: Owned>(
  cost: Cost,
  amount: Fraction,
  rate: Fraction,
  answers: [Finding<T>],
) -> Bool {
  opaque
  every rival: Cost {
    if is_possible(rival, answers) { cost.excess_value(rival, rate).is_at_most(amount.value()) }
  }
}

// Some possible plan saves at least this amount against the cost, at the rate.
pub spec fn may_lose<T: Owned>(
  cost: Cost,
  amount: Fraction,
  rate: Fraction,
  answers: [Finding<T>],
) -> Bool {
  opaque
  any rival: Cost {
    is_possible(rival, answers) and amount.value().is_at_most(cost.excess_value(rival, rate))
  }
}

// It's exactly the most that a possible plan could save at the rate, against the cheapest found.
pub spec fn is_doubt<T: Owned>(amount: Fraction, rate: Fraction, answers: [Finding<T>]) -> Bool {
  every cost: Cost {
    if is_cheapest_found(cost, rate, answers) {
      loses_at_most(cost, amount, rate, answers) and may_lose(cost, amount, rate, answers)
    }
  }
}

// Two of the cheapest plans that were found cross at the rate, so one range ends and another
// starts.
pub spec fn ranges_meet<T: Owned>(rate: Fraction, answers: [Finding<T>]) -> Bool {
  opaque
  any a: Cost {
    is_cheapest_found(a, rate, answers) and any b: Cost {
      is_cheapest_found(b, rate, answers) and not a.is_parallel_to(b)
    }
  }
}

// The doubt at the rate is above the tolerance.
pub spec fn is_too_doubtful<T: Owned>(
  rate: Fraction,
  tolerance: Fraction,
  answers: [Finding<T>],
) -> Bool {
  opaque
  any cost: Cost {
    is_cheapest_found(cost, rate, answers) and not loses_at_most(cost, tolerance, rate, answers)
  }
}

// It's strictly inside the interval, and has no answer.
pub spec fn is_new_inside<T: Owned>(
  rate: Fraction,
  settings: Settings,
  answers: [Finding<T>],
) -> Bool {
  not rate.is_at_most(settings.low)
    and not settings.high.is_at_most(rate)
    and not is_answered(rate, answers)
}

pub spec fn is_open<T: Owned>(rate: Fraction, settings: Settings, answers: [Finding<T>]) -> Bool {
  is_new_inside(rate, settings, answers)
    and ranges_meet(rate, answers)
    and is_too_doubtful(rate, settings.tolerance, answers)
    and not is_passed_over(rate, settings, answers)
}

// It needs rounding, but neither of the multiples around it can be asked about.
pub spec fn is_passed_over<T: Owned>(
  rate: Fraction,
  settings: Settings,
  answers: [Finding<T>],
) -> Bool {
  opaque
  not fits_settings(rate, settings) and any stand_ins: StandIns {
    stand_ins.are_for(rate, settings)
      and not is_new_inside(stand_ins.nearest, settings, answers)
      and not is_new_inside(stand_ins.other_side, settings, answers)
  }
}

// A rate that needs no rounding is asked about itself. For any other, it's the nearest multiple if
// that can be asked about, and otherwise the one on the other side.
pub spec fn is_asked_for<T: Owned>(
  asked: Fraction,
  rate: Fraction,
  settings: Settings,
  answers: [Finding<T>],
) -> Bool {
  opaque
  if fits_settings(rate, settings) { return asked == rate }
  any stand_ins: StandIns {
    stand_ins.are_for(rate, settings)
      and if is_new_inside(stand_ins.nearest, settings, answers) {
        asked == stand_ins.nearest
      } else {
        asked == stand_ins.other_side
      }
  }
}

// It's the open rate with the most doubt, or the lowest of those that tie.
pub spec fn comes_first<T: Owned>(
  rate: Fraction,
  settings: Settings,
  answers: [Finding<T>],
) -> Bool {
  is_open(rate, settings, answers) and any most: Fraction {
    is_doubt(most, rate, answers) and every other: Fraction {
      every amount: Fraction {
        if is_open(other, settings, answers) and is_doubt(amount, other, answers) {
          is_ahead(rate, most, other, amount)
        }
      }
    }
  }
}

pub spec fn is_ahead(
  rate: Fraction,
  doubt: Fraction,
  other: Fraction,
  other_doubt: Fraction,
) -> Bool {
  other_doubt.is_at_most(doubt) and (rate.is_at_most(other) or not doubt.is_at_most(other_doubt))
}

// It's the rate that comes first, or the multiple that's asked about in its place.
pub spec fn is_asked_for_first<T: Owned>(
  rate: Fraction,
  settings: Settings,
  answers: [Finding<T>],
) -> Bool {
  opaque
  any first: Fraction {
    comes_first(first, settings, answers) and is_asked_for(rate, first, settings, answers)
  }
}

// The rule for what to ask about next. It doesn't matter which of the answers were earlier ones.
pub spec fn is_next<T: Owned>(rate: Fraction, settings: Settings, answers: [Finding<T>]) -> Bool {
  if not is_answered(settings.low, answers) { return rate == settings.low }
  if not is_answered(settings.high, answers) { return rate == settings.high }
  is_asked_for_first(rate, settings, answers)
}

// The rule leaves no choice, so two surveys that have the same answers ask the same question.
pub proof fn same_answers_same_question<T: Owned>(
  a: Fraction,
  b: Fraction,
  settings: Settings,
  answers: [Finding<T>],
) {
  require is_next(a, settings, answers), is_next(b, settings, answers)
  claim a == b

  prove every first: Fraction {
    every other: Fraction {
      if comes_first(first, settings, answers)
          and comes_first(other, settings, answers)
          and is_asked_for(a, first, settings, answers)
          and is_asked_for(b, other, settings, answers) {
        a == b
      }
    }
  } by {
    fraction.equality_is_by_value(first, other)
    prove every stand_ins: StandIns {
      if not fits_settings(first, settings) and stand_ins.are_for(first, settings) { a == b }
    } by {
      multiple.stand_ins_are_unique(stand_ins, first, settings)
    }
  }
}
