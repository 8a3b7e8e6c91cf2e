// What doubt means, in terms of every answer and every possible plan. Nothing here is compiled.
import ./cost { Cost }
import ./floor { Finding, is_among, is_answered, is_possible }
import ./fraction { Fraction }
import ./ratio
import ./regret

pub spec fn is_cheapest_found<T: Owned>(cost: Cost, rate: Fraction, answers: [Finding<T>]) -> Bool {
  (any answer in answers { answer.plan.cost == cost })
    and every answer in answers { cost.is_at_most(answer.plan.cost, rate) }
}

pub spec fn is_cheapest_possible<T: Owned>(
  cost: Cost,
  rate: Fraction,
  answers: [Finding<T>],
) -> Bool {
  is_possible(cost, answers) and every rival: Cost {
    if is_possible(rival, answers) { cost.is_at_most(rival, rate) }
  }
}

// No possible plan saves more than this amount against the cost, at the rate.
pub spec fn loses_at_most<T: Owned>(
  cost: Cost,
  amount: Fraction,
  rate: Fraction,
  answers: [Finding<T>],
) -> Bool {
  opaque
  every rival: Cost {
    if is_possible(rival, answers) { cost.excess_value(rival, rate).is_at_most(amount.value()) }
  }
}

// Some possible plan saves at least this amount against the cost, at the rate.
pub spec fn may_lose<T: Owned>(
  cost: Cost,
  amount: Fraction,
  rate: Fraction,
  answers: [Finding<T>],
) -> Bool {
  opaque
  any rival: Cost {
    is_possible(rival, answers) and amount.value().is_at_most(cost.excess_value(rival, rate))
  }
}

// It's exactly the most that a possible plan could save at the rate, against the cheapest found.
pub spec fn is_doubt<T: Owned>(amount: Fraction, rate: Fraction, answers: [Finding<T>]) -> Bool {
  every cost: Cost {
    if is_cheapest_found(cost, rate, answers) {
      loses_at_most(cost, amount, rate, answers) and may_lose(cost, amount, rate, answers)
    }
  }
}

// Two of the cheapest plans that were found cross at the rate, so one range ends and another
// starts.
pub spec fn ranges_meet<T: Owned>(rate: Fraction, answers: [Finding<T>]) -> Bool {
  opaque
  any a: Cost {
    is_cheapest_found(a, rate, answers) and any b: Cost {
      is_cheapest_found(b, rate, answers) and not a.is_parallel_to(b)
    }
  }
}

// The doubt at the rate is above the tolerance.
pub spec fn is_too_doubtful<T: Owned>(
  rate: Fraction,
  tolerance: Fraction,
  answers: [Finding<T>],
) -> Bool {
  opaque
  any cost: Cost {
    is_cheapest_found(cost, rate, answers) and not loses_at_most(cost, tolerance, rate, answers)
  }
}

pub spec fn is_open<T: Owned>(
  rate: Fraction,
  low: Fraction,
  high: Fraction,
  tolerance: Fraction,
  answers: [Finding<T>],
) -> Bool {
  not rate.is_at_most(low)
    and not high.is_at_most(rate)
    and ranges_meet(rate, answers)
    and not is_answered(rate, answers)
    and is_too_doubtful(rate, tolerance, answers)
}

// It's the open rate with the most doubt, or the lowest of those that tie.
pub spec fn comes_first<T: Owned>(
  rate: Fraction,
  low: Fraction,
  high: Fraction,
  tolerance: Fraction,
  answers: [Finding<T>],
) -> Bool {
  is_open(rate, low, high, tolerance, answers) and any most: Fraction {
    is_doubt(most, rate, answers) and every other: Fraction {
      every amount: Fraction {
        if is_open(other, low, high, tolerance, answers) and is_doubt(amount, other, answers) {
          is_ahead(rate, most, other, amount)
        }
      }
    }
  }
}

pub spec fn is_ahead(
  rate: Fraction,
  doubt: Fraction,
  other: Fraction,
  other_doubt: Fraction,
) -> Bool {
  other_doubt.is_at_most(doubt) and (rate.is_at_most(other) or not doubt.is_at_most(other_doubt))
}

// The rule for what to ask about next. It doesn't matter which of the answers were earlier ones.
pub spec fn is_next<T: Owned>(
  rate: Fraction,
  low: Fraction,
  high: Fraction,
  tolerance: Fraction,
  answers: [Finding<T>],
) -> Bool {
  if not is_answered(low, answers) { return rate == low }
  if not is_answered(high, answers) { return rate == high }
  comes_first(rate, low, high, tolerance, answers)
}

// The rule leaves no choice, so two surveys that have the same answers ask the same question.
pub proof fn same_answers_same_question<T: Owned>(
  a: Fraction,
  b: Fraction,
  low: Fraction,
  high: Fraction,
  tolerance: Fraction,
  answers: [Finding<T>],
) {
  require is_next(a, low, high, tolerance, answers), is_next(b, low, high, tolerance, answers)
  claim a == b

  fraction.equality_is_by_value(a, b)
}

pub proof fn cheapest_saves_most<T: Owned>(
  cost: Cost,
  best: Cost,
  amount: Fraction,
  rate: Fraction,
  answers: [Finding<T>],
) {
  spec excess = cost.excess_value(best, rate)

  require is_cheapest_possible(best, rate, answers)

  claim if excess.is_at_most(amount.value()) { loses_at_most(cost, amount, rate, answers) }
  claim if amount.value().is_at_most(excess) { may_lose(cost, amount, rate, answers) }

  prove every rival: Cost {
    if is_possible(rival, answers) and excess.is_at_most(amount.value()) {
      cost.excess_value(rival, rate).is_at_most(amount.value())
    }
  } by {
    ratio.subtracting_reverses_order(cost.value_at(rate), best.value_at(rate), rival.value_at(rate))
  }
}

pub proof fn excess_is_doubt<T: Owned>(
  found: Cost,
  best: Cost,
  amount: Fraction,
  rate: Fraction,
  answers: [Finding<T>],
) {
  require is_cheapest_found(found, rate, answers), is_cheapest_possible(best, rate, answers)
  require amount.value().is_same_as(found.excess_value(best, rate))
  claim is_doubt(amount, rate, answers)

  prove every cost: Cost {
    if is_cheapest_found(cost, rate, answers) {
      loses_at_most(cost, amount, rate, answers) and may_lose(cost, amount, rate, answers)
    }
  } by {
    ratio.substitute(
      found.value_at(rate),
      cost.value_at(rate),
      best.value_at(rate),
      best.value_at(rate),
    )
    cheapest_saves_most(cost, best, amount, rate, answers)
  }
}

pub proof fn larger_limit_holds<T: Owned>(
  cost: Cost,
  amount: Fraction,
  larger: Fraction,
  rate: Fraction,
  answers: [Finding<T>],
) {
  require loses_at_most(cost, amount, rate, answers), amount.is_at_most(larger)
  claim loses_at_most(cost, larger, rate, answers)
}

pub proof fn ends_limit_the_loss<T: Owned>(
  cost: Cost,
  amount: Fraction,
  low: Fraction,
  high: Fraction,
  answers: [Finding<T>],
) {
  require loses_at_most(cost, amount, low, answers), loses_at_most(cost, amount, high, answers)
  claim every rate: Fraction {
    if rate.is_between(low, high) { loses_at_most(cost, amount, rate, answers) }
  } by {
    prove every rival: Cost {
      if is_possible(rival, answers) { cost.excess_value(rival, rate).is_at_most(amount.value()) }
    } by {
      regret.ends_limit_the_excess(cost, rival, low, rate, high, amount)
    }
  }
}

pub proof fn doubt_decides<T: Owned>(
  amount: Fraction,
  tolerance: Fraction,
  rate: Fraction,
  answers: [Finding<T>],
) {
  require ranges_meet(rate, answers), is_doubt(amount, rate, answers)
  claim is_too_doubtful(rate, tolerance, answers) == not amount.is_at_most(tolerance)

  prove every cost: Cost {
    if is_cheapest_found(cost, rate, answers) {
      loses_at_most(cost, tolerance, rate, answers) == amount.is_at_most(tolerance)
    }
  } by {
    if amount.is_at_most(tolerance) { larger_limit_holds(cost, amount, tolerance, rate, answers) }
    prove every rival: Cost {
      if amount.value().is_at_most(cost.excess_value(rival, rate))
          and cost.excess_value(rival, rate).is_at_most(tolerance.value()) {
        amount.is_at_most(tolerance)
      }
    }
  }
}

pub proof fn doubt_is_unique<T: Owned>(
  a: Fraction,
  b: Fraction,
  rate: Fraction,
  answers: [Finding<T>],
) {
  require ranges_meet(rate, answers), is_doubt(a, rate, answers)
  claim if is_doubt(b, rate, answers) { a == b } by {
    doubt_decides(a, b, rate, answers)
    doubt_decides(b, a, rate, answers)
    fraction.equality_is_by_value(a, b)
  }
}

// More answers can only bring cheaper plans and rule out rivals.
pub proof fn doubt_never_grows<T: Owned>(
  tolerance: Fraction,
  rate: Fraction,
  before: [Finding<T>],
  after: [Finding<T>],
) {
  require every answer in before { is_among(answer, after) }
  require ranges_meet(rate, before), is_too_doubtful(rate, tolerance, after)
  claim is_too_doubtful(rate, tolerance, before)

  prove every found: Cost {
    every cost: Cost {
      if is_cheapest_found(found, rate, before)
          and is_cheapest_found(cost, rate, after)
          and loses_at_most(found, tolerance, rate, before) {
        loses_at_most(cost, tolerance, rate, after)
      }
    }
  } by {
    prove every rival: Cost {
      if is_possible(rival, after) { cost.excess_value(rival, rate).is_at_most(tolerance.value()) }
    } by {
      prove is_possible(rival, before)
      ratio.subtracting_keeps_order(cost.value_at(rate), found.value_at(rate), rival.value_at(rate))
      ratio.order_is_transitive(
        cost.excess_value(rival, rate),
        found.excess_value(rival, rate),
        tolerance.value(),
      )
    }
  }
}
