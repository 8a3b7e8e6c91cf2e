// Lemmas on how much a plan may lose to the possible plans.
part of doubt

pub proof fn cheapest_saves_most<T: Owned>(
  cost: Cost,
  best: Cost,
  amount: Fraction,
  rate: Fraction,
  answers: [Finding<T>],
) {
  spec excess = cost.excess_value(best, rate)

  require is_cheapest_possible(best, rate, answers)

  claim if excess.is_at_most(amount.value()) { loses_at_most(cost, amount, rate, answers) }
  claim if amount.value().is_at_most(excess) { may_lose(cost, amount, rate, answers) }

  prove every rival: Cost {
    if is_possible(rival, answers) and excess.is_at_most(amount.value()) {
      cost.excess_value(rival, rate).is_at_most(amount.value())
    }
  } by {
    ratio.subtracting_reverses_order(cost.value_at(rate), best.value_at(rate), rival.value_at(rate))
  }
}

pub proof fn excess_is_doubt<T: Owned>(
  found: Cost,
  best: Cost,
  amount: Fraction,
  rate: Fraction,
  answers: [Finding<T>],
) {
  require is_cheapest_found(found, rate, answers), is_cheapest_possible(best, rate, answers)
  require amount.value().is_same_as(found.excess_value(best, rate))
  claim is_doubt(amount, rate, answers)

  prove every cost: Cost {
    if is_cheapest_found(cost, rate, answers) {
      loses_at_most(cost, amount, rate, answers) and may_lose(cost, amount, rate, answers)
    }
  } by {
    ratio.substitute(
      found.value_at(rate),
      cost.value_at(rate),
      best.value_at(rate),
      best.value_at(rate),
    )
    cheapest_saves_most(cost, best, amount, rate, answers)
  }
}

pub proof fn larger_limit_holds<T: Owned>(
  cost: Cost,
  amount: Fraction,
  larger: Fraction,
  rate: Fraction,
  answers: [Finding<T>],
) {
  require loses_at_most(cost, amount, rate, answers), amount.is_at_most(larger)
  claim loses_at_most(cost, larger, rate, answers)
}

pub proof fn ends_limit_the_loss<T: Owned>(
  cost: Cost,
  amount: Fraction,
  low: Fraction,
  high: Fraction,
  answers: [Finding<T>],
) {
  require loses_at_most(cost, amount, low, answers), loses_at_most(cost, amount, high, answers)
  claim every rate: Fraction {
    if rate.is_between(low, high) { loses_at_most(cost, amount, rate, answers) }
  } by {
    prove every rival: Cost {
      if is_possible(rival, answers) { cost.excess_value(rival, rate).is_at_most(amount.value()) }
    } by {
      regret.ends_limit_the_excess(cost, rival, low, rate, high, amount)
    }
  }
}

pub proof fn doubt_decides<T: Owned>(
  amount: Fraction,
  tolerance: Fraction,
  rate: Fraction,
  answers: [Finding<T>],
) {
  require ranges_meet(rate, answers), is_doubt(amount, rate, answers)
  claim is_too_doubtful(rate, tolerance, answers) == not amount.is_at_most(tolerance)

  prove every cost: Cost {
    if is_cheapest_found(cost, rate, answers) {
      loses_at_most(cost, tolerance, rate, answers) == amount.is_at_most(tolerance)
    }
  } by {
    if amount.is_at_most(tolerance) { larger_limit_holds(cost, amount, tolerance, rate, answers) }
    prove every rival: Cost {
      if amount.value().is_at_most(cost.excess_value(rival, rate))
          and cost.excess_value(rival, rate).is_at_most(tolerance.value()) {
        amount.is_at_most(tolerance)
      }
    }
  }
}

pub proof fn doubt_is_unique<T: Owned>(
  a: Fraction,
  b: Fraction,
  rate: Fraction,
  answers: [Finding<T>],
) {
  require ranges_meet(rate, answers), is_doubt(a, rate, answers)
  claim if is_doubt(b, rate, answers) { a == b } by {
    doubt_decides(a, b, rate, answers)
    doubt_decides(b, a, rate, answers)
    fraction.equality_is_by_value(a, b)
  }
}

// More answers can only bring cheaper plans and rule out rivals.
pub proof fn doubt_never_grows<T: Owned>(
  tolerance: Fraction,
  rate: Fraction,
  before: [Finding<T>],
  after: [Finding<T>],
) {
  require every answer in before { is_among(answer, after) }
  require ranges_meet(rate, before), is_too_doubtful(rate, tolerance, after)
  claim is_too_doubtful(rate, tolerance, before)

  prove every found: Cost {
    every cost: Cost {
      if is_cheapest_found(found, rate, before)
          and is_cheapest_found(cost, rate, after)
          and loses_at_most(found, tolerance, rate, before) {
        loses_at_most(cost, tolerance, rate, after)
      }
    }
  } by {
    prove every rival: Cost {
      if is_possible(rival, after) { cost.excess_value(rival, rate).is_at_most(tolerance.value()) }
    } by {
      prove is_possible(rival, before)
      ratio.subtracting_keeps_order(cost.value_at(rate), found.value_at(rate), rival.value_at(rate))
      ratio.order_is_transitive(
        cost.excess_value(rival, rate),
        found.excess_value(rival, rate),
        tolerance.value(),
      )
    }
  }
}
