// Lemmas on why the two ends of the interval decide a plan's worst regret.
part of regret

pub proof fn worst_regret_is_at_an_end<T: Owned>(
  cost: Cost,
  limit: Fraction,
  answers: [Answer<T>],
) {
  spec first = answers[0]
  spec last = answers[answers.size - 1]

  require answers.size > 0
  require regret_at(cost, first).is_at_most(limit.value()),
    regret_at(cost, last).is_at_most(limit.value())

  claim never_loses_more(cost, limit, answers)

  prove every rival: Cost {
    every rate: Fraction {
      if is_possible(rival, answers) and rate.is_between(first.rate, last.rate) {
        cost.excess_value(rival, rate).is_at_most(limit.value())
      }
    }
  } by {
    // The limit holds against this rival at both ends, and so between them.
    excess_is_at_most_regret(cost, rival, first, limit)
    excess_is_at_most_regret(cost, rival, last, limit)
    ends_limit_the_excess(cost, rival, first.rate, rate, last.rate, limit)
  }
}

proof fn excess_is_at_most_regret<T: Owned>(
  cost: Cost,
  rival: Cost,
  answer: Answer<T>,
  limit: Fraction,
) {
  require answer.holds_against(rival), regret_at(cost, answer).is_at_most(limit.value())
  claim cost.excess_value(rival, answer.rate).is_at_most(limit.value())

  ratio.subtracting_reverses_order(
    cost.value_at(answer.rate),
    answer.plan.cost.value_at(answer.rate),
    rival.value_at(answer.rate),
  )
}

pub proof fn ends_limit_the_excess(
  cost: Cost,
  rival: Cost,
  low: Fraction,
  rate: Fraction,
  high: Fraction,
  limit: Fraction,
) {
  require rate.is_between(low, high)
  require cost.excess_value(rival, low).is_at_most(limit.value())
  require cost.excess_value(rival, high).is_at_most(limit.value())
  claim cost.excess_value(rival, rate).is_at_most(limit.value())

  excess_follows_slope(cost, rival, low, rate)
  excess_follows_slope(cost, rival, rate, high)
  ratio.order_is_transitive(
    cost.excess_value(rival, rate),
    cost.excess_value(rival, low),
    limit.value(),
  )
}

proof fn smaller_loss_is_reached_too(
  smaller: Fraction,
  loss: Fraction,
  low: Benchmark,
  high: Benchmark,
) {
  require smaller.is_at_most(loss)
  claim every cost: Cost {
    if falls_behind(cost, loss, low, high) { falls_behind(cost, smaller, low, high) }
  }
}
