// Lemmas on ranges whose plans are best at both of their ends.
part of explore_report

// Of two ranges that touch, either the best plan changes between them or they're really one.
proof fn ranges_join<T: Owned>(last: Range<T>, next: Range<T>, answers: [Answer<T>]) {
  require are_consistent(answers), last.is_right(answers), next.is_right(answers)
  require last.has_width(), next.has_width(), last.high == next.low
  claim last.plan.cost.ties(next.plan.cost, last.high)
  claim not next.high.is_at_most(last.low)
  claim if last.plan.cost.is_no_steeper(next.plan.cost) {
    is_best_at(last.plan.cost, next.high, answers)
  }

  explore_answer.found_plans_are_possible(answers)
  ratio.order_is_transitive(next.high.value(), last.low.value(), last.high.value())
  if last.plan.cost.is_no_steeper(next.plan.cost) {
    cost.flatter_stays_ahead(last.plan.cost, next.plan.cost, next.low, next.high)
  }
}

proof fn plan_is_best_throughout<T: Owned>(range: Range<T>, answers: [Answer<T>]) {
  require range.is_right(answers)
  claim every rate: Fraction {
    if rate.is_between(range.low, range.high) { is_best_at(range.plan.cost, rate, answers) }
  } by {
    prove every rival: Cost {
      if is_possible(rival, answers) { range.plan.cost.is_at_most(rival, rate) }
    } by {
      cost.ends_decide_the_middle(range.plan.cost, rival, range.low, rate, range.high)
    }
  }
}
