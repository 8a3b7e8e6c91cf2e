// Lemmas on answers that don't contradict each other.
part of explore_answer

pub proof fn later_is_flatter<T: Owned>(a: Answer<T>, b: Answer<T>) {
  require a.precedes(b)
  claim b.plan.cost.is_no_steeper(a.plan.cost)

  flatter_stays_ahead(a.plan.cost, b.plan.cost, a.rate, b.rate)
}

// This is why an answer only has to be checked against its neighbors.
pub proof fn precedes_is_transitive<T: Owned>(a: Answer<T>, b: Answer<T>, c: Answer<T>) {
  require a.precedes(b), b.precedes(c)
  claim a.precedes(c)

  later_is_flatter(a, b)
  later_is_flatter(b, c)
  flatter_stays_ahead(b.plan.cost, a.plan.cost, b.rate, c.rate)
  flatter_stays_ahead(c.plan.cost, b.plan.cost, a.rate, b.rate)

  // At each outer rate, the middle plan's cost lies between the other two.
  cost.order_is_transitive(a.plan.cost, b.plan.cost, c.plan.cost, a.rate)
  cost.order_is_transitive(c.plan.cost, b.plan.cost, a.plan.cost, c.rate)
}

pub proof fn insertion_is_consistent<T: Owned>(answers: [Answer<T>], at: Int, middle: Answer<T>) {
  require 0 <= at, at + 1 < answers.size, are_consistent(answers)
  require answers[at].precedes(middle), middle.precedes(answers[at + 1])
  claim every i in 0..=at { answers[i].precedes(middle) } by {
    if i < at { precedes_is_transitive(answers[i], answers[at], middle) }
  }

  claim every i in at + 1..answers.size { middle.precedes(answers[i]) }
}

pub proof fn found_plans_are_possible<T: Owned>(answers: [Answer<T>]) {
  require are_consistent(answers)
  claim every j in 0..answers.size { is_possible(answers[j].plan.cost, answers) }
}

pub proof fn no_dearer_is_best_too<T: Owned>(
  a: Cost,
  best: Cost,
  rate: Fraction,
  answers: [Answer<T>],
) {
  require is_best_at(best, rate, answers), a.is_at_most(best, rate)
  claim is_best_at(a, rate, answers)

  prove every rival: Cost {
    if best.is_at_most(rival, rate) { a.is_at_most(rival, rate) }
  }
}

// A rate that's strictly between two neighbors is beyond all the answers on either side of them.
pub proof fn rate_is_new<T: Owned>(answers: [Answer<T>], at: Int, rate: Fraction) {
  require 0 <= at, at + 1 < answers.size, are_consistent(answers)
  require not rate.is_at_most(answers[at].rate), not answers[at + 1].rate.is_at_most(rate)
  claim every i in 0..=at { not rate.is_at_most(answers[i].rate) }

  claim every i in at + 1..answers.size { not answers[i].rate.is_at_most(rate) }
}
