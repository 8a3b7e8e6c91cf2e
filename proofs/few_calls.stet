// Why the search makes few calls. Nothing here is compiled.
import ../cost { Cost, flatter_stays_ahead }
import ../explore_answer { Answer, are_consistent, is_best_at, is_possible }

// Where neighbors have the same per-unit cost, one is at an end of the interval, or at a rate where
// the best plan changes. So no range has two answers strictly inside it. With one answer in each
// of n ranges, and one at each of their n + 1 ends, that makes at most 2n + 1.
pub spec fn are_sparse<T: Owned>(answers: [Answer<T>]) -> Bool {
  opaque
  every i in 3..answers.size {
    is_sparse(answers[i - 3], answers[i - 2], answers[i - 1], answers[i])
  }
}

spec fn is_sparse<T: Owned>(a: Answer<T>, b: Answer<T>, c: Answer<T>, d: Answer<T>) -> Bool {
  not b.plan.cost.is_parallel_to(c.plan.cost) or crosses_at(a, b) or crosses_at(d, c)
}

// The neighbor's plan is best at the answer's rate too, and has another per-unit cost.
spec fn crosses_at<T: Owned>(neighbor: Answer<T>, answer: Answer<T>) -> Bool {
  neighbor.plan.cost.is_at_most(answer.plan.cost, answer.rate)
    and not neighbor.plan.cost.is_parallel_to(answer.plan.cost)
}

// If the new answer repeats one neighbor's cost, the other neighbor's crosses it there.
pub proof fn insertion_is_sparse<T: Owned>(answers: [Answer<T>], at: Int, middle: Answer<T>) {
  spec left = answers[at]
  spec right = answers[at + 1]
  spec grown = answers[..=at] + [middle] + answers[at + 1..]

  require 0 <= at, at + 1 < answers.size, are_sparse(answers)
  require middle.splits(left, right)

  claim are_sparse(grown)

  repeat_is_crossed(left, middle, right)
}

pub proof fn repeat_is_crossed<T: Owned>(left: Answer<T>, middle: Answer<T>, right: Answer<T>) {
  require middle.splits(left, right)
  claim if left.plan.cost.is_no_steeper(middle.plan.cost) { crosses_at(right, middle) }
  claim if middle.plan.cost.is_no_steeper(right.plan.cost) { crosses_at(left, middle) }

  flatter_stays_ahead(left.plan.cost, right.plan.cost, left.rate, right.rate)
  flatter_stays_ahead(left.plan.cost, middle.plan.cost, left.rate, middle.rate)
  flatter_stays_ahead(middle.plan.cost, right.plan.cost, middle.rate, right.rate)
  cost.order_is_transitive(right.plan.cost, left.plan.cost, middle.plan.cost, middle.rate)
}

pub proof fn no_plan_spans_three_gaps<T: Owned>(best: Cost, answers: [Answer<T>], at: Int) {
  require 3 <= at < answers.size, are_consistent(answers), are_sparse(answers)
  require is_possible(best, answers), is_best_at(best, answers[at - 3].rate, answers)
  claim not is_best_at(best, answers[at].rate, answers)

  a = answers[at - 3]
  b = answers[at - 2]
  c = answers[at - 1]
  d = answers[at]
  explore_answer.found_plans_are_possible(answers)
  prove a.precedes(b) and b.precedes(c) and c.precedes(d) and is_sparse(a, b, c, d)
  if is_best_at(best, d.rate, answers) {
    // A plan that ties with it at one of the inner rates has to be parallel to it.
    cost.order_is_transitive(a.plan.cost, b.plan.cost, best, b.rate)
    cost.order_is_transitive(d.plan.cost, c.plan.cost, best, c.rate)
    cost.only_parallels_touch(best, a.plan.cost, a.rate, b.rate, d.rate)
    cost.only_parallels_touch(best, b.plan.cost, a.rate, b.rate, d.rate)
    cost.only_parallels_touch(best, c.plan.cost, a.rate, c.rate, d.rate)
    cost.only_parallels_touch(best, d.plan.cost, a.rate, c.rate, d.rate)
    cost.steepness_is_transitive(a.plan.cost, best, b.plan.cost)
    cost.steepness_is_transitive(b.plan.cost, best, c.plan.cost)
    cost.steepness_is_transitive(d.plan.cost, best, c.plan.cost)
  }
}
