// What the optimizer tells `explore`, and how two things that it says can contradict each other.

part proofs/explore_answer

import ./cost { Cost, flatter_stays_ahead }
import ./fraction { Fraction }
import ./plan { Plan }
import ./ratio

// The plan that the optimizer returned when it was asked about a rate.
pub data Answer<T: Owned> { rate: Fraction, plan: Plan<T> }

// The optimizer's answer at `rate` wasn't the best, since the plan that it returned for
// `better_found_at` is cheaper at `rate`. Asking it about those two rates shows the fault again.
pub data OptimizerError { rate: Fraction, answered: Cost, better: Cost, better_found_at: Fraction }

pub OptimizerError is Shown {
  fn text(self) -> Text {
    "optimizer error: its plan for rate {@rate} costs {@answered.at(@rate)}, "
      + "but its plan for rate {@better_found_at} would cost only {@better.at(@rate)} there"
  }
}

// Fails if the other answer's plan is cheaper than this one's, at this one's own rate.
pub fn Answer.check_against(self, other: Answer<T>) fails OptimizerError {
  claim fails == not @holds_against(other.plan.cost)
  claim if fails OptimizerError(error) {
    error.rate == @rate
      and error.answered == @plan.cost
      and error.better_found_at == other.rate
      and error.better == other.plan.cost
  }

  if other.plan.cost.is_cheaper_than(@plan.cost, @rate) {
    fail OptimizerError {
      rate: @rate,
      answered: @plan.cost,
      better: other.plan.cost,
      better_found_at: other.rate,
    }
  }
}

// The claims are written in these terms, which are never compiled.

// The rival is no cheaper at this answer's rate. That's true of every plan, if the answer is right.
pub spec fn Answer.holds_against(self, rival: Cost) -> Bool { @plan.cost.is_at_most(rival, @rate) }

// The next answer is for a higher rate, and neither contradicts the other.
pub spec fn Answer.precedes(self, next: Answer<T>) -> Bool {
  not next.rate.is_at_most(@rate)
    and @holds_against(next.plan.cost)
    and next.holds_against(@plan.cost)
}

// One of the two plans is as good as the other at both rates.
pub spec fn Answer.is_settled_up_to(self, next: Answer<T>) -> Bool {
  @plan.cost.is_at_most(next.plan.cost, next.rate) or next.plan.cost.is_at_most(@plan.cost, @rate)
}

// This answer is for the tie in a gap that isn't settled, and agrees with both of its neighbors.
pub spec fn Answer.splits(self, left: Answer<T>, right: Answer<T>) -> Bool {
  left.precedes(right)
    and not left.is_settled_up_to(right)
    and left.plan.cost.ties(right.plan.cost, @rate)
    and left.precedes(self)
    and @precedes(right)
}

pub spec fn are_consistent<T: Owned>(answers: [Answer<T>]) -> Bool {
  every j in 0..answers.size {
    every i in 0..j { answers[i].precedes(answers[j]) }
  }
}

pub spec fn are_settled<T: Owned>(answers: [Answer<T>]) -> Bool {
  every i in 1..answers.size { answers[i - 1].is_settled_up_to(answers[i]) }
}

pub spec fn was_found<T: Owned>(plan: Plan<T>, answers: [Answer<T>]) -> Bool {
  any answer in answers { identical(answer.plan, plan) }
}

// No answer shows that a plan with this cost doesn't exist. If the optimizer is right, that's true
// of every plan that it could choose, whether or not it ever returned it.
pub spec fn is_possible<T: Owned>(rival: Cost, answers: [Answer<T>]) -> Bool {
  every answer in answers { answer.holds_against(rival) }
}

pub spec fn is_best_at<T: Owned>(cost: Cost, rate: Fraction, answers: [Answer<T>]) -> Bool {
  every rival: Cost {
    if is_possible(rival, answers) { cost.is_at_most(rival, rate) }
  }
}
