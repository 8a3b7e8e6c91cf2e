// What the optimizer says, and how two things that it says can contradict each other.
import ./cost { Cost }
import ./fraction { Fraction }

// `details` is the user's own description of the plan, such as a route. It's only handed back.
pub data Plan<T: Owned> { details: T, cost: Cost }

// The plan that the optimizer returned when it was asked about a rate.
pub data Answer<T: Owned> { rate: Fraction, plan: Plan<T> }

// The optimizer's answer at `rate` wasn't the best, since the plan that it returned for
// `better_found_at` is cheaper at `rate`. Asking it about those two rates shows the fault again.
pub data OptimizerError { rate: Fraction, answered: Cost, better: Cost, better_found_at: Fraction }

pub OptimizerError is Shown {
  fn text(self) -> Text {
    "optimizer error: its plan for rate {@rate} costs {@answered.at(@rate)}, "
      + "but its plan for rate {@better_found_at} would cost only {@better.at(@rate)} there"
  }
}

// Whether the other answer's plan is cheaper than this one's, at this one's own rate.
pub fn Answer.is_beaten_by(self, other: Answer<T>) -> Bool {
  other.plan.cost.is_cheaper_than(@plan.cost, @rate)
}

pub fn Answer.check_against(self, other: Answer<T>) fails OptimizerError {
  if @is_beaten_by(other) {
    fail OptimizerError {
      rate: @rate,
      answered: @plan.cost,
      better: other.plan.cost,
      better_found_at: other.rate,
    }
  }
}
