// What the optimizer tells `survey`, and how a plan and a floor can contradict each other.

part proofs/survey_answer

import ./cost { Cost }
import ./fraction { Fraction }
import ./plan { Plan }
import ./ratio

// The floor is the optimizer's promise that no plan costs less at the rate that it was asked about.
pub data Estimate<T: Owned> { plan: Plan<T>, floor: Fraction }

// The plan and the floor that the optimizer returned when it was asked about a rate.
pub data Finding<T: Owned> { rate: Fraction, plan: Plan<T>, floor: Fraction }

// The optimizer promised that no plan costs less than `floor` at `rate`. But the plan that it
// returned for `found_at` has this `cost`, which is less there. The two rates may be the same.
pub data BrokenFloor { floor: Fraction, rate: Fraction, cost: Cost, found_at: Fraction }

pub BrokenFloor is Shown {
  fn text(self) -> Text {
    "optimizer error: its floor for rate {@rate} is {@floor}, "
      + "but its plan for rate {@found_at} costs only {@cost.at(@rate)} there"
  }
}

// Fails if the other answer's plan breaks this one's floor.
internal fn Finding.check_against(self, other: Finding<T>) fails BrokenFloor {
  claim fails == not @allows(other.plan.cost)
  claim if fails BrokenFloor(error) { error.blames(self, other) }

  total = other.plan.cost.at(@rate)
  proof ratio.substitute(
    @floor.value(),
    @floor.value(),
    total.value(),
    other.plan.cost.value_at(@rate),
  )
  if total.is_less_than(@floor) {
    fail BrokenFloor { floor: @floor, rate: @rate, cost: other.plan.cost, found_at: other.rate }
  }
}

// A plan breaks this floor if fixed + per_unit * rate < floor, that is, if
//
//     -floor + rate * per_unit < -fixed.
//
// The left side is a straight line in `per_unit`, and this returns it. So floors can be kept in an
// envelope, as plans are, and the lowest line at a per-unit cost is the floor that's broken first.
internal fn Finding.floor_line(self) -> Cost {
  claim @has_floor_line(result)

  Cost { fixed: Fraction(0).sub(@floor), per_unit: @rate }
}

// The claims are written in these terms, which are never compiled.

// A plan with this cost doesn't break this answer's floor.
internal spec fn Finding.allows(self, cost: Cost) -> Bool {
  opaque
  @floor.value().is_at_most(cost.value_at(@rate))
}

internal spec fn Finding.has_floor_line(self, line: Cost) -> Bool {
  opaque
  line.per_unit == @rate and line.fixed.value().is_same_as(@floor.value().negated())
}

// The error gives the floor of one answer and the plan of another, which does break it.
internal spec fn BrokenFloor.blames<T: Owned>(
  self,
  promise: Finding<T>,
  breaker: Finding<T>,
) -> Bool {
  @floor == promise.floor
    and @rate == promise.rate
    and @cost == breaker.plan.cost
    and @found_at == breaker.rate
    and not promise.allows(@cost)
}

// If the floors are true, every plan that exists is possible, whether or not it was found.
pub spec fn is_possible<T: Owned>(rival: Cost, answers: [Finding<T>]) -> Bool {
  every answer in answers { answer.allows(rival) }
}

// No answer's plan breaks any answer's floor.
pub spec fn are_consistent<T: Owned>(answers: [Finding<T>]) -> Bool {
  every answer in answers { is_possible(answer.plan.cost, answers) }
}

// Each floor is just what its own plan costs.
pub spec fn are_exact<T: Owned>(answers: [Finding<T>]) -> Bool {
  opaque
  every answer in answers {
    answer.floor.value().is_same_as(answer.plan.cost.value_at(answer.rate))
  }
}

pub spec fn are_in_order<T: Owned>(answers: [Finding<T>]) -> Bool {
  every j in 0..answers.size {
    every i in 0..j { not answers[j].rate.is_at_most(answers[i].rate) }
  }
}

pub spec fn have_different_rates<T: Owned>(answers: [Finding<T>]) -> Bool {
  every j in 0..answers.size {
    every i in 0..j { answers[i].rate != answers[j].rate }
  }
}

pub spec fn is_answered<T: Owned>(rate: Fraction, answers: [Finding<T>]) -> Bool {
  any answer in answers { answer.rate == rate }
}

// The interval isn't backward, and both of its ends have answers.
pub spec fn is_bounded<T: Owned>(low: Fraction, high: Fraction, answers: [Finding<T>]) -> Bool {
  low.is_at_most(high) and is_answered(low, answers) and is_answered(high, answers)
}

pub spec fn is_among<T: Owned>(answer: Finding<T>, answers: [Finding<T>]) -> Bool {
  any other in answers { identical(other, answer) }
}

pub spec fn was_found<T: Owned>(plan: Plan<T>, answers: [Finding<T>]) -> Bool {
  any answer in answers { identical(answer.plan, plan) }
}
