// What an optimizer says if it needn't find the best plan, and how that can contradict itself.
import ./answer { Plan }
import ./cost { Cost }
import ./fraction { Fraction }

// The floor is the optimizer's promise that no plan costs less at the rate that it was asked about.
pub data Estimate<T: Owned> { plan: Plan<T>, floor: Fraction }

// The plan and the floor that the optimizer returned when it was asked about a rate.
pub data Finding<T: Owned> { rate: Fraction, plan: Plan<T>, floor: Fraction }

// The optimizer promised that no plan costs less than `floor` at `rate`. But the plan that it
// returned for `found_at` has this `cost`, which is less there. The two rates may be the same.
pub data BrokenFloor { floor: Fraction, rate: Fraction, cost: Cost, found_at: Fraction }

pub BrokenFloor is Shown {
  fn text(self) -> Text {
    "optimizer error: its floor for rate {@rate} is {@floor}, "
      + "but its plan for rate {@found_at} costs only {@cost.at(@rate)} there"
  }
}

// Fails if the other answer's plan breaks this one's floor.
internal fn Finding.check_against(self, other: Finding<T>) fails BrokenFloor {
  if other.plan.cost.at(@rate).is_less_than(@floor) {
    fail BrokenFloor { floor: @floor, rate: @rate, cost: other.plan.cost, found_at: other.rate }
  }
}

// A plan breaks this floor if fixed + per_unit * rate < floor, that is, if
//
//     -floor + rate * per_unit < -fixed.
//
// The left side is a straight line in `per_unit`, and this returns it. So floors can be kept in an
// envelope, as plans are, and the lowest line at a per-unit cost is the floor that's broken first.
internal fn Finding.floor_line(self) -> Cost {
  Cost { fixed: Fraction(0).sub(@floor), per_unit: @rate }
}
