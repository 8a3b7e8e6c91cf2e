// Why a step hides no plan, if the floors are exact and no rate is open. Nothing here is compiled.
//
// Go from a multiple to either end of its range. That end isn't open, so its doubt is within the
// tolerance, or there's an answer on the way, where there's no doubt at all. What a rival saves is
// a straight line, so if it's within the tolerance on both sides, it is at the multiple too.
import ../cost { Cost }
import ../doubt {
  is_cheapest_found, is_new_inside, is_open, is_too_doubtful, loses_at_most, ranges_meet,
}
import ../fraction { Fraction }
import ../multiple { StandIns, is_multiple, no_multiple_is_skipped }
import ../ratio
import ../settings { Settings }
import ../survey_answer { Finding, are_exact, is_answered, is_bounded, is_possible }
import ../survey_report { SurveyRange, covers }

pub proof fn step_hides_no_plan<T: Owned>(
  ranges: [SurveyRange<T>],
  settings: Settings,
  step: Fraction,
  answers: [Finding<T>],
) {
  spec low = settings.low
  spec high = settings.high
  spec tolerance = settings.tolerance

  require settings.step == step, tolerance.numerator.value() >= 0
  require is_bounded(low, high, answers), are_exact(answers)
  require covers(ranges, low, high), every range in ranges { range.is_accurate(answers) }
  require every rate: Fraction { not is_open(rate, settings, answers) }

  claim every at in 0..ranges.size { ranges[at].misses_nothing(settings, answers) } by {
    range = ranges[at]
    ranges_meet_inside(ranges, at, low, high, answers)
    prove every rate: Fraction {
      if is_multiple(rate, step)
          and rate.is_between(low, high)
          and rate.is_between(range.low, range.high) {
        loses_at_most(range.plan.cost, tolerance, rate, answers)
      }
    } by {
      plan_is_cheapest(range, rate, answers)
      closed_end_limits_the_loss(range.plan.cost, rate, range.low, settings, step, answers)
      closed_end_limits_the_loss(range.plan.cost, rate, range.high, settings, step, answers)
      both_sides_limit_the_loss(range, rate, tolerance, answers)
    }
  }
}

spec fn is_cheapest_all_the_way<T: Owned>(
  cost: Cost,
  from: Fraction,
  to: Fraction,
  answers: [Finding<T>],
) -> Bool {
  opaque
  every rate: Fraction {
    if rate.is_on_the_way(from, to) { is_cheapest_found(cost, rate, answers) }
  }
}

// Somewhere from one rate to the other, no possible plan saves more than the tolerance.
spec fn is_safe_on_the_way<T: Owned>(
  cost: Cost,
  from: Fraction,
  to: Fraction,
  tolerance: Fraction,
  answers: [Finding<T>],
) -> Bool {
  opaque
  any rate: Fraction {
    rate.is_on_the_way(from, to) and loses_at_most(cost, tolerance, rate, answers)
  }
}

proof fn ranges_meet_inside<T: Owned>(
  ranges: [SurveyRange<T>],
  at: Int,
  low: Fraction,
  high: Fraction,
  answers: [Finding<T>],
) {
  require 0 <= at < ranges.size, covers(ranges, low, high)
  require every range in ranges { range.is_accurate(answers) }
  claim ranges[at].low == low or ranges_meet(ranges[at].low, answers)
  claim ranges[at].high == high or ranges_meet(ranges[at].high, answers)

  // Each of its ends is the interval's, or is shared with a neighbor.
  if at > 0 { neighbors_meet(ranges[at - 1], ranges[at], answers) }
  if at + 1 < ranges.size { neighbors_meet(ranges[at], ranges[at + 1], answers) }
}

proof fn neighbors_meet<T: Owned>(
  left: SurveyRange<T>,
  right: SurveyRange<T>,
  answers: [Finding<T>],
) {
  require left.is_accurate(answers), right.is_accurate(answers), left.has_width(), right.has_width()
  require left.hands_over_to(right.plan.cost, right.low)
  claim ranges_meet(right.low, answers)

  prove is_cheapest_found(left.plan.cost, right.low, answers)
  prove is_cheapest_found(right.plan.cost, right.low, answers)
}

proof fn plan_is_cheapest<T: Owned>(range: SurveyRange<T>, rate: Fraction, answers: [Finding<T>]) {
  require range.is_accurate(answers), rate.is_between(range.low, range.high)
  claim is_cheapest_all_the_way(range.plan.cost, rate, range.low, answers)
  claim is_cheapest_all_the_way(range.plan.cost, rate, range.high, answers)
}

proof fn closed_end_limits_the_loss<T: Owned>(
  cost: Cost,
  rate: Fraction,
  end: Fraction,
  settings: Settings,
  step: Fraction,
  answers: [Finding<T>],
) {
  spec low = settings.low
  spec high = settings.high
  spec tolerance = settings.tolerance
  spec is_safe = is_safe_on_the_way(cost, rate, end, tolerance, answers)

  require settings.step == step, tolerance.numerator.value() >= 0
  require is_bounded(low, high, answers), are_exact(answers)
  require is_multiple(rate, step), rate.is_between(low, high)
  require is_cheapest_all_the_way(cost, rate, end, answers)
  require end == low or end == high or ranges_meet(end, answers)
  require not is_open(end, settings, answers)

  claim is_safe

  // A rate that can't be asked has an answer, or is past an end of the interval, which has one.
  prove every blocked: Fraction {
    if blocked.is_on_the_way(rate, end) and not is_new_inside(blocked, settings, answers) {
      is_safe
    }
  } by {
    answered = if blocked.is_at_most(low) {
      low
    } else if high.is_at_most(blocked) {
      high
    } else {
      blocked
    }

    prove answered.is_on_the_way(rate, end)
    exact_answer_leaves_no_doubt(cost, answered, tolerance, answers)
  }

  // If the end was passed over, one of its stand-ins is such a rate.
  prove every stand_ins: StandIns {
    if stand_ins.are_for(end, settings) {
      stand_ins.nearest.is_on_the_way(rate, end) or stand_ins.other_side.is_on_the_way(rate, end)
    }
  } by {
    no_multiple_is_skipped(stand_ins, end, step, rate)
  }

  prove end.is_on_the_way(rate, end)
  prove is_too_doubtful(end, tolerance, answers) or loses_at_most(cost, tolerance, end, answers)
}

proof fn exact_answer_leaves_no_doubt<T: Owned>(
  cost: Cost,
  rate: Fraction,
  tolerance: Fraction,
  answers: [Finding<T>],
) {
  require are_exact(answers), is_answered(rate, answers), is_cheapest_found(cost, rate, answers)
  require tolerance.numerator.value() >= 0
  claim loses_at_most(cost, tolerance, rate, answers)

  prove every answer in answers {
    every rival: Cost {
      if answer.rate == rate and is_possible(rival, answers) {
        cost.excess_value(rival, rate).is_at_most(tolerance.value())
      }
    }
  } by {
    ratio.order_is_transitive(
      cost.value_at(rate),
      answer.plan.cost.value_at(rate),
      answer.floor.value(),
    )
    ratio.order_is_transitive(cost.value_at(rate), answer.floor.value(), rival.value_at(rate))
    ratio.signs_follow_order(cost.excess_value(rival, rate), tolerance.value())
  }
}

proof fn both_sides_limit_the_loss<T: Owned>(
  range: SurveyRange<T>,
  rate: Fraction,
  tolerance: Fraction,
  answers: [Finding<T>],
) {
  spec line = range.plan.cost

  require rate.is_between(range.low, range.high)
  require is_safe_on_the_way(line, rate, range.low, tolerance, answers)
  require is_safe_on_the_way(line, rate, range.high, tolerance, answers)

  claim loses_at_most(line, tolerance, rate, answers)

  prove every below: Fraction {
    every above: Fraction {
      if below.is_on_the_way(rate, range.low)
          and loses_at_most(line, tolerance, below, answers)
          and above.is_on_the_way(rate, range.high)
          and loses_at_most(line, tolerance, above, answers) {
        loses_at_most(line, tolerance, rate, answers)
      }
    }
  } by {
    doubt.ends_limit_the_loss(line, tolerance, below, above, answers)
  }
}
