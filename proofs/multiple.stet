// Lemmas on the nearest multiple of a step.
part of multiple

// A multiple is the nearest exactly if its count is within a half of rate / step.
proof fn count_decides(steps: StepCount, multiple: Fraction, rate: Fraction, step: Fraction) {
  spec top = rate.numerator.value() * step.denominator.value()
  spec bottom = rate.denominator.value() * step.numerator.value()

  require steps.lead_to(multiple, step)

  claim is_nearest_multiple(multiple, rate, step)
    == (2 * top - bottom <= 2 * steps.count * bottom < 2 * top + bottom)

  spec exact = step.value().times(Ratio { top: steps.count, bottom: 1 })
  spec half = step.value().times(Ratio { top: 1, bottom: 2 })
  spec least = rate.value().minus(half)
  spec limit = rate.value().plus(half)
  ratio.substitute(least, least, multiple.value(), exact)
  ratio.substitute(limit, limit, multiple.value(), exact)
  scaling_keeps_order(2 * top - bottom, 2 * steps.count * bottom, step.denominator.value())
  scaling_keeps_order(2 * top + bottom, 2 * steps.count * bottom, step.denominator.value())
}

proof fn scaling_keeps_order(a: Int, b: Int, factor: Int) {
  require factor > 0
  claim (a * factor <= b * factor) == (a <= b)
}

proof fn neighbor_is_multiple(multiple: Fraction, neighbor: Fraction, step: Fraction) {
  require is_multiple(multiple, step)
  require neighbor.value().is_same_as(multiple.value().plus(step.value()))
    or neighbor.value().is_same_as(multiple.value().minus(step.value()))
  claim is_multiple(neighbor, step)

  prove every steps: StepCount {
    if steps.lead_to(multiple, step) { is_multiple(neighbor, step) }
  } by {
    neighbor_is_one_step_away(steps, multiple, neighbor, step)
  }
}

proof fn neighbor_is_one_step_away(
  steps: StepCount,
  multiple: Fraction,
  neighbor: Fraction,
  step: Fraction,
) {
  spec size = step.value()
  spec more = StepCount { count: steps.count + 1 }
  spec fewer = StepCount { count: steps.count - 1 }

  require steps.lead_to(multiple, step)

  claim if neighbor.value().is_same_as(multiple.value().plus(size)) { more.lead_to(neighbor, step) }
  claim if neighbor.value().is_same_as(multiple.value().minus(size)) {
    fewer.lead_to(neighbor, step)
  }

  exact = size.times(Ratio { top: steps.count, bottom: 1 })
  above = size.times(Ratio { top: more.count, bottom: 1 })
  below = size.times(Ratio { top: fewer.count, bottom: 1 })
  ratio.sameness_is_transitive(multiple.value().plus(size), exact.plus(size), above)
  ratio.sameness_is_transitive(multiple.value().minus(size), exact.minus(size), below)
}

pub proof fn stand_ins_are_unique(stand_ins: StandIns, rate: Fraction, settings: Settings) {
  require stand_ins.are_for(rate, settings)
  claim every others: StandIns {
    if others.are_for(rate, settings) { others == stand_ins }
  } by {
    if settings.step is some(size) { only_one_pair_is_around(others, stand_ins, rate, size) }
    prove every a: Fraction {
      every b: Fraction {
        if is_fine_step(a, settings.low, settings.high)
            and others.are_around(rate, a)
            and is_fine_step(b, settings.low, settings.high)
            and stand_ins.are_around(rate, b) {
          others == stand_ins
        }
      }
    } by {
      fine_step_is_unique(a, b, settings.low, settings.high)
      only_one_pair_is_around(others, stand_ins, rate, a)
    }
  }
}

proof fn narrowed_step_is_fine(
  step: Fraction,
  usual: Fraction,
  width: Fraction,
  low: Fraction,
  high: Fraction,
) {
  spec exact_usual = Ratio { top: 1, bottom: max_denominator }
  spec exact_width = high.value().minus(low.value())

  require usual.value().is_same_as(exact_usual), width.value().is_same_as(exact_width)
  require step.value().is_same_as(usual.value().times(width.value()))
  require exact_width.top < exact_width.bottom

  claim is_fine_step(step, low, high)

  ratio.substitute(usual.value(), exact_usual, width.value(), exact_width)
}

proof fn fine_step_is_unique(a: Fraction, b: Fraction, low: Fraction, high: Fraction) {
  require is_fine_step(a, low, high), is_fine_step(b, low, high)
  claim a == b

  ratio.sameness_is_transitive(a.value(), fine_step_value(low, high), b.value())
  fraction.equality_is_by_value(a, b)
}

proof fn only_one_pair_is_around(a: StandIns, b: StandIns, rate: Fraction, step: Fraction) {
  require a.are_around(rate, step), b.are_around(rate, step)
  claim a == b

  nearest_is_unique(a.nearest, b.nearest, rate, step)
  across = if rate.is_at_most(a.nearest) {
    a.nearest.value().minus(step.value())
  } else {
    a.nearest.value().plus(step.value())
  }

  ratio.sameness_is_transitive(a.other_side.value(), across, b.other_side.value())
  fraction.equality_is_by_value(a.other_side, b.other_side)
}

proof fn nearest_is_unique(a: Fraction, b: Fraction, rate: Fraction, step: Fraction) {
  require step.numerator.value() > 0
  require is_nearest_multiple(a, rate, step), is_nearest_multiple(b, rate, step)
  claim a == b

  prove every to_a: StepCount {
    every to_b: StepCount {
      if to_a.lead_to(a, step) and to_b.lead_to(b, step) { a == b }
    }
  } by {
    count_decides(to_a, a, rate, step)
    count_decides(to_b, b, rate, step)
    prove to_a.count == to_b.count
    fraction.equality_is_by_value(a, b)
  }
}

// On the way from a rate to any multiple, one of its stand-ins comes first.
pub proof fn no_multiple_is_skipped(
  stand_ins: StandIns,
  rate: Fraction,
  step: Fraction,
  multiple: Fraction,
) {
  spec nearest = stand_ins.nearest
  spec other = stand_ins.other_side

  require stand_ins.are_around(rate, step), is_multiple(multiple, step)

  claim nearest.is_on_the_way(multiple, rate) or other.is_on_the_way(multiple, rate)

  neighbor_is_multiple(nearest, other, step)
  near_is_within_a_step(nearest.value(), rate.value(), step.value())
  if rate.is_at_most(nearest) {
    multiples_are_a_step_apart(multiple, nearest, step)
  } else {
    multiples_are_a_step_apart(nearest, multiple, step)
    ratio.order_is_transitive(other.value(), nearest.value().plus(step.value()), multiple.value())
  }
}

proof fn near_is_within_a_step(multiple: Ratio, rate: Ratio, step: Ratio) {
  require step.top > 0, is_near(multiple, rate, step)
  claim not rate.is_at_most(multiple.minus(step))
  claim not multiple.plus(step).is_at_most(rate)
}

proof fn multiples_are_a_step_apart(a: Fraction, b: Fraction, step: Fraction) {
  spec size = step.value()
  spec are_apart =
    a.value().plus(size).is_at_most(b.value()) and a.value().is_at_most(b.value().minus(size))

  require size.top > 0, is_multiple(a, step), is_multiple(b, step)

  claim b.is_at_most(a) or are_apart

  prove every to_a: StepCount {
    every to_b: StepCount {
      if to_a.lead_to(a, step) and to_b.lead_to(b, step) and not b.is_at_most(a) { are_apart }
    }
  } by {
    lower = size.times(Ratio { top: to_a.count, bottom: 1 })
    upper = size.times(Ratio { top: to_b.count, bottom: 1 })
    ratio.substitute(b.value(), upper, a.value(), lower)
    prove to_a.count < to_b.count
    prove lower.plus(size).is_at_most(upper)
    ratio.substitute(a.value().plus(size), lower.plus(size), b.value(), upper)
  }
}
