// Lemmas on the nearest multiple of a step.
part of multiple

// A multiple is the nearest exactly if its count is within a half of rate / step.
proof fn count_decides(steps: Steps, multiple: Fraction, rate: Fraction, step: Fraction) {
  spec top = rate.numerator.value() * step.denominator.value()
  spec bottom = rate.denominator.value() * step.numerator.value()

  require steps.lead_to(multiple, step)

  claim is_nearest_multiple(multiple, rate, step)
    == (2 * top - bottom <= 2 * steps.count * bottom < 2 * top + bottom)

  spec exact = step.value().times(Ratio { top: steps.count, bottom: 1 })
  spec half = step.value().times(Ratio { top: 1, bottom: 2 })
  spec least = rate.value().minus(half)
  spec limit = rate.value().plus(half)
  ratio.substitute(least, least, multiple.value(), exact)
  ratio.substitute(limit, limit, multiple.value(), exact)
  scaling_keeps_order(2 * top - bottom, 2 * steps.count * bottom, step.denominator.value())
  scaling_keeps_order(2 * top + bottom, 2 * steps.count * bottom, step.denominator.value())
  prove exact.top * least.bottom == 2 * steps.count * bottom * step.denominator.value()
}

proof fn scaling_keeps_order(a: Int, b: Int, factor: Int) {
  require factor > 0
  claim (a * factor <= b * factor) == (a <= b)
}

proof fn neighbor_is_multiple(multiple: Fraction, neighbor: Fraction, step: Fraction) {
  require is_multiple(multiple, step)
  require neighbor.value().is_same_as(multiple.value().plus(step.value()))
    or neighbor.value().is_same_as(multiple.value().minus(step.value()))
  claim is_multiple(neighbor, step)

  prove every steps: Steps {
    if steps.lead_to(multiple, step) { is_multiple(neighbor, step) }
  } by {
    neighbor_is_one_step_away(steps, multiple, neighbor, step)
  }
}

proof fn neighbor_is_one_step_away(
  steps: Steps,
  multiple: Fraction,
  neighbor: Fraction,
  step: Fraction,
) {
  spec size = step.value()
  spec more = Steps { count: steps.count + 1 }
  spec fewer = Steps { count: steps.count - 1 }

  require steps.lead_to(multiple, step)

  claim if neighbor.value().is_same_as(multiple.value().plus(size)) { more.lead_to(neighbor, step) }
  claim if neighbor.value().is_same_as(multiple.value().minus(size)) {
    fewer.lead_to(neighbor, step)
  }

  exact = size.times(Ratio { top: steps.count, bottom: 1 })
  above = size.times(Ratio { top: more.count, bottom: 1 })
  below = size.times(Ratio { top: fewer.count, bottom: 1 })
  ratio.substitute(multiple.value(), exact, size, size)
  ratio.sameness_is_transitive(multiple.value().plus(size), exact.plus(size), above)
  ratio.sameness_is_transitive(multiple.value().minus(size), exact.minus(size), below)
  if neighbor.value().is_same_as(multiple.value().plus(size)) {
    ratio.sameness_is_transitive(neighbor.value(), multiple.value().plus(size), above)
  }

  if neighbor.value().is_same_as(multiple.value().minus(size)) {
    ratio.sameness_is_transitive(neighbor.value(), multiple.value().minus(size), below)
  }
}

pub proof fn stand_ins_are_unique(stand_ins: StandIns, rate: Fraction, step: Fraction?) {
  require is_valid_step(step), stand_ins.are_for(rate, step)
  claim every others: StandIns {
    if others.are_for(rate, step) { others == stand_ins }
  } by {
    if step is some(size) { only_one_pair_is_around(others, stand_ins, rate, size) }
  }
}

proof fn only_one_pair_is_around(a: StandIns, b: StandIns, rate: Fraction, step: Fraction) {
  require step.numerator.value() > 0, a.are_around(rate, step), b.are_around(rate, step)
  claim a == b

  nearest_is_unique(a.nearest, b.nearest, rate, step)
  across = if rate.is_at_most(a.nearest) {
    a.nearest.value().minus(step.value())
  } else {
    a.nearest.value().plus(step.value())
  }

  ratio.sameness_is_transitive(a.other_side.value(), across, b.other_side.value())
  fraction.equality_is_by_value(a.other_side, b.other_side)
}

proof fn nearest_is_unique(a: Fraction, b: Fraction, rate: Fraction, step: Fraction) {
  require step.numerator.value() > 0
  require is_nearest_multiple(a, rate, step), is_nearest_multiple(b, rate, step)
  claim a == b

  prove every to_a: Steps {
    every to_b: Steps {
      if to_a.lead_to(a, step) and to_b.lead_to(b, step) { a == b }
    }
  } by {
    count_decides(to_a, a, rate, step)
    count_decides(to_b, b, rate, step)
    prove to_a.count == to_b.count
    fraction.equality_is_by_value(a, b)
  }
}
