// Lemmas on the nearest multiple of a step.
part of multiple

// A multiple is the nearest exactly if its count is within a half of rate / step.
proof fn count_decides(steps: Steps, multiple: Fraction, rate: Fraction, step: Fraction) {
  spec top = rate.numerator.value() * step.denominator.value()
  spec bottom = rate.denominator.value() * step.numerator.value()

  require steps.lead_to(multiple, step)

  claim is_nearest_multiple(multiple, rate, step)
    == (2 * top - bottom <= 2 * steps.count * bottom < 2 * top + bottom)

  spec exact = step.value().times(Ratio { top: steps.count, bottom: 1 })
  spec half = step.value().times(Ratio { top: 1, bottom: 2 })
  spec least = rate.value().minus(half)
  spec limit = rate.value().plus(half)
  ratio.substitute(least, least, multiple.value(), exact)
  ratio.substitute(limit, limit, multiple.value(), exact)
  scaling_keeps_order(2 * top - bottom, 2 * steps.count * bottom, step.denominator.value())
  scaling_keeps_order(2 * top + bottom, 2 * steps.count * bottom, step.denominator.value())
  prove exact.top * least.bottom == 2 * steps.count * bottom * step.denominator.value()
}

proof fn scaling_keeps_order(a: Int, b: Int, factor: Int) {
  require factor > 0
  claim (a * factor <= b * factor) == (a <= b)
}

pub proof fn stand_in_is_unique(asked: Fraction, rate: Fraction, step: Fraction?) {
  require is_valid_step(step), stands_in_for(asked, rate, step)
  claim every other: Fraction {
    if stands_in_for(other, rate, step) { other == asked }
  } by {
    if step is some(size) { nearest_is_unique(other, asked, rate, size) }
  }
}

proof fn nearest_is_unique(a: Fraction, b: Fraction, rate: Fraction, step: Fraction) {
  require step.numerator.value() > 0
  require is_nearest_multiple(a, rate, step), is_nearest_multiple(b, rate, step)
  claim a == b

  prove every to_a: Steps {
    every to_b: Steps {
      if to_a.lead_to(a, step) and to_b.lead_to(b, step) { a == b }
    }
  } by {
    count_decides(to_a, a, rate, step)
    count_decides(to_b, b, rate, step)
    prove to_a.count == to_b.count
    fraction.equality_is_by_value(a, b)
  }
}
