// Lemmas on how two straight lines can cross.
part of cost

// As the rate rises, the steeper of two costs loses ground to the other.
pub proof fn excess_follows_slope(a: Cost, b: Cost, x: Fraction, y: Fraction) {
  require x.value().is_at_most(y.value())
  claim if b.is_no_steeper(a) { a.excess_value(b, x).is_at_most(a.excess_value(b, y)) }
  claim if a.is_no_steeper(b) { a.excess_value(b, y).is_at_most(a.excess_value(b, x)) }
  claim if not b.is_no_steeper(a) and not y.value().is_at_most(x.value()) {
    not a.excess_value(b, x).is_at_most(a.excess_value(b, y))
  }

  start = a.fixed.value().minus(b.fixed.value())
  slope = a.per_unit.value().minus(b.per_unit.value())
  at_x = start.plus(slope.times(x.value()))
  at_y = start.plus(slope.times(y.value()))
  ratio.lines_subtract(
    a.fixed.value(),
    a.per_unit.value(),
    b.fixed.value(),
    b.per_unit.value(),
    x.value(),
  )
  ratio.lines_subtract(
    a.fixed.value(),
    a.per_unit.value(),
    b.fixed.value(),
    b.per_unit.value(),
    y.value(),
  )
  ratio.line_follows_slope(start, slope, x.value(), y.value())
  ratio.substitute(a.excess_value(b, x), at_x, a.excess_value(b, y), at_y)
  ratio.substitute(a.excess_value(b, y), at_y, a.excess_value(b, x), at_x)
}

// Once the flatter of two costs has caught up, it stays ahead.
pub proof fn flatter_stays_ahead(flat: Cost, steep: Cost, x: Fraction, y: Fraction) {
  require x.value().is_at_most(y.value())
  claim if flat.is_no_steeper(steep) and flat.is_at_most(steep, x) { flat.is_at_most(steep, y) }
  claim if flat.is_no_steeper(steep) and steep.is_at_most(flat, y) { steep.is_at_most(flat, x) }
  claim if not steep.is_no_steeper(flat)
      and not y.value().is_at_most(x.value())
      and flat.is_at_most(steep, x) {
    not steep.is_at_most(flat, y)
  }

  excess_follows_slope(flat, steep, x, y)
  ratio.signs_follow_order(flat.excess_value(steep, y), flat.excess_value(steep, x))
}

pub proof fn order_is_transitive(a: Cost, b: Cost, c: Cost, rate: Fraction) {
  claim if a.is_at_most(b, rate) and b.is_at_most(c, rate) { a.is_at_most(c, rate) }

  ratio.order_is_transitive(a.value_at(rate), b.value_at(rate), c.value_at(rate))
}

// The steeper cost is the cheaper below their tie, and the flatter is above it.
pub proof fn tie_divides_rates(steep: Cost, flat: Cost, tie: Fraction, rate: Fraction) {
  require not steep.is_no_steeper(flat), steep.ties(flat, tie)
  claim steep.is_at_most(flat, rate) == rate.is_at_most(tie)
  claim flat.is_at_most(steep, rate) == tie.is_at_most(rate)

  if rate.is_at_most(tie) { flatter_stays_ahead(flat, steep, rate, tie) }
  if tie.is_at_most(rate) { flatter_stays_ahead(flat, steep, tie, rate) }
}

pub proof fn ends_decide_the_middle(
  a: Cost,
  b: Cost,
  low: Fraction,
  rate: Fraction,
  high: Fraction,
) {
  require low.is_at_most(rate), rate.is_at_most(high)
  claim if a.is_at_most(b, low) and a.is_at_most(b, high) { a.is_at_most(b, rate) }

  flatter_stays_ahead(a, b, low, rate)
  flatter_stays_ahead(b, a, rate, high)
}

pub proof fn steepness_is_transitive(a: Cost, b: Cost, c: Cost) {
  claim if a.is_no_steeper(b) and b.is_no_steeper(c) { a.is_no_steeper(c) }
  claim if a.is_parallel_to(b) and b.is_parallel_to(c) { a.is_parallel_to(c) }
}

// A rival that catches up strictly between two rates, and isn't ahead at either, is parallel.
pub proof fn only_parallels_touch(
  best: Cost,
  rival: Cost,
  low: Fraction,
  rate: Fraction,
  high: Fraction,
) {
  require not rate.is_at_most(low), not high.is_at_most(rate)
  require best.is_at_most(rival, low), best.is_at_most(rival, high)
  claim if rival.is_at_most(best, rate) { rival.is_parallel_to(best) }

  flatter_stays_ahead(best, rival, low, rate)
  flatter_stays_ahead(rival, best, rate, high)
}

pub proof fn parallels_keep_their_order(a: Cost, b: Cost, rate: Fraction) {
  require a.is_parallel_to(b)
  claim a.is_at_most(b, rate) == a.fixed.is_at_most(b.fixed)

  fraction.equality_is_by_value(a.per_unit, b.per_unit)
  rise = a.per_unit.value().times(rate.value())
  ratio.adding_keeps_order(rise, a.fixed.value(), b.fixed.value())
}
