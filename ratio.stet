// The rational numbers that claims are written in. Nothing here is compiled. They're never reduced,
// so each definition is the one from school.

pub spec data Ratio { top: Int, bottom: Int } where bottom > 0

pub spec fn Ratio.plus(self, other: Ratio) -> Ratio {
  Ratio { top: @top * other.bottom + other.top * @bottom, bottom: @bottom * other.bottom }
}

pub spec fn Ratio.minus(self, other: Ratio) -> Ratio {
  Ratio { top: @top * other.bottom - other.top * @bottom, bottom: @bottom * other.bottom }
}

pub spec fn Ratio.negated(self) -> Ratio { Ratio { top: -@top, bottom: @bottom } }

pub spec fn Ratio.times(self, other: Ratio) -> Ratio {
  Ratio { top: @top * other.top, bottom: @bottom * other.bottom }
}

pub spec fn Ratio.is_at_most(self, other: Ratio) -> Bool {
  @top * other.bottom <= other.top * @bottom
}

pub spec fn Ratio.is_same_as(self, other: Ratio) -> Bool {
  @is_at_most(other) and other.is_at_most(self)
}

pub proof fn order_is_transitive(a: Ratio, b: Ratio, c: Ratio) {
  claim if a.is_at_most(b) and b.is_at_most(c) { a.is_at_most(c) }
}

// A number can stand in for another that has the same value.
pub proof fn substitute(a: Ratio, b: Ratio, c: Ratio, d: Ratio) {
  require a.is_same_as(b), c.is_same_as(d)
  claim a.plus(c).is_same_as(b.plus(d))
  claim a.minus(c).is_same_as(b.minus(d))
  claim a.times(c).is_same_as(b.times(d))
  claim a.is_at_most(c) == b.is_at_most(d)
}

pub proof fn sameness_is_transitive(a: Ratio, b: Ratio, c: Ratio) {
  require a.is_same_as(b), b.is_same_as(c)
  claim a.is_same_as(c)
}

// The difference of two straight lines is a straight line.
pub proof fn lines_subtract(f: Ratio, p: Ratio, g: Ratio, q: Ratio, x: Ratio) {
  spec difference = f.plus(p.times(x)).minus(g.plus(q.times(x)))
  spec line = f.minus(g).plus(p.minus(q).times(x))

  claim difference.is_same_as(line)

  prove difference.top == line.top * x.bottom
}

pub proof fn line_follows_slope(start: Ratio, slope: Ratio, x: Ratio, y: Ratio) {
  spec at_x = start.plus(slope.times(x))
  spec at_y = start.plus(slope.times(y))

  require x.is_at_most(y)

  claim if slope.top >= 0 { at_x.is_at_most(at_y) }
  claim if slope.top <= 0 { at_y.is_at_most(at_x) }
  claim if slope.top < 0 and not y.is_at_most(x) { not at_x.is_at_most(at_y) }

  product_follows_sign(slope, x, y)
  adding_keeps_order(start, slope.times(x), slope.times(y))
}

proof fn product_follows_sign(slope: Ratio, x: Ratio, y: Ratio) {
  require x.is_at_most(y)
  claim if slope.top >= 0 { slope.times(x).is_at_most(slope.times(y)) }
  claim if slope.top <= 0 { slope.times(y).is_at_most(slope.times(x)) }
  claim if slope.top < 0 and not y.is_at_most(x) { not slope.times(x).is_at_most(slope.times(y)) }
}

pub proof fn adding_keeps_order(start: Ratio, a: Ratio, b: Ratio) {
  claim start.plus(a).is_at_most(start.plus(b)) == a.is_at_most(b)
  claim a.plus(start).is_at_most(b.plus(start)) == a.is_at_most(b)
}

pub proof fn signs_follow_order(a: Ratio, b: Ratio) {
  claim if a.top <= 0 and b.top >= 0 { a.is_at_most(b) }
  claim if a.is_at_most(b) and b.top <= 0 { a.top <= 0 }
  claim if a.is_at_most(b) and a.top >= 0 { b.top >= 0 }
  claim if b.top <= 0 and a.top >= 0 { b.is_at_most(a) }
}

pub proof fn subtracting_reverses_order(start: Ratio, a: Ratio, b: Ratio) {
  claim start.minus(b).is_at_most(start.minus(a)) == a.is_at_most(b)
}

// The order of f + p * x and y is the same when f and y change sides.
pub proof fn terms_change_sides(f: Ratio, p: Ratio, x: Ratio, y: Ratio) {
  claim y.is_at_most(f.plus(p.times(x))) == f.negated().is_at_most(y.negated().plus(x.times(p)))
  claim f.plus(p.times(x)).is_at_most(y) == y.negated().plus(x.times(p)).is_at_most(f.negated())
}

pub proof fn subtracting_keeps_order(a: Ratio, b: Ratio, amount: Ratio) {
  claim a.minus(amount).is_at_most(b.minus(amount)) == a.is_at_most(b)
}
