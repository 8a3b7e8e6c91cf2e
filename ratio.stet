// The rational numbers that claims are written in. Nothing here is compiled. They're never reduced,
// so each definition is the one from school.

pub spec data Ratio { top: Int, bottom: Int } where bottom > 0

pub spec fn Ratio.plus(self, other: Ratio) -> Ratio {
  Ratio { top: @top * other.bottom + other.top * @bottom, bottom: @bottom * other.bottom }
}

pub spec fn Ratio.minus(self, other: Ratio) -> Ratio {
  Ratio { top: @top * other.bottom - other.top * @bottom, bottom: @bottom * other.bottom }
}

pub spec fn Ratio.times(self, other: Ratio) -> Ratio {
  Ratio { top: @top * other.top, bottom: @bottom * other.bottom }
}

pub spec fn Ratio.is_at_most(self, other: Ratio) -> Bool {
  @top * other.bottom <= other.top * @bottom
}

pub spec fn Ratio.is_same_as(self, other: Ratio) -> Bool {
  @is_at_most(other) and other.is_at_most(self)
}

pub proof fn order_is_transitive(a: Ratio, b: Ratio, c: Ratio) {
  claim if a.is_at_most(b) and b.is_at_most(c) { a.is_at_most(c) }
}
