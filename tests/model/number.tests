// The models' own fractions. They're never reduced, and share no arithmetic with the
// package, so that a slip in one isn't in the other.
import big { Integer }
import switchpoints { Fraction }

pub data Number { top: Integer, bottom: Integer } where bottom.sign() > 0

pub fn Number.new(top: Int, bottom: Int = 1) -> Number {
  Number { top: Integer.from_int(top), bottom: Integer.from_int(bottom) }
}

pub fn Number.from_fraction(fraction: Fraction) -> Number {
  Number { top: fraction.numerator, bottom: fraction.denominator }
}

pub fn Number.to_fraction(self) -> Fraction {
  Fraction.from_integers(@top, @bottom) else panic("the bottom isn't zero")
}

pub fn Number.plus(self, other: Number) -> Number {
  Number {
    top: @top.mul(other.bottom).add(other.top.mul(@bottom)),
    bottom: @bottom.mul(other.bottom),
  }
}

pub fn Number.minus(self, other: Number) -> Number {
  @plus(Number { top: other.top.neg(), bottom: other.bottom })
}

pub fn Number.times(self, other: Number) -> Number {
  Number { top: @top.mul(other.top), bottom: @bottom.mul(other.bottom) }
}

pub fn Number.over(self, positive: Number) -> Number {
  @times(Number { top: positive.bottom, bottom: positive.top })
}

pub fn Number.is_below(self, other: Number) -> Bool {
  @top.mul(other.bottom).compare(other.top.mul(@bottom)) < 0
}

pub fn Number.equals(self, other: Number) -> Bool {
  @top.mul(other.bottom) == other.top.mul(@bottom)
}

pub fn is_same(fraction: Fraction, number: Number) -> Bool {
  Number.from_fraction(fraction).equals(number)
}

pub fn in_order(numbers: [Number]) -> List<Number> {
  var sorted = copy numbers
  sorted.sort_with((a, b) => a.is_below(b))
  sorted
}
