// Exact fractions of any size. Two plans seldom tie at a round number, so rates and costs are never
// rounded.
import big { Integer }

// It's kept in lowest terms, so == compares values.
pub type Fraction { pub readonly numerator: Integer, pub readonly denominator: Integer }
  claim @denominator.value() > 0

Fraction is Equal

// Fraction(3) is 3, and Fraction(7, 2) is 7/2.
pub fn Fraction.new(numerator: Int, denominator: Int = 1) -> Fraction {
  require denominator != 0

  in_lowest_terms(Integer.from_int(numerator), Integer.from_int(denominator))
}

// Returns none if the denominator is zero.
pub fn Fraction.from_integers(numerator: Integer, denominator: Integer) -> Fraction? {
  if denominator.is_zero() { none } else { in_lowest_terms(numerator, denominator) }
}

pub fn Fraction.add(self, other: Fraction) -> Fraction {
  in_lowest_terms(
    @numerator.mul(other.denominator).add(other.numerator.mul(@denominator)),
    @denominator.mul(other.denominator),
  )
}

pub fn Fraction.sub(self, other: Fraction) -> Fraction {
  in_lowest_terms(
    @numerator.mul(other.denominator).sub(other.numerator.mul(@denominator)),
    @denominator.mul(other.denominator),
  )
}

pub fn Fraction.mul(self, other: Fraction) -> Fraction {
  in_lowest_terms(@numerator.mul(other.numerator), @denominator.mul(other.denominator))
}

// Returns none if the divisor is zero.
pub fn Fraction.div(self, divisor: Fraction) -> Fraction? {
  Fraction.from_integers(@numerator.mul(divisor.denominator), @denominator.mul(divisor.numerator))
}

// Returns -1, 0 or 1, as this fraction is less than, equal to or greater than the other.
pub fn Fraction.compare(self, other: Fraction) -> Int {
  @numerator.mul(other.denominator).compare(other.numerator.mul(@denominator))
}

pub fn Fraction.is_less_than(self, other: Fraction) -> Bool { @compare(other) < 0 }

fn in_lowest_terms(numerator: Integer, denominator: Integer) -> Fraction {
  // The factor takes the denominator's sign, so that dividing by it leaves that positive.
  common = numerator.magnitude.gcd(denominator.magnitude)
  factor = Integer.from_sign_and_magnitude(denominator.negative, common)
  Fraction {
    numerator: divide_exactly(numerator, factor),
    denominator: divide_exactly(denominator, factor),
  }
}

// big's gcd isn't proved, so this checks it.
fn divide_exactly(number: Integer, factor: Integer) -> Integer {
  division = number.div_rem_truncated(factor) else panic("a common factor isn't zero")
  if not division.remainder.is_zero() { panic("a common factor leaves no remainder") }
  division.quotient
}
