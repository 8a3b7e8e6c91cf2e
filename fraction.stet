// Fractions of any size. Two plans seldom tie at a round number, so arithmetic on them is exact. A
// survey may round the rate that it asks about, which multiple.stet does.
import big { Integer, Nat }
import ./divisor { are_coprime, greatest_common }
import ./ratio { Ratio }

const mantissa_bits = 53

// It's kept in lowest terms, so == compares values.
pub type Fraction { pub readonly numerator: Integer, pub readonly denominator: Integer }
  claim @denominator.value() > 0
  claim are_coprime(@numerator.magnitude.value(), @denominator.magnitude.value())

Fraction is Equal

pub Fraction is Shown {
  fn text(self) -> Text {
    if @denominator.to_int() == 1 { "{@numerator}" } else { "{@numerator}/{@denominator}" }
  }
}

pub spec fn Fraction.value(self) -> Ratio {
  Ratio { top: @numerator.value(), bottom: @denominator.value() }
}

pub spec fn Fraction.is_at_most(self, other: Fraction) -> Bool {
  @value().is_at_most(other.value())
}

pub spec fn Fraction.is_same_as(self, other: Fraction) -> Bool {
  @value().is_same_as(other.value())
}

pub spec fn Fraction.is_between(self, low: Fraction, high: Fraction) -> Bool {
  low.is_at_most(self) and @is_at_most(high)
}

internal spec fn Fraction.is_on_the_way(self, from: Fraction, to: Fraction) -> Bool {
  @is_between(from, to) or @is_between(to, from)
}

// Two fractions are == exactly when they're the same number.
pub proof fn equality_is_by_value(a: Fraction, b: Fraction) {
  claim (a == b) == a.is_same_as(b)

  a.numerator.equals_by_value(b.numerator)
  a.denominator.equals_by_value(b.denominator)
  if a.is_same_as(b) {
    divisor.lowest_terms_are_unique(
      a.numerator.magnitude.value(),
      a.denominator.value(),
      b.numerator.magnitude.value(),
      b.denominator.value(),
    )
  }
}

// Fraction(3) is 3, and Fraction(7, 2) is 7/2.
pub fn Fraction.new(numerator: Int, denominator: Int = 1) -> Fraction {
  require denominator != 0
  claim result.numerator.value() * denominator == numerator * result.denominator.value()

  in_lowest_terms(Integer.from_int(numerator), Integer.from_int(denominator))
}

// Returns none if the denominator is zero.
pub fn Fraction.from_integers(numerator: Integer, denominator: Integer) -> Fraction? {
  claim (result is none) == (denominator.value() == 0)
  claim if result is some(made) {
    made.numerator.value() * denominator.value() == numerator.value() * made.denominator.value()
  }

  if denominator.is_zero() { none } else { in_lowest_terms(numerator, denominator) }
}

pub fn Fraction.from_decimal<D: Decimal>(amount: D) -> Fraction {
  Fraction(amount.units, 10.pow(D.places))
}

// Returns the float's exact value, so 0.1 doesn't give 1/10. Returns none for an infinity or NaN.
pub fn Fraction.from_float(number: F64) -> Fraction? {
  (mantissa, exponent) = number.frexp()
  whole = try Integer.from_float(mantissa * F64(1 << mantissa_bits))
  shift = exponent - mantissa_bits
  in_lowest_terms(whole.shl(max(shift, 0)), Integer.from_int(1).shl(max(-shift, 0)))
}

// Reads a whole number, a decimal or a fraction, such as "3", "-1.35" or "7/2". Returns none for
// anything else, and for a number of more than `max_digits` digits, which would be slow to read.
// That's 5,000 by default, and a fraction that a search returned can have more.
pub fn Fraction.parse(text: Str, max_digits: Size = big.max_decimal_digits) -> Fraction? {
  if text.cut('/') is (top, some(bottom)) {
    numerator = try Integer.parse_decimal(top, max_digits)
    denominator = try Nat.parse_decimal(bottom, max_digits)
    return Fraction.from_integers(numerator, denominator.to_integer())
  }

  (whole, after_point) = text.cut('.')
  places = after_point else ""
  if not places.bytes.all(byte => byte.is_digit()) { return none }
  digits = try Integer.parse_decimal("{whole}{places}", max_digits)
  in_lowest_terms(digits, Integer.from_int(10).pow(places.size))
}

// Returns the nearest float, or none if that would be infinite.
pub fn Fraction.to_float(self) -> F64? { @numerator.divide_to_float(@denominator) }

// Writes a decimal with this many places. A half is rounded to the even digit.
pub fn Fraction.to_fixed(self, places: Size) -> Text {
  scaled = @numerator.mul(Integer.from_int(10).pow(places))
  units = scaled.div_rounded(@denominator, :half_even) else panic("a denominator isn't zero")
  sign = if units.negative { "-" } else { "" }
  digits = units.magnitude.decimal().pad_start(places + 1, '0')
  point = digits.size - places
  if places == 0 { "{sign}{digits}" } else { "{sign}{digits[..point]}.{digits[point..]}" }
}

pub fn Fraction.add(self, other: Fraction) -> Fraction {
  claim result.value().is_same_as(@value().plus(other.value()))

  in_lowest_terms(
    @numerator.mul(other.denominator).add(other.numerator.mul(@denominator)),
    @denominator.mul(other.denominator),
  )
}

pub fn Fraction.sub(self, other: Fraction) -> Fraction {
  claim result.value().is_same_as(@value().minus(other.value()))

  in_lowest_terms(
    @numerator.mul(other.denominator).sub(other.numerator.mul(@denominator)),
    @denominator.mul(other.denominator),
  )
}

pub fn Fraction.mul(self, other: Fraction) -> Fraction {
  claim result.value().is_same_as(@value().times(other.value()))

  in_lowest_terms(@numerator.mul(other.numerator), @denominator.mul(other.denominator))
}

// Returns none if the divisor is zero.
pub fn Fraction.div(self, divisor: Fraction) -> Fraction? {
  claim (result is none) == (divisor.numerator.value() == 0)
  claim if result is some(quotient) { quotient.value().times(divisor.value()).is_same_as(@value()) }

  Fraction.from_integers(@numerator.mul(divisor.denominator), @denominator.mul(divisor.numerator))
}

// Returns -1, 0 or 1, as this fraction is less than, equal to or greater than the other.
pub fn Fraction.compare(self, other: Fraction) -> Int {
  claim -1 <= result <= 1
  claim (result <= 0) == @value().is_at_most(other.value())
  claim (result >= 0) == other.value().is_at_most(@value())

  @numerator.mul(other.denominator).compare(other.numerator.mul(@denominator))
}

pub fn Fraction.is_less_than(self, other: Fraction) -> Bool {
  claim result == not other.value().is_at_most(@value())

  @compare(other) < 0
}

fn in_lowest_terms(take numerator: Integer, take denominator: Integer) -> Fraction {
  require not denominator.is_zero()
  claim result.numerator.value() * denominator.value()
    == numerator.value() * result.denominator.value()

  common = greatest_common(numerator.magnitude, denominator.magnitude)
  proof divisor.quotients_are_coprime(numerator.magnitude.value(), denominator.magnitude.value())
  if common.to_u64() == 1 and not denominator.negative {
    return Fraction { numerator, denominator }
  }

  // The factor takes the denominator's sign, so that dividing by it leaves that positive.
  factor = Integer.from_sign_and_magnitude(denominator.negative, common)
  Fraction {
    numerator: divide_exactly(numerator, factor),
    denominator: divide_exactly(denominator, factor),
  }
}

fn divide_exactly(number: Integer, factor: Integer) -> Integer {
  proved require factor.value() != 0 and number.magnitude.value() % factor.magnitude.value() == 0
  claim result.value() * factor.value() == number.value()

  division = number.magnitude.div_rem(factor.magnitude) else panic("a common factor isn't zero")
  Integer.from_sign_and_magnitude(number.negative != factor.negative, division.quotient)
}
