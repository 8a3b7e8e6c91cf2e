test "a fraction is kept in lowest terms, with its sign on top" {
  expect Fraction(6, -4).numerator.to_int() == -3 and Fraction(6, -4).denominator.to_int() == 2
  expect Fraction(-6, -4) == Fraction(3, 2)
  expect Fraction(0, -7) == Fraction(0)
}

test "dividing by zero gives none" {
  expect Fraction(1).div(Fraction(0)) is none
  expect Fraction.from_integers(Integer.from_int(1), Integer.from_int(0)) is none
}

test "arithmetic agrees with the same sums in Ints" (a: i8, b: i8, c: i8, d: i8) {
  if b == 0 or d == 0 { return }
  left = Fraction(a, b)
  right = Fraction(c, d)
  expect left.add(right) == Fraction(Int(a) * d + Int(c) * b, Int(b) * d)
  expect left.sub(right) == Fraction(Int(a) * d - Int(c) * b, Int(b) * d)
  expect left.mul(right) == Fraction(Int(a) * c, Int(b) * d)
  if c != 0 { expect left.div(right) == Fraction(Int(a) * d, Int(b) * c) }
  expect left.is_less_than(right) == (F64(a) / F64(b) < F64(c) / F64(d))
  expect (left.compare(right) == 0) == (left == right)
}

test "nothing overflows" {
  huge = Fraction(Int.min_value(), -1)
  expect huge.sub(Fraction(1)) == Fraction(Int.max_value())
  expect huge.mul(huge).add(Fraction(1, 3)).sub(huge.mul(huge)) == Fraction(1, 3)
}

type Usd = Decimal(2)

test "a decimal keeps its value" {
  price: Usd = -1.35
  expect Fraction.from_decimal(price) == Fraction(-27, 20)
}

type Whole = Decimal(0)
type Finest = Decimal(18)

test "a decimal with the fewest or the most places keeps its value" (units: Int) {
  expect Fraction.from_decimal(Whole.units(units)) == Fraction(units)
  expect Fraction.from_decimal(Finest.units(units)) == Fraction(units, 1_000_000_000_000_000_000)
}

test "any decimal is read and written as std writes it" (price: Usd, fine: Finest) {
  expect Fraction.parse("{price}") == Fraction.from_decimal(price)
  expect Fraction.parse("{fine}") == Fraction.from_decimal(fine)
  expect Fraction.from_decimal(fine).to_fixed(18) == "{fine}"
}

test "rounding agrees with std's" (numerator: i32, denominator: u8) {
  for bottom in [Int(denominator) + 1, 200] {
    rounded = Usd.from_ratio(numerator, bottom, :half_even) else panic("it's small")
    expect Fraction(numerator, bottom).to_fixed(2) == "{rounded}"
  }
}

test "a float gives its exact value" {
  expect Fraction.from_float(-0.375) == Fraction(-3, 8)
  expect Fraction.from_float(0.1) == Fraction(3_602_879_701_896_397, 1 << 55)
  expect Fraction.from_float(each(F64.infinity(), -F64.infinity(), 0.0 / 0.0)) is none
}

test "any finite float comes back unchanged" (bits: u64) {
  number = F64.from_bits(bits)
  if number.is_finite() { expect Fraction.from_float(number)?.to_float() == number }
}

test "the largest and smallest floats come back unchanged" {
  number = each(F64.max_value(), -F64.max_value(), F64.from_bits(1), 0.0)
  expect Fraction.from_float(number)?.to_float() == number
}

test "whole numbers, decimals and fractions are read" {
  expect Fraction.parse("+3") == Fraction(3)
  expect Fraction.parse("-0.05") == Fraction(-1, 20)
  expect Fraction.parse("-.5") == Fraction(-1, 2)
  expect Fraction.parse("2.") == Fraction(2)
  expect Fraction.parse("-14/4") == Fraction(-7, 2)
}

test "text that isn't a whole number, a decimal or a fraction is refused" {
  text = each("", ".", "-", ".-5", "1.2.3", "1/0", "1/-2", "1/", "1.5/2", "1/2/3", "1e3", " 1")
  expect Fraction.parse(text) is none
  expect Fraction.parse("1.234", max_digits: 3) is none
}

test "a number of more than 5,000 digits is only read with a larger limit" {
  (most, too_many) = ("9".repeat(5_000), "9".repeat(5_001))
  expect Fraction.parse(most)?.text() == most
  expect Fraction.parse(too_many) is none and Fraction.parse("1/{too_many}") is none
  expect Fraction.parse(too_many, max_digits: 5_001)?.text() == too_many
}

test "a fraction reads back from its text" (numerator: Int, denominator: Int) {
  if denominator == 0 { return }
  fraction = Fraction(numerator, denominator)
  expect Fraction.parse("{fraction}") == fraction
}

test "a fraction is written exactly, or rounded when that's asked for" {
  expect "{Fraction(-14, 4)} {Fraction(8, 2)}" == "-7/2 4"
  expect Fraction(2, 3).to_fixed(2) == "0.67"
  expect Fraction(-1, 8).to_fixed(2) == "-0.12"
  expect Fraction(-1, 1000).to_fixed(2) == "0.00"
  expect Fraction(247, 2).to_fixed(0) == "124"
}
