test "a fraction is kept in lowest terms, with its sign on top" {
  expect Fraction(6, -4).numerator.to_int() == -3 and Fraction(6, -4).denominator.to_int() == 2
  expect Fraction(-6, -4) == Fraction(3, 2)
  expect Fraction(0, -7) == Fraction(0)
}

test "dividing by zero gives none" {
  expect Fraction(1).div(Fraction(0)) is none
  expect Fraction.from_integers(Integer.from_int(1), Integer.from_int(0)) is none
}

test "arithmetic agrees with the same sums in Ints" (a: i8, b: i8, c: i8, d: i8) {
  if b == 0 or d == 0 { return }
  left = Fraction(a, b)
  right = Fraction(c, d)
  expect left.add(right) == Fraction(Int(a) * d + Int(c) * b, Int(b) * d)
  expect left.sub(right) == Fraction(Int(a) * d - Int(c) * b, Int(b) * d)
  expect left.mul(right) == Fraction(Int(a) * c, Int(b) * d)
  if c != 0 { expect left.div(right) == Fraction(Int(a) * d, Int(b) * c) }
  expect left.is_less_than(right) == (F64(a) / F64(b) < F64(c) / F64(d))
  expect (left.compare(right) == 0) == (left == right)
}

test "nothing overflows" {
  huge = Fraction(Int.min_value(), -1)
  expect huge.sub(Fraction(1)) == Fraction(Int.max_value())
  expect huge.mul(huge).add(Fraction(1, 3)).sub(huge.mul(huge)) == Fraction(1, 3)
}
