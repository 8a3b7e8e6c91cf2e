test "a rate is rounded to the nearest multiple" {
  expect nearest_multiple(Fraction(20, 7), Fraction(1, 100)) == Fraction(286, 100)
  expect nearest_multiple(Fraction(-20, 7), Fraction(1, 6)) == Fraction(-17, 6)
  expect nearest_multiple(Fraction(4), Fraction(7, 3)) == Fraction(14, 3)
  expect nearest_multiple(Fraction(14, 3), Fraction(7, 3)) == Fraction(14, 3)
  expect nearest_multiple(Fraction(-4), Fraction(10)) == Fraction(0)
}

test "halfway between two multiples, it takes the lower" {
  lower = each(-3..=3)
  expect nearest_multiple(Fraction(2 * lower + 1, 10), Fraction(1, 5)) == Fraction(lower, 5)
}

test "a rate may be more steps from zero than an Int can count" {
  huge = Fraction(Int.max_value())
  step = Fraction(1, Int.max_value())
  expect nearest_multiple(huge.add(step.mul(Fraction(1, 2))), step) == huge
  expect nearest_multiple(huge.add(step.mul(Fraction(2, 3))), step) == huge.add(step)
}
