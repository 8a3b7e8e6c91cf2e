import ./helpers { cost }

test "a cost is its fixed part, and its per-unit part times the rate" {
  expect cost((10, 3)).at(Fraction(1, 2)) == Fraction(23, 2)
  expect cost((10, 3)).excess_over(cost((17, 0)), Fraction(2)) == Fraction(-1)
}

test "the plan that uses less is cheaper above the tie, and neither is at the tie" {
  thirsty = cost((10, 3))
  frugal = cost((17, 0))
  expect thirsty.tie_with(frugal) == Fraction(7, 3)
  expect thirsty.is_cheaper_than(frugal, Fraction(2))
  expect frugal.is_cheaper_than(thirsty, Fraction(3))
  expect not thirsty.is_cheaper_than(frugal, Fraction(7, 3))
  expect not frugal.is_cheaper_than(thirsty, Fraction(7, 3))
}

test "two plans cost the same at their tie, unless they're parallel" (a: (Int, i8), b: (Int, i8)) {
  first = cost((a.0, a.1))
  second = cost((b.0, b.1))
  if first.tie_with(second) is some(rate) {
    expect first.at(rate) == second.at(rate)
  } else {
    expect a.1 == b.1
  }
}
