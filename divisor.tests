test "the greatest common divisor agrees with big's" (
  a: List<u64>,
  b: List<u64>,
  common: List<u64>,
) {
  factor = Nat.from_limbs(common).add(Nat.from_u64(1))
  first = Nat.from_limbs(a).mul(factor)
  second = Nat.from_limbs(b).mul(factor)
  expect greatest_common(first, second) == first.gcd(second)
}

fn near_a_limit() -> Nat {
  power = Integer.from_int(1).shl(each(0, 32, 62, 63, 64, 128))
  power.add_int(each(-1, 0, 1)).magnitude
}

test "the greatest common divisor is right at zero, and where numbers stop fitting in an Int" {
  first = near_a_limit()
  second = near_a_limit()
  expect greatest_common(first, second) == first.gcd(second)
}

test "a common factor of neighboring Fibonacci numbers is found, though it takes the most steps" {
  factor = Nat.from_u64(7).pow(40)
  var a = copy factor, b = copy factor
  for _ in 0..2_000 { (a, b) = (a.add(b), a) }
  expect greatest_common(a, b) == factor and greatest_common(b, a) == factor
}
