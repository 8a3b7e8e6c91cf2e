// Lemmas on greatest common divisors.
part of divisor

pub proof fn quotients_are_coprime(a: Int, b: Int) {
  spec common = gcd(a, b)

  require a >= 0, b > 0

  claim common > 0 and a % common == 0 and b % common == 0
  claim common > 0 and are_coprime(a / common, b / common)

  gcd_divides(a, b)
  gcd_scales(a / common, b / common, common)
}

pub proof fn lowest_terms_are_unique(a: Int, b: Int, c: Int, d: Int) {
  require a >= 0, b > 0, c >= 0, d > 0
  require are_coprime(a, b), are_coprime(c, d), a * d == c * b
  claim a == c and b == d

  // Both b and d are the gcd of a d and b d.
  gcd_scales(a, b, d)
  gcd_scales(c, d, b)
}

proof fn gcd_divides(a: Int, b: Int) {
  require a >= 0, b >= 0
  decreases b
  claim 0 <= gcd(a, b) <= max(a, b)
  claim if a > 0 or b > 0 { gcd(a, b) > 0 and a % gcd(a, b) == 0 and b % gcd(a, b) == 0 }

  if b > 0 { gcd_divides(b, a % b) }
}

proof fn gcd_scales(a: Int, b: Int, factor: Int) {
  require a >= 0, b >= 0, factor > 0
  decreases b
  claim gcd(a * factor, b * factor) == gcd(a, b) * factor

  if b > 0 { gcd_scales(b, a % b, factor) }
}

proof fn gcd_is_greatest(a: Int, b: Int, d: Int) {
  require a >= 0, b >= 0, a > 0 or b > 0, d > 0, a % d == 0, b % d == 0
  claim d <= gcd(a, b)

  gcd_scales(a / d, b / d, d)
}

// This is how std describes the gcd of two Ints.
proof fn greatest_is_gcd(a: Int, b: Int, common: Int) {
  require 0 <= a <= Int.max_value(), 0 <= b <= Int.max_value(), a > 0 or b > 0
  require common > 0, a % common == 0, b % common == 0
  require every d: Int {
    if d > 0 and a % d == 0 and b % d == 0 { common % d == 0 }
  }

  claim common == gcd(a, b)

  gcd_divides(a, b)
  gcd_is_greatest(a, b, common)
}

// Each pair is made of multiples of the other, so they have the same common divisors.
proof fn steps_keep_gcd(steps: EuclidSteps, a: Int, b: Int) {
  spec x = a * steps.s - b * steps.q
  spec y = b * steps.p - a * steps.r

  require a >= 0, b >= 0

  claim gcd(max(x, -x), max(y, -y)) == gcd(a, b)

  EuclidSteps { p, q, r, s } = steps
  turn = p * s - q * r
  i = if x < 0 { -1 } else { 1 }
  j = if y < 0 { -1 } else { 1 }
  prove x * p + y * q == a * turn and x * r + y * s == b * turn
  if a > 0 or b > 0 {
    prove x != 0 or y != 0
    combinations_keep_divisor(a, b, max(x, -x), max(y, -y), s * i, -q * i, -r * j, p * j)
    combinations_keep_divisor(
      max(x, -x),
      max(y, -y),
      a,
      b,
      p * i * turn,
      q * j * turn,
      r * i * turn,
      s * j * turn,
    )
  }
}

proof fn combinations_keep_divisor(a: Int, b: Int, x: Int, y: Int, k: Int, l: Int, m: Int, n: Int) {
  require a >= 0, b >= 0, x >= 0, y >= 0, x > 0 or y > 0
  require x == a * k + b * l, y == a * m + b * n
  claim gcd(a, b) <= gcd(x, y)

  gcd_divides(a, b)
  gcd_is_greatest(x, y, gcd(a, b))
}

proof fn shifted_number_fits(number: Int, bits: Int, shift: Int) {
  require 0 <= shift, 0 <= bits <= leading_bits + shift, 0 <= number < big.power(2, bits)
  claim number / big.power(2, shift) < 1 << leading_bits

  big.power_of_two_is_monotonic(bits, leading_bits + shift)
  big.exponents_add(2, leading_bits, shift)
}
