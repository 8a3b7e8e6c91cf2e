// The greatest common divisor of two numbers of any size, by Lehmer's method. big has one too, but
// it isn't proved, and `==` on fractions depends on it.

part proofs/divisor

import big { Integer, Nat }

const leading_bits = 62

// Euclid's steps on the leading bits only follow the whole numbers' until half of them are used up.
const least_reliable = 1 << 32

// Euclid's definition, which the claims are written in.
pub spec fn gcd(a: Int, b: Int) -> Int {
  decreases max(b, 0)

  if a < 0 or b <= 0 { a } else { gcd(b, a % b) }
}

pub spec fn are_coprime(a: Int, b: Int) -> Bool {
  opaque
  gcd(a, b) == 1
}

pub fn greatest_common(first: Nat, second: Nat) -> Nat {
  claim result.value() == gcd(first.value(), second.value())

  if as_int(first) is some(x) and as_int(second) is some(y) { return small_gcd(x, y) }

  var a = first.to_integer(), b = second.to_integer()
  loop {
    invariant gcd(a.value(), b.value()) == gcd(first.value(), second.value())
    decreases b.magnitude.value()

    if as_int(a.magnitude) is some(x) and as_int(b.magnitude) is some(y) { return small_gcd(x, y) }

    // The steps are only a guess, but any steps keep the divisor. So they're taken if they help.
    (next_a, next_b) = leading_steps(a.magnitude, b.magnitude).apply(a, b)
    if next_b.compare(b) < 0 {
      (a, b) = (next_a, next_b)
    } else {
      division = a.magnitude.div_rem(b.magnitude) else return a.magnitude
      (a, b) = (b, division.remainder.to_integer())
    }
  }
}

fn as_int(number: Nat) -> Int? {
  claim (result is none) == (number.value() > Int.max_value())
  claim if result is some(small) { small == number.value() }

  Int.of(try number.to_u64())
}

fn small_gcd(a: Int, b: Int) -> Nat {
  require a >= 0, b >= 0
  claim result.value() == gcd(a, b)

  common = a.gcd(b)
  proof if a != 0 or b != 0 { greatest_is_gcd(a, b, common) }
  Nat.from_u64(u64(common))
}

// Several of Euclid's steps at once. They lead from (p x + q y, r x + s y) to (x, y).
type EuclidSteps { p: Int, q: Int, r: Int, s: Int }
  claim @p * @s - @q * @r == 1 or @p * @s - @q * @r == -1

fn EuclidSteps.apply(self, a: Integer, b: Integer) -> (Integer, Integer) {
  proved require a.value() >= 0 and b.value() >= 0
  claim not result.0.negative and not result.1.negative
  claim gcd(result.0.value(), result.1.value()) == gcd(a.value(), b.value())

  proof steps_keep_gcd(self, a.value(), b.value())
  (a.mul_int(@s).sub(b.mul_int(@q)).abs(), b.mul_int(@p).sub(a.mul_int(@r)).abs())
}

// Runs Euclid's algorithm on just the leading bits, which needs no big arithmetic.
fn leading_steps(a: Nat, b: Nat) -> EuclidSteps {
  shift = max(max(a.bit_length(), b.bit_length()) - leading_bits, 0)
  top_a = bits_above(a, shift)
  top_b = bits_above(b, shift)

  var x = top_a, y = top_b
  var p = 1, q = 0, r = 0, s = 1
  while y >= least_reliable {
    invariant p * s - q * r == 1 or p * s - q * r == -1
    invariant p >= 0 and q >= 0 and r >= 0 and s >= 0 and x >= 0 and y >= 0
    invariant top_a == p * x + q * y and top_b == r * x + s * y
    decreases y

    quotient = x / y
    (p, q) = (p * quotient + q, p)
    (r, s) = (r * quotient + s, r)
    (x, y) = (y, x % y)
  }

  EuclidSteps { p, q, r, s }
}

fn bits_above(number: Nat, shift: Size) -> Int {
  // Calling `bit_length` here would keep an importer's guards from relying on the package's claims.
  proved require big.bit_size(number.value()) <= leading_bits + shift
  claim result >= 0
  claim never panics

  proof shifted_number_fits(number.value(), number.bit_length(), shift)
  as_int(number.shr(shift)) else panic("the leading bits fit in an Int")
}
