// Proves that a ratio has only one form in lowest terms. This file has no code that runs.

import ./prices { Shares }

// If a / b is c / d, dividing each by its greatest common divisor gives the same two numbers.
pub proof fn equal_ratios_reduce_alike(a: Shares, b: Shares, c: Shares, d: Shares) {
  require a * d == c * b

  claim a / a.gcd(b) == c / c.gcd(d) and b / a.gcd(b) == d / c.gcd(d)

  // Both ratios' divisors are the ones that Euclid's steps find.
  euclid_is_gcd(a, b)
  euclid_is_gcd(c, d)

  euclid_scales(a, b, c, d)
  quotients_agree(a, a.gcd(b), c, c.gcd(d))
  quotients_agree(b, a.gcd(b), d, c.gcd(d))
}

// The greatest common divisor by subtraction, which gives an induction something to follow.
spec fn euclid(a: Int, b: Int) -> Int {
  claim result >= 1
  decreases max(a + b, 0)

  if a < 1 or b < 1 { return 1 }
  if a == b { a } else if a > b { euclid(a - b, b) } else { euclid(a, b - a) }
}

// Each of the two divides the other.
proof fn euclid_is_gcd(a: Shares, b: Shares) {
  claim euclid(a, b) == a.gcd(b)

  euclid_divides(a, b, a.gcd(b))
}

proof fn euclid_divides(a: Int, b: Int, divisor: Int) {
  require a >= 1, b >= 1, divisor >= 1

  claim a % euclid(a, b) == 0 and b % euclid(a, b) == 0
  claim if a % divisor == 0 and b % divisor == 0 { euclid(a, b) % divisor == 0 }
  decreases a + b

  if a > b { euclid_divides(a - b, b, divisor) }
  if a < b { euclid_divides(a, b - a, divisor) }
}

// Equal ratios take the same steps, so their divisors are in the same proportion as they are.
proof fn euclid_scales(a: Int, b: Int, c: Int, d: Int) {
  require a >= 1, b >= 1, c >= 1, d >= 1, a * d == c * b

  claim a * euclid(c, d) == c * euclid(a, b) and b * euclid(c, d) == d * euclid(a, b)
  decreases a + b

  if a > b { euclid_scales(a - b, b, c - d, d) }
  if a < b { euclid_scales(a, b - a, c, d - c) }
}

proof fn quotients_agree(a: Int, b: Int, c: Int, d: Int) {
  require a >= 1, b >= 1, c >= 1, d >= 1, a % b == 0, a * d == c * b

  claim a / b == c / d
}
