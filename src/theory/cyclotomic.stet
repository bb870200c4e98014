// What it means for a cyclotomic polynomial to divide the sum of x^point over some points.
import ./arithmetic { divides }
import ./primality { primes_of }
import ./tiling { landings }

// Take that sum, multiply it by x^(order / p) - 1 for each of these primes, and divide by
// x^order - 1. This returns a coefficient of the remainder.
pub spec fn remainder_at(points: [Int], order: Int, primes: [Int], exponent: Int) -> Int {
  decreases primes.size

  if primes.last() is some(prime) and prime >= 2 {
    earlier = primes[..primes.size - 1]
    remainder_at(points, order, earlier, exponent - order / prime)
      - remainder_at(points, order, earlier, exponent)
  } else {
    landings(points, order, exponent)
  }
}

// Says whether Φ(order) divides the sum. `Polynomial.has_cyclotomic_factor` explains why this is
// the textbook's meaning. No proof depends on that.
pub spec fn has_factor(points: [Int], order: Int) -> Bool {
  opaque

  every exponent in 0..order { remainder_at(points, order, primes_of(order), exponent) == 0 }
}

pub proof fn remainder_repeats(
  points: [Int],
  order: Int,
  primes: [Int],
  exponent: Int,
  other: Int,
) {
  require divides(order, exponent - other)
  decreases primes.size
  claim remainder_at(points, order, primes, exponent) == remainder_at(points, order, primes, other)

  if primes.last() is some(prime) and prime >= 2 {
    earlier = primes[..primes.size - 1]
    remainder_repeats(points, order, earlier, exponent - order / prime, other - order / prime)
    remainder_repeats(points, order, earlier, exponent, other)
  } else {
    tiling.landings_repeat(points, order, exponent, other)
  }
}
