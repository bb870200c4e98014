// The Map of coefficients holds the remainder that src/theory/cyclotomic.stet defines.
part of polynomial

spec fn is_product(product: Polynomial, points: [Int], order: Int, primes: [Int]) -> Bool {
  every exponent in 0..order {
    product.at(order, exponent) == remainder_at(points, order, primes, exponent)
  }
}

proof fn one_more_binomial(
  before: Polynomial,
  after: Polynomial,
  points: [Int],
  order: Int,
  primes: [Int],
  prime: Int,
) {
  require order >= 1, prime >= 2, is_product(before, points, order, primes)
  require every exponent in 0..order {
    after.at(order, exponent)
      == before.at(order, exponent - order / prime) - before.at(order, exponent)
  }

  claim is_product(after, points, order, primes + [prime])

  prove every exponent in 0..order {
    before.at(order, exponent - order / prime)
      == remainder_at(points, order, primes, exponent - order / prime)
  } by {
    lower = exponent - order / prime
    wrapped = lower.floor_mod(order)
    cyclotomic.remainder_repeats(points, order, primes, lower, wrapped)
    terms_repeat(before.coefficients.entry_list(), order, lower, wrapped)
  }
}

proof fn terms_repeat(terms: [MapEntry<Int, Int>], order: Int, exponent: Int, other: Int) {
  require divides(order, exponent - other)
  claim terms_at(terms, order, exponent) == terms_at(terms, order, other)

  prove every term in terms {
    divides(order, exponent - term.key) == divides(order, other - term.key)
  }
}

proof fn coefficients_are_stored(remainder: Polynomial, order: Int) {
  require every exponent, _ in remainder.coefficients { 0 <= exponent < order }
  claim every exponent in 0..order {
    remainder.at(order, exponent) == (remainder.coefficients.get(exponent) else 0)
  }
}

proof fn wrapping_changes_nothing(exponent: Int, degree: Int) {
  require degree >= 1
  claim every other in 0..degree {
    divides(degree, other - exponent.floor_mod(degree)) == divides(degree, other - exponent)
  }
}
