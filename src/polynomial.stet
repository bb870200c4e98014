// Polynomials with whole coefficients, and the test for a cyclotomic factor.
//
// x^n - 1 is the product of one cyclotomic polynomial, written Φd, for each d that divides n. The
// roots of Φd are the roots of unity whose order is exactly d.
part proofs/polynomial

import ./primes { prime_factors }
import ./theory/arithmetic { divides }
import ./theory/cyclotomic { has_factor, remainder_at }
import ./theory/tiling { landings }

// The keys are exponents. A rhythm has few terms, even when its cycle is long.
pub type Polynomial { coefficients: Map<Int, Int> = Map() }

// Returns a coefficient of the remainder after dividing by x^order - 1.
spec fn Polynomial.at(self, order: Int, exponent: Int) -> Int {
  terms_at(@coefficients.entry_list(), order, exponent)
}

spec fn terms_at(terms: [MapEntry<Int, Int>], order: Int, exponent: Int) -> Int {
  terms.sum(term => if divides(order, exponent - term.key) { term.value } else { 0 })
}

// Says whether this is the sum of x^point over the points, as far as x^order - 1 can tell.
pub spec fn Polynomial.is_sum_of(self, points: [Int], order: Int) -> Bool {
  every exponent in 0..order { @at(order, exponent) == landings(points, order, exponent) }
}

// Returns the sum of x^exponent over the exponents.
pub fn Polynomial.new(exponents: [Int]) -> Polynomial {
  claim every order: Int { result.is_sum_of(exponents, order) }

  var sum = Polynomial {}
  for done, exponent in exponents {
    invariant every order: Int { sum.is_sum_of(exponents[..done], order) }

    sum.add_term(1, exponent)
  }

  sum
}

fn Polynomial.add_term(edit self, coefficient: Int, exponent: Int) {
  claim every order: Int {
    every other in 0..order {
      @at(order, other)
        == (old self).at(order, other)
          + if divides(order, other - exponent) { coefficient } else { 0 }
    }
  }

  claim every other: Int {
    @coefficients.has(other) == (other == exponent or (old @coefficients).has(other))
  }

  @coefficients.get_or_insert(exponent, 0) += coefficient
}

fn Polynomial.is_zero(self) -> Bool { @coefficients.all((_, coefficient) => coefficient == 0) }

// Multiplies by x^degree - 1.
fn Polynomial.times_binomial(self, degree: Int) -> Polynomial {
  claim every order: Int {
    every other in 0..order {
      result.at(order, other) == @at(order, other - degree) - @at(order, other)
    }
  }

  var product = Polynomial {}
  spec var done = 0
  for exponent, coefficient in @coefficients {
    spec terms = @coefficients.entry_list()[..done]

    invariant every order: Int {
      every other in 0..order {
        product.at(order, other)
          == terms_at(terms, order, other - degree) - terms_at(terms, order, other)
      }
    }

    spec done += 1
    product.add_term(coefficient, exponent + degree)
    product.add_term(-coefficient, exponent)
  }

  product
}

// Returns the remainder after dividing by x^degree - 1. Each step of that long division moves a
// term down by `degree`, so a term can take all its steps at once.
fn Polynomial.remainder_by_binomial(self, degree: Int) -> Polynomial {
  require degree >= 1
  claim every other in 0..degree { result.at(degree, other) == @at(degree, other) }
  claim every other, _ in result.coefficients { 0 <= other < degree }

  var remainder = Polynomial {}
  spec var done = 0
  for exponent, coefficient in @coefficients {
    spec terms = @coefficients.entry_list()[..done]

    invariant every other in 0..degree {
      remainder.at(degree, other) == terms_at(terms, degree, other)
    }

    spec done += 1
    proof wrapping_changes_nothing(exponent, degree)
    remainder.add_term(coefficient, exponent.floor_mod(degree))
  }

  remainder
}

// Says whether Φ(order) divides the polynomial.
//
// Between them, the binomials x^(order / p) - 1, for each prime p of the order, contain every
// factor of x^order - 1 except Φ(order). So once they're multiplied in, x^order - 1 divides the
// product exactly when Φ(order) was there already. Dividing by Φ(order) itself would take longer,
// and its coefficients can outgrow an Int.
pub fn Polynomial.has_cyclotomic_factor(self, order: Int) -> Bool {
  require order >= 1
  claim every points: List<Int> {
    if @is_sum_of(points, order) { result == has_factor(points, order) }
  }

  primes = prime_factors(order)
  var product = @remainder_by_binomial(order)
  for done, prime in primes {
    invariant every other, _ in product.coefficients { 0 <= other < order }
    invariant every points: List<Int> {
      if @is_sum_of(points, order) { is_product(product, points, order, primes[..done]) }
    }

    spec before = product
    product = product.times_binomial(order / prime).remainder_by_binomial(order)
    prove every points: List<Int> {
      if @is_sum_of(points, order) { is_product(product, points, order, primes[..done] + [prime]) }
    } by {
      one_more_binomial(before, product, points, order, primes[..done], prime)
    }
  }

  proof coefficients_are_stored(product, order)
  product.is_zero()
}
