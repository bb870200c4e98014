// Polynomials with whole coefficients, and the test for a cyclotomic factor.
//
// x^n - 1 is the product of one cyclotomic polynomial, written Φd, for each d that divides n. The
// roots of Φd are the roots of unity whose order is exactly d.
import ./primes { prime_factors }

// The keys are exponents. A rhythm has few terms, even when its cycle is long.
pub type Polynomial { coefficients: Map<Int, Int> = Map() }

// Returns the sum of x^exponent over the exponents.
pub fn Polynomial.new(exponents: [Int]) -> Polynomial {
  var sum = Polynomial {}
  for exponent in exponents { sum.add_term(1, exponent) }
  sum
}

fn Polynomial.add_term(edit self, coefficient: Int, exponent: Int) {
  @coefficients.get_or_insert(exponent, 0) += coefficient
}

fn Polynomial.is_zero(self) -> Bool { @coefficients.all((_, coefficient) => coefficient == 0) }

// Multiplies by x^degree - 1.
fn Polynomial.times_binomial(self, degree: Int) -> Polynomial {
  var product = Polynomial {}
  for exponent, coefficient in @coefficients {
    product.add_term(coefficient, exponent + degree)
    product.add_term(-coefficient, exponent)
  }

  product
}

// Returns the remainder after dividing by x^degree - 1. Each step of that long division moves a
// term down by `degree`, so a term can take all its steps at once.
fn Polynomial.remainder_by_binomial(self, degree: Int) -> Polynomial {
  var remainder = Polynomial {}
  for exponent, coefficient in @coefficients { remainder.add_term(coefficient, exponent % degree) }
  remainder
}

// Says whether Φ(order) divides the polynomial.
//
// Between them, the binomials x^(order / p) - 1, for each prime p of the order, contain every piece
// of x^order - 1 except Φ(order). So once they're multiplied in, x^order - 1 divides the product
// exactly when Φ(order) was there already. Dividing by Φ(order) itself would take longer, and its
// coefficients can outgrow an Int.
pub fn Polynomial.has_cyclotomic_factor(self, order: Int) -> Bool {
  require order >= 1

  var product = @remainder_by_binomial(order)
  for prime in prime_factors(order) {
    product = product.times_binomial(order / prime).remainder_by_binomial(order)
  }

  product.is_zero()
}
