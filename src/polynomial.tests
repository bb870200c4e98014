import ./model { cyclotomic, exact_quotient }

fn from_coefficients(coefficients: [Int]) -> Polynomial {
  var polynomial = Polynomial {}
  for exponent, coefficient in coefficients { polynomial.add_term(coefficient, exponent) }
  polynomial
}

expect cyclotomic(12) == [1, 0, -1, 0, 1]
expect cyclotomic(105)[7] == -2

test "the test for a factor agrees with long division, for every rhythm within 12 beats" {
  for order in 1..=20 {
    divisor = cyclotomic(order)
    for pattern in 1..(1 << 12) {
      coefficients = List.filled_by(12, beat => (pattern >> beat) & 1)
      expect from_coefficients(coefficients).has_cyclotomic_factor(order)
        == (exact_quotient(coefficients, divisor) is not none)
    }
  }
}

test "a cyclotomic polynomial has no cyclotomic factor but itself" {
  order = each(30, 36, 72, 105, 210)
  polynomial = from_coefficients(cyclotomic(order))
  for other in 1..=210 {
    expect polynomial.has_cyclotomic_factor(other) == (other == order)
  }
}

expect Polynomial([0, 1 << 47]).has_cyclotomic_factor(1 << 48)
expect not Polynomial([0, 1 << 47]).has_cyclotomic_factor(1 << 47)
