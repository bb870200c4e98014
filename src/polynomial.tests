// The model is schoolbook long division, on lists of coefficients with the constant first. It
// returns none if there's a remainder. The divisor's leading coefficient has to be 1.
fn exact_quotient(dividend: [Int], divisor: [Int]) -> List<Int>? {
  var rest = copy dividend, quotient = List<Int>()
  while rest.size >= divisor.size {
    shift = rest.size - divisor.size
    leading = rest[rest.size - 1]
    for i, coefficient in divisor { rest[shift + i] -= leading * coefficient }
    rest.truncate(rest.size - 1)
    quotient.push(leading)
  }

  if rest.all(coefficient => coefficient == 0) { quotient.reversed() } else { none }
}

// Φ(order) is what's left of x^order - 1 once the pieces of lower order are divided out.
fn cyclotomic(order: Int) -> List<Int> {
  var rest = List.filled(order + 1, 0)
  rest[0] = -1
  rest[order] = 1
  for lower in 1..order {
    if order % lower != 0 { continue }
    rest = exact_quotient(rest, cyclotomic(lower)) else panic("a piece divides x^order - 1")
  }

  rest
}

fn from_coefficients(coefficients: [Int]) -> Polynomial {
  var polynomial = Polynomial {}
  for exponent, coefficient in coefficients { polynomial.add_term(coefficient, exponent) }
  polynomial
}

expect cyclotomic(12) == [1, 0, -1, 0, 1]
expect cyclotomic(105)[7] == -2

test "agrees with long division, for every rhythm within 12 beats" {
  for order in 1..=20 {
    divisor = cyclotomic(order)
    for pattern in 1..(1 << 12) {
      coefficients = List.filled_by(12, beat => (pattern >> beat) & 1)
      expect from_coefficients(coefficients).has_cyclotomic_factor(order)
        == (exact_quotient(coefficients, divisor) is not none)
    }
  }
}

test "a cyclotomic polynomial has no cyclotomic factor but itself" {
  order = each(30, 36, 72, 105, 210)
  polynomial = from_coefficients(cyclotomic(order))
  for other in 1..=210 {
    expect polynomial.has_cyclotomic_factor(other) == (other == order)
  }
}

expect Polynomial([0, 1 << 47]).has_cyclotomic_factor(1 << 48)
expect not Polynomial([0, 1 << 47]).has_cyclotomic_factor(1 << 47)
