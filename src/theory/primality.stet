// Primes, and numbers that have none in common.
import ./arithmetic {
  divides, divides_both_or_neither, divides_is_transitive, divides_multiple, divides_product,
  common_factor_cancels,
}

pub spec fn is_prime(number: Int) -> Bool {
  opaque

  claim if result { number >= 2 }

  number >= 2 and every divisor in 2..number { not divides(divisor, number) }
}

pub spec fn is_prime_factor(prime: Int, number: Int) -> Bool {
  is_prime(prime) and divides(prime, number)
}

// Returns the number's prime factors that are below the limit, in rising order.
pub spec fn primes_below(limit: Int, number: Int) -> List<Int> {
  range_list(0, limit).filter(prime => is_prime_factor(prime, number))
}

pub spec fn primes_of(number: Int) -> List<Int> {
  opaque

  claim every prime in result { is_prime_factor(prime, number) }
  claim every prime in 2..=number {
    if is_prime_factor(prime, number) { result.has(prime) }
  }

  claim every i in 0..result.size {
    every j in 0..i { result[j] < result[i] }
  }

  primes_below(number + 1, number)
}

pub spec fn is_coprime(a: Int, b: Int) -> Bool {
  a >= 1
    and b >= 1
    and every prime in 2..=a { not (is_prime_factor(prime, a) and divides(prime, b)) }
}

// Returns how many times the prime divides the number.
pub spec fn multiplicity(prime: Int, number: Int) -> Int {
  decreases number
  claim result >= 0

  if prime >= 2 and number >= 1 and divides(prime, number) {
    1 + multiplicity(prime, number / prime)
  } else {
    0
  }
}

pub spec fn some_prime_of(number: Int) -> Int {
  opaque

  decreases number
  claim if number >= 2 { is_prime_factor(result, number) }

  unfold is_prime(number)
  at = range_list(2, number).find_where(divisor => divides(divisor, number)) else {
    prove every divisor in 2..number { not divides(divisor, number) } by {
      prove range_list(2, number)[divisor - 2] == divisor
    }

    unfold divides(number, number)
    return number
  }

  prime = some_prime_of(at + 2)
  proof divides_is_transitive(prime, at + 2, number)
  prime
}

pub proof fn prime_has_no_other_divisor(prime: Int, divisor: Int) {
  require is_prime(prime)
  claim divides(divisor, prime) == (divisor == 1 or divisor == prime)
}

// The greatest common divisor of a and b, which is a * of_first + b * of_second.
pub spec data Bezout { divisor: Int, of_first: Int, of_second: Int }

pub spec fn bezout(a: Int, b: Int) -> Bezout {
  opaque

  require a >= 1, b >= 0
  decreases b
  claim result.divisor == a * result.of_first + b * result.of_second
  claim divides(result.divisor, a) and divides(result.divisor, b)

  if b == 0 {
    proof divides_multiple(a, 1, a)
    proof divides_multiple(a, 0, 0)
    return Bezout { divisor: a, of_first: 1, of_second: 0 }
  }

  next = bezout(b, a % b)
  proof divides_product(next.divisor, b, a / b)
  proof divides_both_or_neither(next.divisor, a, a % b)
  Bezout { ..next, of_first: next.of_second, of_second: next.of_first - a / b * next.of_second }
}

// This is Euclid's lemma.
pub proof fn prime_divides_a_factor(prime: Int, a: Int, b: Int) {
  require is_prime(prime), a >= 0
  claim divides(prime, a * b) == (divides(prime, a) or divides(prime, b))

  if divides(prime, a * b) and not divides(prime, a) {
    common = bezout(prime, a)
    prime_has_no_other_divisor(prime, common.divisor)
    divides_multiple(prime, common.of_first * b + a * b / prime * common.of_second, b)
  }
}

pub proof fn power_divides(prime: Int, exponent: Int, number: Int) {
  require prime >= 2, exponent >= 0, number >= 1
  decreases exponent
  claim divides(prime.power(exponent), number) == (exponent <= multiplicity(prime, number))

  if exponent > 0 and divides(prime, number) {
    power_divides(prime, exponent - 1, number / prime)
    common_factor_cancels(prime, prime.power(exponent - 1), number / prime)
  }
}

pub proof fn multiplicities_add(prime: Int, a: Int, b: Int) {
  require is_prime(prime), a >= 1, b >= 1
  decreases a + b
  claim multiplicity(prime, a * b) == multiplicity(prime, a) + multiplicity(prime, b)

  prime_divides_a_factor(prime, a, b)
  if divides(prime, a) {
    divides_multiple(prime, a / prime * b, a * b)
    multiplicities_add(prime, a / prime, b)
  } else if divides(prime, b) {
    multiplicities_add(prime, a, b / prime)
  }
}

pub proof fn power_has_one_prime(prime: Int, exponent: Int, other: Int) {
  require is_prime(prime), exponent >= 0
  decreases exponent
  claim is_prime_factor(other, prime.power(exponent)) == (other == prime and exponent > 0)

  if exponent > 0 and is_prime(other) {
    power_has_one_prime(prime, exponent - 1, other)
    prime_divides_a_factor(other, prime, prime.power(exponent - 1))
  }
}

pub proof fn power_has_no_new_prime(base: Int, exponent: Int, prime: Int) {
  require base >= 0, is_prime(prime), not divides(prime, base)
  decreases exponent
  claim not divides(prime, base.power(exponent))

  if exponent > 0 {
    power_has_no_new_prime(base, exponent - 1, prime)
    prime_divides_a_factor(prime, base, base.power(exponent - 1))
  }
}
