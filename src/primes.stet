// Prime factors and divisors of a positive number.

// Returns each prime that divides the number once, in rising order.
pub fn prime_factors(number: Int) -> List<Int> {
  require number >= 1

  var primes = List<Int>(), rest = number, candidate = 2
  while candidate <= rest / candidate {
    if rest % candidate == 0 {
      primes.push(candidate)
      while rest % candidate == 0 { rest /= candidate }
    }

    candidate += 1
  }

  if rest > 1 { primes.push(rest) }
  primes
}

// Returns prime, prime^2, prime^3 and so on, for as long as they divide the number.
pub fn powers_dividing(prime: Int, number: Int) -> List<Int> {
  require prime >= 2, number >= 1

  var powers = List<Int>(), power = 1
  while number / power % prime == 0 {
    power *= prime
    powers.push(power)
  }

  powers
}

// Returns the divisors in rising order, from 1 to the number itself.
pub fn divisors(number: Int) -> List<Int> {
  var found: List<Int> = [1]
  for prime in prime_factors(number) {
    found += powers_dividing(prime, number).flat_map(power => found.map(divisor => divisor * power))
  }

  found.sorted()
}
