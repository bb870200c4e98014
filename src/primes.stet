// Prime factors and divisors of a positive number.
part proofs/primes

import ./theory/arithmetic { divides }
import ./theory/primality { is_prime, is_prime_factor, multiplicity, primes_below, primes_of }

// Returns each prime that divides the number once, in rising order.
pub fn prime_factors(number: Int) -> List<Int> {
  require number >= 1
  claim result == primes_of(number)

  var primes = List<Int>(), rest = number, candidate = 2
  while candidate <= rest / candidate {
    invariant is_left(rest, candidate, number) and primes == primes_below(candidate, number)

    proof candidate_is_done(rest, candidate, number)
    if rest % candidate == 0 {
      primes.push(candidate)
      spec left = without_factor(rest, candidate)
      while rest % candidate == 0 {
        invariant 1 <= rest <= number and without_factor(rest, candidate) == left

        rest /= candidate
      }
    }

    candidate += 1
  }

  proof one_prime_is_left(rest, candidate, number, number + 1)
  if rest > 1 { primes.push(rest) }
  primes
}

// Returns prime, prime^2, prime^3 and so on, for as long as they divide the number.
pub fn powers_dividing(prime: Int, number: Int) -> List<Int> {
  require prime >= 2, number >= 1
  claim result.size == multiplicity(prime, number)
  claim every i in 0..result.size { result[i] == prime.power(i + 1) }
  claim every each in result { each > 1 and divides(each, number) }

  var powers = List<Int>(), power = 1
  while number / power % prime == 0 {
    invariant power == prime.power(powers.size) and divides(power, number)
    invariant powers.size + multiplicity(prime, number / power) == multiplicity(prime, number)

    proof arithmetic.divides_multiple(power * prime, number / power / prime, number)
    power *= prime
    powers.push(power)
  }

  powers
}

// Returns the divisors in rising order, from 1 to the number itself.
pub fn divisors(number: Int) -> List<Int> {
  require number >= 1
  claim every divisor: Int { result.has(divisor) == divides(divisor, number) } by {
    is_made_of_all_primes(divisor, number)
  }

  claim result.is_sorted()

  primes = prime_factors(number)
  var found: List<Int> = [1]
  proof only_one_has_no_primes(number)
  for done, prime in primes {
    invariant lists_divisors(found, primes[..done], number)

    powers = powers_dividing(prime, number)
    proof one_more_prime(found, primes[..done], prime, powers, number)
    found += powers.flat_map(power => found.map(divisor => divisor * power))
  }

  found.sorted()
}
