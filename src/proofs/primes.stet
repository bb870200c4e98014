// Trial division finds the prime factors in order, and their powers make up every divisor.
part of primes

// Says whether the primes of `rest` are just those of `number` from `candidate` up.
spec fn is_left(rest: Int, candidate: Int, number: Int) -> Bool {
  opaque
  1 <= rest <= number and every prime in 2..=number {
    is_prime_factor(prime, rest) == (prime >= candidate and is_prime_factor(prime, number))
  }
}

proof fn no_small_divisor_is_left(rest: Int, candidate: Int, number: Int, divisor: Int) {
  require is_left(rest, candidate, number), 2 <= divisor < candidate
  claim not divides(divisor, rest)

  unfold is_left(rest, candidate, number)
  arithmetic.divides_is_transitive(primality.some_prime_of(divisor), divisor, rest)
}

proof fn first_divisor_is_prime(rest: Int, candidate: Int, number: Int) {
  require is_left(rest, candidate, number), candidate >= 2
  claim is_prime_factor(candidate, number) == (rest % candidate == 0)

  unfold is_left(rest, candidate, number)
  unfold divides(candidate, rest)
  arithmetic.divides_is_transitive(primality.some_prime_of(candidate), candidate, rest)
}

spec fn without_factor(rest: Int, factor: Int) -> Int {
  decreases rest
  claim if rest >= 1 { 1 <= result <= rest }

  if factor >= 2 and rest >= 1 and rest % factor == 0 {
    without_factor(rest / factor, factor)
  } else {
    rest
  }
}

proof fn other_primes_remain(rest: Int, factor: Int, prime: Int) {
  require rest >= 1, is_prime(factor), is_prime(prime)
  decreases rest
  claim divides(prime, without_factor(rest, factor)) == (prime != factor and divides(prime, rest))

  if rest % factor == 0 {
    other_primes_remain(rest / factor, factor, prime)
    primality.prime_divides_a_factor(prime, factor, rest / factor)
  }
}

proof fn candidate_is_done(rest: Int, candidate: Int, number: Int) {
  require is_left(rest, candidate, number), candidate >= 2
  claim is_left(without_factor(rest, candidate), candidate + 1, number)
  claim primes_below(candidate + 1, number)
    == primes_below(candidate, number) + if rest % candidate == 0 { [candidate] } else { [] }

  first_divisor_is_prime(rest, candidate, number)
  if rest % candidate == 0 {
    prove every prime in 2..=number {
      if is_prime(prime) {
        divides(prime, without_factor(rest, candidate))
          == (prime != candidate and divides(prime, rest))
      }
    } by {
      other_primes_remain(rest, candidate, prime)
    }
  }
}

proof fn last_factor_is_prime(rest: Int, candidate: Int, number: Int) {
  require is_left(rest, candidate, number), candidate >= 2, rest >= 2, candidate > rest / candidate
  claim is_prime(rest)

  prove every divisor in 2..rest { not divides(divisor, rest) } by {
    if divisor < candidate {
      no_small_divisor_is_left(rest, candidate, number, divisor)
    } else {
      no_small_divisor_is_left(rest, candidate, number, rest / divisor)
    }
  }
}

proof fn one_prime_is_left(rest: Int, candidate: Int, number: Int, limit: Int) {
  require is_left(rest, candidate, number),
    2 <= candidate <= limit <= number + 1,
    candidate > rest / candidate
  decreases limit
  claim primes_below(limit, number)
    == primes_below(candidate, number) + if 1 < rest < limit { [rest] } else { [] }

  unfold is_left(rest, candidate, number)
  if rest > 1 {
    last_factor_is_prime(rest, candidate, number)
    primality.prime_has_no_other_divisor(rest, limit - 1)
  }

  if limit > candidate { one_prime_is_left(rest, candidate, number, limit - 1) }
}

// Says whether a divisor of the number has no prime factors but these.
spec fn is_made_of(primes: [Int], divisor: Int, number: Int) -> Bool {
  opaque

  claim if result { divides(divisor, number) }

  divides(divisor, number) and every prime in 2..=divisor {
    if is_prime_factor(prime, divisor) { primes.has(prime) }
  }
}

spec fn lists_divisors(found: [Int], primes: [Int], number: Int) -> Bool {
  every divisor in found { is_made_of(primes, divisor, number) } and every divisor in 1..=number {
    if is_made_of(primes, divisor, number) { found.has(divisor) }
  }
}

proof fn product_is_a_divisor(primes: [Int], prime: Int, exponent: Int, divisor: Int, number: Int) {
  require number >= 1, is_prime(prime), not primes.has(prime), is_made_of(primes, divisor, number)
  require 0 <= exponent <= multiplicity(prime, number)
  claim is_made_of(primes + [prime], divisor * prime.power(exponent), number)

  power = prime.power(exponent)
  primality.multiplicities_add(prime, divisor, number / divisor)
  primality.power_divides(prime, exponent, number / divisor)
  prove every other in 2..=divisor * power {
    if is_prime_factor(other, divisor * power) { (primes + [prime]).has(other) }
  } by {
    primality.prime_divides_a_factor(other, divisor, power)
    primality.power_has_one_prime(prime, exponent, other)
  }
}

proof fn divisor_is_a_product(primes: [Int], prime: Int, divisor: Int, number: Int) {
  spec power = prime.power(multiplicity(prime, divisor))

  require number >= 1, is_prime(prime), is_made_of(primes + [prime], divisor, number)

  claim divides(power, divisor) and is_made_of(primes, divisor / power, number)
  claim multiplicity(prime, divisor) <= multiplicity(prime, number)

  exponent = multiplicity(prime, divisor)
  rest = divisor / power
  primality.power_divides(prime, exponent, divisor)
  primality.power_divides(prime, exponent + 1, divisor)
  arithmetic.divides_is_transitive(power, divisor, number)
  arithmetic.common_factor_cancels(power, prime, rest)
  arithmetic.divides_multiple(rest, power, divisor)
}

proof fn one_more_prime(found: [Int], primes: [Int], prime: Int, powers: [Int], number: Int) {
  spec added = powers.flat_map(power => found.map(divisor => divisor * power))

  require number >= 1, is_prime(prime), not primes.has(prime), lists_divisors(found, primes, number)
  require powers.size == multiplicity(prime, number),
    every i in 0..powers.size { powers[i] == prime.power(i + 1) }

  claim lists_divisors(found + added, primes + [prime], number)

  prove every divisor in found { is_made_of(primes + [prime], divisor, number) }

  prove every i, power in powers {
    every divisor in found { is_made_of(primes + [prime], divisor * power, number) }
  } by {
    product_is_a_divisor(primes, prime, i + 1, divisor, number)
  }

  prove every divisor in 1..=number {
    if is_made_of(primes + [prime], divisor, number) { (found + added).has(divisor) }
  } by {
    divisor_is_a_product(primes, prime, divisor, number)
    if multiplicity(prime, divisor) > 0 {
      power = powers[multiplicity(prime, divisor) - 1]
      prove found.has(divisor / power)
      prove found.map(each => each * power).has(divisor)
    }
  }
}

proof fn only_one_has_no_primes(number: Int) {
  require number >= 1
  claim lists_divisors([1], [], number)

  prove every divisor in 2..=number { not is_made_of([], divisor, number) } by {
    prove is_prime_factor(primality.some_prime_of(divisor), divisor)
  }
}

proof fn is_made_of_all_primes(divisor: Int, number: Int) {
  require number >= 1
  claim is_made_of(primes_of(number), divisor, number) == divides(divisor, number)
}
