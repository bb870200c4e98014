// Trial division finds the prime factors in order.
part of primes

// Says whether the primes of `rest` are just those of `number` from `candidate` up.
spec fn is_left(rest: Int, candidate: Int, number: Int) -> Bool {
  opaque
  1 <= rest <= number and every prime in 2..=number {
    is_prime_factor(prime, rest) == (prime >= candidate and is_prime_factor(prime, number))
  }
}

proof fn no_small_divisor_is_left(rest: Int, candidate: Int, number: Int, divisor: Int) {
  require is_left(rest, candidate, number), 2 <= divisor < candidate
  claim not divides(divisor, rest)

  unfold is_left(rest, candidate, number)
  arithmetic.divides_is_transitive(primality.some_prime_of(divisor), divisor, rest)
}

proof fn first_divisor_is_prime(rest: Int, candidate: Int, number: Int) {
  require is_left(rest, candidate, number), candidate >= 2
  claim is_prime_factor(candidate, number) == (rest % candidate == 0)

  unfold is_left(rest, candidate, number)
  unfold divides(candidate, rest)
  arithmetic.divides_is_transitive(primality.some_prime_of(candidate), candidate, rest)
}

spec fn without_factor(rest: Int, factor: Int) -> Int {
  decreases rest
  claim if rest >= 1 { 1 <= result <= rest }

  if factor >= 2 and rest >= 1 and rest % factor == 0 {
    without_factor(rest / factor, factor)
  } else {
    rest
  }
}

proof fn other_primes_remain(rest: Int, factor: Int, prime: Int) {
  require rest >= 1, is_prime(factor), is_prime(prime)
  decreases rest
  claim divides(prime, without_factor(rest, factor)) == (prime != factor and divides(prime, rest))

  unfold divides(factor, rest)
  if rest % factor == 0 {
    other_primes_remain(rest / factor, factor, prime)
    primality.prime_divides_a_factor(prime, factor, rest / factor)
    primality.prime_has_no_other_divisor(factor, prime)
  }
}

proof fn candidate_is_done(rest: Int, candidate: Int, number: Int) {
  require is_left(rest, candidate, number), candidate >= 2
  claim is_left(without_factor(rest, candidate), candidate + 1, number)
  claim primes_below(candidate + 1, number)
    == primes_below(candidate, number) + if rest % candidate == 0 { [candidate] } else { [] }

  first_divisor_is_prime(rest, candidate, number)
  unfold is_left(rest, candidate, number)
  unfold is_left(without_factor(rest, candidate), candidate + 1, number)
  if rest % candidate == 0 {
    prove every prime in 2..=number {
      if is_prime(prime) {
        divides(prime, without_factor(rest, candidate))
          == (prime != candidate and divides(prime, rest))
      }
    } by {
      other_primes_remain(rest, candidate, prime)
    }
  }
}

proof fn last_factor_is_prime(rest: Int, candidate: Int, number: Int) {
  require is_left(rest, candidate, number), candidate >= 2, rest >= 2, candidate > rest / candidate
  claim is_prime(rest)

  prove every divisor in 2..rest { not divides(divisor, rest) } by {
    if divisor < candidate {
      no_small_divisor_is_left(rest, candidate, number, divisor)
    } else {
      product_grows(candidate, candidate, divisor, rest / divisor)
      no_small_divisor_is_left(rest, candidate, number, rest / divisor)
    }
  }

  unfold is_prime(rest)
}

proof fn one_prime_is_left(rest: Int, candidate: Int, number: Int, limit: Int) {
  require is_left(rest, candidate, number),
    2 <= candidate <= limit <= number + 1,
    candidate > rest / candidate
  decreases limit
  claim primes_below(limit, number)
    == primes_below(candidate, number) + if 1 < rest < limit { [rest] } else { [] }

  unfold is_left(rest, candidate, number)
  if rest > 1 {
    last_factor_is_prime(rest, candidate, number)
    primality.prime_has_no_other_divisor(rest, rest)
    primality.prime_has_no_other_divisor(rest, limit - 1)
    prove is_prime_factor(rest, rest)
  }

  if limit > candidate {
    one_prime_is_left(rest, candidate, number, limit - 1)
    prove is_prime_factor(limit - 1, number) == (limit - 1 == rest)
  }
}
