// Each obstacle rules out every canon.
part of obstacles

pub proof fn uneven_has_no_canon(rhythm: Rhythm) {
  require rhythm.cycle % rhythm.beats.size != 0
  claim has_no_canon(rhythm)

  prove every target: List<u8> { not is_canon(rhythm, target) } by {
    canon_is_a_tiling(rhythm, target)
    tiling.sizes_multiply(rhythm.beats, entries_of(target), rhythm.cycle)
  }
}

proof fn level_is_listed(rhythm: Rhythm, dividing: [Int], prime: Int, level: Int) {
  require lists_factors(rhythm, true, dividing),
    is_prime(prime),
    0 <= level < multiplicity(prime, rhythm.cycle)
  claim dividing.has(prime.power(level + 1)) == has_level(rhythm.beats, prime, level)

  primality.power_divides(prime, level + 1, rhythm.cycle)
  prime_powers.level_is_a_factor(rhythm.beats, prime, level)
}

proof fn wrong_voice_count_has_no_canon(
  rhythm: Rhythm,
  dividing: [Int],
  prime: Int,
  powers: [Int],
) {
  spec lacking = powers.count(order => not dividing.has(order))

  require lists_factors(rhythm, true, dividing), is_prime(prime)
  require powers.size == multiplicity(prime, rhythm.cycle),
    every i in 0..powers.size { powers[i] == prime.power(i + 1) }
  require rhythm.cycle / rhythm.beats.size % prime.power(lacking) != 0

  claim has_no_canon(rhythm)

  levels = range_list(0, powers.size)
  prove every level in levels {
    dividing.has(prime.power(level + 1)) == has_level(rhythm.beats, prime, level)
  } by {
    level_is_listed(rhythm, dividing, prime, level)
  }

  prove lacking == levels.count(level => not has_level(rhythm.beats, prime, level))
  prove every target: List<u8> { not is_canon(rhythm, target) } by {
    canon_is_a_tiling(rhythm, target)
    tiling.sizes_multiply(rhythm.beats, entries_of(target), rhythm.cycle)
    t1.lacking_levels_divide_offsets(rhythm.beats, entries_of(target), rhythm.cycle, prime)
  }
}

proof fn product_divides(number: Int, first: Factor, second: Factor) {
  require number >= 1, is_prime(first.prime), is_prime(second.prime), first.prime != second.prime
  require 0 <= first.level < multiplicity(first.prime, number),
    0 <= second.level < multiplicity(second.prime, number)
  claim divides(first.order() * second.order(), number) and first.order() * second.order() > 1

  primality.power_divides(first.prime, first.level + 1, number)
  rest = number / first.order()
  primality.power_has_one_prime(first.prime, first.level + 1, second.prime)
  primality.multiplicities_add(second.prime, first.order(), rest)
  primality.power_divides(second.prime, second.level + 1, rest)
}

proof fn pattern_has_the_level(rhythm: Rhythm, times: Int, factor: Factor) {
  require is_played_over(rhythm, times), is_prime(factor.prime)
  require 0 <= factor.level < multiplicity(factor.prime, rhythm.cycle / times)
  require has_factor(rhythm.beats, factor.order())
  claim factor.is_shared(rhythm.beats[..rhythm.beats.size / times], rhythm.cycle / times)

  strikes = rhythm.beats.size / times
  period = rhythm.cycle / times
  primality.power_divides(factor.prime, factor.level + 1, period)
  one_lap_has_the_factor(rhythm.beats, strikes, period, times, factor.order())
  prime_powers.level_is_a_factor(rhythm.beats[..strikes], factor.prime, factor.level)
}

proof fn lacking_product_has_no_canon(
  rhythm: Rhythm,
  dividing: [Int],
  times: Int,
  first: Factor,
  second: Factor,
) {
  require lists_factors(rhythm, true, dividing), is_played_over(rhythm, times)
  require primes_of(rhythm.beats.size / times) == [first.prime, second.prime]
  require 0 <= first.level < multiplicity(first.prime, rhythm.cycle / times),
    0 <= second.level < multiplicity(second.prime, rhythm.cycle / times)
  require dividing.has(first.order()),
    dividing.has(second.order()),
    not dividing.has(first.order() * second.order())
  claim has_no_canon(rhythm) and not has_factor(rhythm.beats, first.order() * second.order())

  strikes = rhythm.beats.size / times
  period = rhythm.cycle / times
  order = first.order() * second.order()

  // The pattern has both factors, since its repeats do.
  pattern_has_the_level(rhythm, times, first)
  pattern_has_the_level(rhythm, times, second)

  // The product divides the cycle, so it would have been listed if it divided the rhythm.
  product_divides(period, first, second)
  arithmetic.divides_product(order, period, times)
  one_lap_has_the_factor(rhythm.beats, strikes, period, times, order)

  prove every target: List<u8> { not is_canon(rhythm, target) } by {
    canon_is_a_tiling(rhythm, target)
    one_lap_tiles(rhythm.beats, entries_of(target), strikes, period, times)
    t2.has_the_product(rhythm.beats[..strikes], entries_of(target), period, first, second)
  }
}
