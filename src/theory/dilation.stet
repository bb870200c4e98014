// Tijdeman's theorem: if the points tile a cycle, they still do when each is multiplied by a number
// that has no factor in common with how many there are.
//
// Write A(x) for the points and B(x) for the offsets. For a prime p, the coefficients of A(x)^p
// B(x) and A(x^p) B(x) differ by multiples of p. The first covers each beat A(1)^(p-1) times, which
// isn't such a multiple. So the second leaves no gap, and then it has no strike to spare for a
// collision.
import ./arithmetic { divides, divides_is_transitive, divides_multiple }
import ./primality { is_coprime, is_prime, is_prime_factor, prime_divides_a_factor, some_prime_of }
import ./tiling { cover, landings, tiles }

pub spec fn scaled(points: [Int], multiplier: Int) -> List<Int> {
  points.map(point => multiplier * point)
}

spec fn choose(total: Int, taken: Int) -> Int {
  decreases total
  claim if taken < 0 or taken > total >= 0 { result == 0 }
  claim if total >= 0 and (taken == 0 or taken == total) { result == 1 }

  if total <= 0 { Int(taken == 0) } else { choose(total - 1, taken - 1) + choose(total - 1, taken) }
}

proof fn choose_absorbs(total: Int, taken: Int) {
  require total >= 1
  decreases total
  claim taken * choose(total, taken) == total * choose(total - 1, taken - 1)

  if total > 1 {
    choose_absorbs(total - 1, taken)
    choose_absorbs(total - 1, taken - 1)
  }
}

proof fn prime_divides_choose(prime: Int, taken: Int) {
  require is_prime(prime), 0 < taken < prime
  claim divides(prime, choose(prime, taken))

  choose_absorbs(prime, taken)
  prime_divides_a_factor(prime, taken, choose(prime, taken))
}

// Returns how many times A(x)^power B(x) covers the beat.
spec fn power_cover(points: [Int], power: Int, offsets: [Int], cycle: Int, beat: Int) -> Int {
  decreases power

  if power <= 0 { return landings(offsets, cycle, beat) }
  points.sum(point => power_cover(points, power - 1, offsets, cycle, beat - point))
}

// The points are split into the last and the rest, so that a power of A(x) is one of a binomial.
spec data Binomial { rest: List<Int>, last: Int, offsets: List<Int>, cycle: Int }

// Returns how many times the first terms of the binomial's expansion cover the beat.
spec fn Binomial.expanded(self, power: Int, terms: Int, beat: Int) -> Int {
  decreases terms

  if terms <= 0 { return 0 }
  taken = terms - 1
  @expanded(power, taken, beat)
    + choose(power, taken) * power_cover(
      @rest,
      taken,
      @offsets,
      @cycle,
      beat - (power - taken) * @last,
    )
}

proof fn pascals_rule(split: Binomial, power: Int, terms: Int, beat: Int) {
  require power >= 0, terms >= 0
  decreases terms
  claim split.expanded(power + 1, terms + 1, beat)
    == split.rest.sum(point => split.expanded(power, terms, beat - point))
      + split.expanded(power, terms + 1, beat - split.last)

  if terms > 0 {
    taken = terms - 1
    shifted = beat - (power - taken) * split.last
    pascals_rule(split, power, taken, beat)
    sum_scaled(
      split.rest,
      choose(power, taken),
      point => power_cover(split.rest, taken, split.offsets, split.cycle, shifted - point),
      point => split.expanded(power, terms, beat - point)
        - split.expanded(power, taken, beat - point),
    )
  }
}

proof fn binomial_theorem(split: Binomial, power: Int, beat: Int) {
  require power >= 0
  decreases power
  claim power_cover(split.rest + [split.last], power, split.offsets, split.cycle, beat)
    == split.expanded(power, power + 1, beat)

  if power > 0 {
    points = split.rest + [split.last]
    prove every point in split.rest {
      power_cover(points, power - 1, split.offsets, split.cycle, beat - point)
        == split.expanded(power - 1, power, beat - point)
    } by {
      binomial_theorem(split, power - 1, beat - point)
    }

    binomial_theorem(split, power - 1, beat - split.last)
    pascals_rule(split, power - 1, power, beat)
  }
}

proof fn prime_divides_middle_terms(split: Binomial, prime: Int, terms: Int, beat: Int) {
  require is_prime(prime), 1 <= terms <= prime
  decreases terms
  claim divides(
    prime,
    split.expanded(prime, terms, beat)
      - landings(split.offsets, split.cycle, beat - prime * split.last),
  )

  if terms > 1 {
    taken = terms - 1
    prime_divides_middle_terms(split, prime, taken, beat)
    prime_divides_choose(prime, taken)
  }
}

pub proof fn scaled_cover(points: [Int], multiplier: Int, offsets: [Int], cycle: Int, beat: Int) {
  claim cover(scaled(points, multiplier), offsets, cycle, beat)
    == points.sum(point => landings(offsets, cycle, beat - multiplier * point))
}

proof fn frobenius(points: [Int], prime: Int, offsets: [Int], cycle: Int, beat: Int) {
  require is_prime(prime)
  decreases points.size
  claim divides(
    prime,
    power_cover(points, prime, offsets, cycle, beat)
      - points.sum(point => landings(offsets, cycle, beat - prime * point)),
  )

  if points.last() is some(last) {
    rest = points[..points.size - 1]
    split = Binomial { rest, last, offsets, cycle }
    frobenius(rest, prime, offsets, cycle, beat)
    binomial_theorem(split, prime, beat)
    prime_divides_middle_terms(split, prime, prime, beat)
  }
}

proof fn power_covers_evenly(points: [Int], power: Int, offsets: [Int], cycle: Int, beat: Int) {
  require tiles(points, offsets, cycle), power >= 1
  decreases power
  claim power_cover(points, power, offsets, cycle, beat) == points.size.power(power - 1)

  if power == 1 {
    tiling.covers_any_beat(points, offsets, cycle, beat)
  } else {
    each = points.size.power(power - 2)
    prove every point in points {
      power_cover(points, power - 1, offsets, cycle, beat - point) == each
    } by {
      power_covers_evenly(points, power - 1, offsets, cycle, beat - point)
    }
  }
}

proof fn no_gap_means_no_collision(points: [Int], offsets: [Int], cycle: Int) {
  require cycle >= 1, points.size * offsets.size == cycle
  require every back in 0..cycle { cover(points, offsets, cycle, cycle - 1 - back) >= 1 }
  claim tiles(points, offsets, cycle)

  tiling.cover_folds(points, offsets, 1, cycle, cycle - 1)
  tiling.all_cover_one_beat(points, offsets, cycle - 1)
  prove every beat in 0..cycle { cover(points, offsets, cycle, beat) == 1 } by {
    at = cycle - 1 - beat
    sum_without(range_list(0, cycle), at, back => cover(points, offsets, cycle, cycle - 1 - back))
  }
}

proof fn scaling_by_a_prime_tiles(points: [Int], prime: Int, offsets: [Int], cycle: Int) {
  require tiles(points, offsets, cycle), is_prime(prime), not divides(prime, points.size)
  claim tiles(scaled(points, prime), offsets, cycle)

  prove every back in 0..cycle {
    cover(scaled(points, prime), offsets, cycle, cycle - 1 - back) >= 1
  } by {
    beat = cycle - 1 - back
    frobenius(points, prime, offsets, cycle, beat)
    power_covers_evenly(points, prime, offsets, cycle, beat)
    primality.power_has_no_new_prime(points.size, prime - 1, prime)
  }

  tiling.sizes_multiply(points, offsets, cycle)
  no_gap_means_no_collision(scaled(points, prime), offsets, cycle)
}

pub proof fn scaling_tiles(points: [Int], multiplier: Int, offsets: [Int], cycle: Int) {
  require tiles(points, offsets, cycle), is_coprime(multiplier, points.size)
  decreases multiplier
  claim tiles(scaled(points, multiplier), offsets, cycle)

  if multiplier > 1 {
    prime = some_prime_of(multiplier)
    rest = multiplier / prime
    divides_multiple(rest, prime, multiplier)
    prove every other in 2..=rest {
      not (is_prime_factor(other, rest) and divides(other, points.size))
    } by {
      divides_is_transitive(other, rest, multiplier)
    }

    scaling_tiles(points, rest, offsets, cycle)
    scaling_by_a_prime_tiles(scaled(points, rest), prime, offsets, cycle)
    prove scaled(scaled(points, rest), prime) == scaled(points, multiplier)
  }
}
