// Coven and Meyerowitz's condition T2, for a number of points that has two prime factors: if
// Φ(p^i) and Φ(q^j) divide their polynomial, so does Φ(p^i * q^j).
//
// The proof is by induction on the cycle. Any third prime is scaled away, and then Sands's theorem
// splits the tiling into shorter ones.
import ./arithmetic { divides, divides_multiple }
import ./cyclotomic { has_factor, remainder_at }
import ./dilation { scaled }
import ./primality { is_prime, is_prime_factor, multiplicity, power_has_one_prime, primes_of }
import ./prime_powers { has_level, repeats_anywhere }
import ./strands {
  has_only_primes, is_one_strand, only_strand_has_same_levels, splits, strand, strand_landings,
  strands_tile,
}
import ./t1 { just_one_has_the_level }
import ./tiling { landings, roles_can_swap, tiles }

// The cyclotomic factor whose order is prime^(level + 1).
pub spec data Factor { prime: Int, level: Int }

pub spec fn Factor.order(self) -> Int { @prime.power(@level + 1) }

spec fn Factor.period(self) -> Int { @prime.power(@level) }

// Says whether it divides both x^cycle - 1 and the points' polynomial.
pub spec fn Factor.is_shared(self, points: [Int], cycle: Int) -> Bool {
  is_prime(@prime)
    and 0 <= @level < multiplicity(@prime, cycle)
    and has_level(points, @prime, @level)
}

// This is `remainder_at` for the product of the two orders.
spec fn cross_difference(points: [Int], first: Factor, second: Factor, beat: Int) -> Int {
  order = first.order() * second.order()
  across = first.period() * second.order()
  down = first.order() * second.period()
  landings(points, order, beat - across - down)
    - landings(points, order, beat - across)
    - landings(points, order, beat - down)
    + landings(points, order, beat)
}

proof fn other_prime_stays(cycle: Int, removed: Int, prime: Int) {
  require cycle >= 1, is_prime_factor(removed, cycle), is_prime(prime), prime != removed
  claim multiplicity(prime, cycle / removed) == multiplicity(prime, cycle)

  primality.multiplicities_add(prime, removed, cycle / removed)
}

proof fn strand_inherits(
  points: [Int],
  offsets: [Int],
  cycle: Int,
  prime: Int,
  start: Int,
  other: Factor,
) {
  spec shorter = strand(points, prime, start)

  require tiles(points, offsets, cycle),
    is_prime_factor(prime, cycle),
    splits(points, offsets, prime)
  require other.is_shared(points, cycle), other.prime != prime

  claim shorter.is_empty()
    or (tiles(shorter, strand(offsets, prime, offsets[0]), cycle / prime)
      and other.is_shared(shorter, cycle / prime))

  partner = strand(offsets, prime, offsets[0])
  other_prime_stays(cycle, prime, other.prime)
  if is_one_strand(offsets, prime, offsets[0]) {
    roles_can_swap(points, offsets, cycle)
    strands_tile(offsets, points, cycle, prime, offsets[0], start)
    just_one_has_the_level(points, offsets, cycle, other.prime, other.level)
    only_strand_has_same_levels(offsets, prime, offsets[0], other.prime, other.level)

    // The offsets lack the other factor, so every strand of the points has to have it.
    just_one_has_the_level(shorter, partner, cycle / prime, other.prime, other.level)
  } else if points.any(point => divides(prime, point - start)) {
    // All the points are in this strand.
    only_strand_has_same_levels(points, prime, start, other.prime, other.level)
    strands_tile(points, offsets, cycle, prime, start, offsets[0])
  }
}

proof fn strand_has_the_level_below(points: [Int], prime: Int, level: Int, start: Int) {
  require prime >= 2, level >= 1, has_level(points, prime, level)
  claim has_level(strand(points, prime, start), prime, level - 1)

  shorter = strand(points, prime, start)
  order = prime.power(level)
  period = prime.power(level - 1)
  prove every beat in 0..order {
    landings(shorter, order, beat - period) == landings(shorter, order, beat)
  } by {
    strand_landings(points, prime, start, order, beat)
    repeats_anywhere(points, prime.power(level + 1), order, 1, start + prime * beat)
  }
}

proof fn strand_repeats(
  points: [Int],
  offsets: [Int],
  cycle: Int,
  prime: Int,
  other: Factor,
  beat: Int,
) {
  require tiles(points, offsets, cycle),
    is_prime_factor(prime, cycle),
    splits(points, offsets, prime)
  require other.is_shared(points, cycle), other.prime != prime
  claim landings(points, prime * other.order(), beat - prime * other.period())
    == landings(points, prime * other.order(), beat)

  shorter = strand(points, prime, beat)
  strand_inherits(points, offsets, cycle, prime, beat, other)
  strand_landings(points, prime, beat, other.order(), 0)
  strand_landings(points, prime, beat, other.order(), -other.period())
  if not shorter.is_empty() {
    repeats_anywhere(shorter, other.order(), other.period(), 1, 0)
  }
}

proof fn strand_has_same_difference(points: [Int], first: Factor, second: Factor, beat: Int) {
  require first.prime >= 2, second.prime >= 2, first.level >= 1
  claim cross_difference(points, first, second, beat) == cross_difference(
    strand(points, first.prime, beat),
    Factor { ..first, level: first.level - 1 },
    second,
    0,
  )

  lower = Factor { ..first, level: first.level - 1 }
  order = lower.order() * second.order()
  prove first.order() == first.prime * lower.order()
    and first.period() == first.prime * lower.period()
  strand_landings(points, first.prime, beat, order, 0)
}

proof fn holds_in_a_cycle_of_two_primes(
  points: [Int],
  offsets: [Int],
  cycle: Int,
  first: Factor,
  second: Factor,
  beat: Int,
) {
  require tiles(points, offsets, cycle), has_only_primes(cycle, first.prime, second.prime)
  require first.is_shared(points, cycle), second.is_shared(points, cycle)
  decreases (cycle, Int(not splits(points, offsets, first.prime)))
  claim cross_difference(points, first, second, beat) == 0

  prime = first.prime
  if not splits(points, offsets, prime) {
    strands.one_list_is_one_strand(points, offsets, cycle, prime, second.prime)
    holds_in_a_cycle_of_two_primes(points, offsets, cycle, second, first, beat)
  } else if first.level == 0 {
    prove first.order() == prime and first.period() == 1
    strand_repeats(points, offsets, cycle, prime, second, beat)
    strand_repeats(points, offsets, cycle, prime, second, beat - second.order())
  } else {
    shorter = strand(points, prime, beat)
    strand_has_same_difference(points, first, second, beat)
    if not shorter.is_empty() {
      strand_inherits(points, offsets, cycle, prime, beat, second)
      strand_has_the_level_below(points, prime, first.level, beat)

      lower = Factor { ..first, level: first.level - 1 }
      holds_in_a_cycle_of_two_primes(
        shorter,
        strand(offsets, prime, offsets[0]),
        cycle / prime,
        lower,
        second,
        0,
      )
    }
  }
}

proof fn scaled_is_one_strand(points: [Int], multiplier: Int) {
  require multiplier >= 1
  claim is_one_strand(scaled(points, multiplier), multiplier, 0)
    and strand(scaled(points, multiplier), multiplier, 0) == points

  prove every point in points {
    divides(multiplier, multiplier * point) and multiplier * point / multiplier == point
  }
}

proof fn holds_in_any_cycle(
  points: [Int],
  offsets: [Int],
  cycle: Int,
  first: Factor,
  second: Factor,
  beat: Int,
) {
  require tiles(points, offsets, cycle), has_only_primes(points.size, first.prime, second.prime)
  require first.is_shared(points, cycle), second.is_shared(points, cycle)
  decreases cycle
  claim cross_difference(points, first, second, beat) == 0

  if primes_of(cycle).first_where(prime => prime != first.prime and prime != second.prime)
      is some(third) {
    spread = scaled(points, third)
    tiling.sizes_multiply(points, offsets, cycle)
    dilation.scaling_tiles(points, third, offsets, cycle)
    scaled_is_one_strand(points, third)
    strands_tile(spread, offsets, cycle, third, 0, 0)
    other_prime_stays(cycle, third, first.prime)
    holds_in_any_cycle(points, strand(offsets, third, 0), cycle / third, first, second, beat)
  } else {
    holds_in_a_cycle_of_two_primes(points, offsets, cycle, first, second, beat)
  }
}

proof fn product_has_two_primes(first: Factor, second: Factor) {
  require is_prime(first.prime),
    is_prime(second.prime),
    first.prime < second.prime,
    first.level >= 0,
    second.level >= 0
  claim primes_of(first.order() * second.order()) == [first.prime, second.prime]

  order = first.order() * second.order()
  prove every prime in 2..=max(order, second.prime) {
    is_prime_factor(prime, order) == (prime == first.prime or prime == second.prime)
  } by {
    power_has_one_prime(first.prime, first.level + 1, prime)
    power_has_one_prime(second.prime, second.level + 1, prime)
    if is_prime(prime) {
      primality.prime_divides_a_factor(prime, first.order(), second.order())
    }
  }

  same_members_sorted(primes_of(order), [first.prime, second.prime], (a, b) => a < b)
}

pub proof fn has_the_product(
  points: [Int],
  offsets: [Int],
  cycle: Int,
  first: Factor,
  second: Factor,
) {
  require tiles(points, offsets, cycle), primes_of(points.size) == [first.prime, second.prime]
  require first.is_shared(points, cycle), second.is_shared(points, cycle)
  claim has_factor(points, first.order() * second.order())

  order = first.order() * second.order()
  product_has_two_primes(first, second)
  divides_multiple(first.prime, first.period() * second.order(), order)
  divides_multiple(second.prime, first.order() * second.period(), order)
  prove every beat in 0..order {
    remainder_at(points, order, [first.prime, second.prime], beat) == 0
  } by {
    holds_in_any_cycle(points, offsets, cycle, first, second, beat)
  }
}
