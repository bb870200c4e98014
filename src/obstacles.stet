// Reasons that a rhythm has no canon, which show in its polynomial without any search.
//
// Write A(x) for the rhythm, and B(x) for the entries. They make a canon in a cycle of n exactly
// when A(x)B(x) leaves 1 + x + … + x^(n-1) on division by x^n - 1. So every factor of x^n - 1,
// apart from Φ1, has to divide A or B.
part proofs/obstacles

import ./canon { canon_is_a_tiling, entries_of, has_no_canon, is_canon }
import ./primes { divisors, powers_dividing, prime_factors }
import ./rhythm { Rhythm }
import ./theory/arithmetic { divides }
import ./theory/cyclotomic { has_factor }
import ./theory/laps { is_in_laps, one_lap_has_the_factor, one_lap_tiles }
import ./theory/primality { is_prime, multiplicity, primes_of }
import ./theory/prime_powers { has_level }
import ./theory/t1
import ./theory/t2 { Factor }
import ./theory/tiling

pub type Obstacle =
  // No number of voices strikes as many beats as the cycle has.
  | uneven
  // The rhythm lacks these factors, and entries that have them all come in multiples of `multiple`.
  | wrong_voice_count(lacking: List<Int>, multiple: Int)
  // Φ(first) and Φ(second) divide the rhythm, but Φ(first * second) doesn't. The rhythm is a
  // pattern that's played so many times over, which may be once.
  | lacks_product(first: Int, second: Int, times: Int)

// Says whether these are the orders of just the factors of x^n - 1, apart from Φ1, that divide the
// rhythm, or else of just those that don't.
pub spec fn lists_factors(rhythm: Rhythm, are_dividing: Bool, orders: [Int]) -> Bool {
  every order: Int {
    orders.has(order)
      == (order > 1
        and divides(order, rhythm.cycle)
        and has_factor(rhythm.beats, order) == are_dividing)
  }
}

// Says whether the rhythm is the same in each of so many equal parts of its cycle.
spec fn is_played_over(rhythm: Rhythm, times: Int) -> Bool {
  divides(times, rhythm.cycle)
    and is_in_laps(rhythm.beats, rhythm.beats.size / times, rhythm.cycle / times, times)
}

// Says whether the facts that are given as the reason are true of the rhythm.
spec fn is_true_of(rhythm: Rhythm, obstacle: Obstacle) -> Bool {
  match obstacle {
    :uneven => not divides(rhythm.beats.size, rhythm.cycle)
    :wrong_voice_count(lacking, multiple) => not divides(multiple, rhythm.cycle / rhythm.beats.size)
      and every order in lacking { not has_factor(rhythm.beats, order) }
    :lacks_product(first, second, times) => is_played_over(rhythm, times)
      and has_factor(rhythm.beats, first)
      and has_factor(rhythm.beats, second)
      and not has_factor(rhythm.beats, first * second)
  }
}

// `dividing` has the order of each factor of x^n - 1 that divides the rhythm. A rhythm with no
// obstacle may still have no canon.
pub fn find_obstacle(rhythm: Rhythm, dividing: [Int]) -> Obstacle? {
  proved require lists_factors(rhythm, true, dividing)
  claim if result is some(obstacle) { has_no_canon(rhythm) and is_true_of(rhythm, obstacle) }

  if rhythm.cycle % rhythm.beats.size != 0 {
    proof uneven_has_no_canon(rhythm)
    return :uneven
  }

  prime_power_obstacle(rhythm, dividing) else product_obstacle(rhythm, dividing)
}

// This is Coven and Meyerowitz's condition T1. B(1) is the number of voices, and a factor whose
// order is a power of p is p at x = 1. So each such factor that's left to B puts a p in B(1).
fn prime_power_obstacle(rhythm: Rhythm, dividing: [Int]) -> Obstacle? {
  proved require lists_factors(rhythm, true, dividing)
  claim if result is some(obstacle) { has_no_canon(rhythm) and is_true_of(rhythm, obstacle) }

  voices = rhythm.cycle / rhythm.beats.size
  for prime in prime_factors(rhythm.cycle) {
    powers = powers_dividing(prime, rhythm.cycle)
    lacking = powers.filter(order => not dividing.has(order))
    multiple = prime.pow(lacking.size)
    if voices % multiple != 0 {
      proof wrong_voice_count_has_no_canon(rhythm, dividing, prime, powers)
      return :wrong_voice_count(lacking, multiple)
    }
  }

  none
}

// This is their condition T2. Theorem B2 of "Tiling the integers with translates of one finite set"
// (1999) shows that it's necessary if the number of strikes has two prime factors. It doesn't cover
// three or more, so those rhythms have to be left to the search. src/theory/t2.stet proves it.
//
// Repeats of a pattern have a canon only if the pattern does, and they can bring in a third prime.
// So it's the strikes of the shortest pattern that count.
fn product_obstacle(rhythm: Rhythm, dividing: [Int]) -> Obstacle? {
  proved require lists_factors(rhythm, true, dividing)
  claim if result is some(obstacle) { has_no_canon(rhythm) and is_true_of(rhythm, obstacle) }

  times = times_played(rhythm)
  period = rhythm.cycle / times
  [p, q] = prime_factors(rhythm.beats.size / times) else return none
  for i, first in powers_dividing(p, period) {
    for j, second in powers_dividing(q, period) {
      if dividing.has(first) and dividing.has(second) and not dividing.has(first * second) {
        proof lacking_product_has_no_canon(
          rhythm,
          dividing,
          times,
          Factor { prime: p, level: i },
          Factor { prime: q, level: j },
        )
        return :lacks_product(first, second, times)
      }
    }
  }

  none
}

// Returns how many times the rhythm's shortest pattern is played in the cycle.
fn times_played(rhythm: Rhythm) -> Int {
  claim is_played_over(rhythm, result)

  beats = rhythm.beats
  for times in reverse divisors(beats.size) {
    if rhythm.cycle % times != 0 { continue }
    strikes = beats.size / times
    period = rhythm.cycle / times
    if every i in strikes..beats.size { beats[i] == beats[i - strikes] + period } { return times }
  }

  panic("every rhythm is its own pattern, played once")
}
