// In a tiling, a factor whose order is a power of a prime divides one of the two polynomials.
//
// Textbooks get this from the roots of unity. Here it comes from Tijdeman's theorem, by adding up
// what the points cover when they're scaled by each multiplier in turn.
import ./arithmetic {
  common_factor_cancels, divides, divides_all_but_remainder, divides_both_or_neither,
  divides_is_transitive, divides_multiple, divides_sum,
}
import ./cyclotomic { has_factor }
import ./dilation { scaled }
import ./primality {
  bezout, is_prime, is_prime_factor, multiplicity, power_divides, prime_divides_a_factor, primes_of,
  some_prime_of,
}
import ./tiling { landings, landings_repeat, tiles }

// Says whether the points, once they're wrapped around the cycle, repeat after so many beats.
pub spec fn repeats(points: [Int], cycle: Int, period: Int) -> Bool {
  opaque

  every beat in 0..cycle {
    landings(points, cycle, beat - period) == landings(points, cycle, beat)
  }
}

// Says whether the factor of order prime^(level + 1) divides the points' polynomial.
pub spec fn has_level(points: [Int], prime: Int, level: Int) -> Bool {
  repeats(points, prime.power(level + 1), prime.power(level))
}

pub proof fn level_is_a_factor(points: [Int], prime: Int, level: Int) {
  require is_prime(prime), level >= 0
  claim has_level(points, prime, level) == has_factor(points, prime.power(level + 1))

  order = prime.power(level + 1)
  primality.power_has_one_prime(prime, level + 1, prime)
  prove every other in primes_of(order) { other == prime }

  prove primes_of(order) == [prime]
  divides_multiple(prime, prime.power(level), order)
}

pub proof fn repeats_anywhere(points: [Int], cycle: Int, period: Int, times: Int, beat: Int) {
  require cycle >= 1, repeats(points, cycle, period), times >= 0
  decreases times
  claim landings(points, cycle, beat - times * period) == landings(points, cycle, beat)

  if times > 0 {
    wrapped = beat.floor_mod(cycle)
    landings_repeat(points, cycle, beat, wrapped)
    landings_repeat(points, cycle, beat - period, wrapped - period)
    repeats_anywhere(points, cycle, period, times - 1, beat - period)
  }
}

// Returns the product of the primes up to the limit that don't divide the number.
spec fn missing_primes(number: Int, limit: Int) -> Int {
  decreases limit
  claim result >= 1

  if limit < 2 { return 1 }
  lower = missing_primes(number, limit - 1)
  if is_prime(limit) and not divides(limit, number) { limit * lower } else { lower }
}

proof fn has_each_missing_prime(number: Int, limit: Int, prime: Int) {
  require is_prime(prime)
  decreases limit
  claim divides(prime, missing_primes(number, limit))
    == (prime <= limit and not divides(prime, number))

  if limit >= 2 {
    has_each_missing_prime(number, limit - 1, prime)
    prime_divides_a_factor(prime, limit, missing_primes(number, limit - 1))
  }
}

// In a cycle of prime^exponent beats, Tijdeman's theorem covers any multiplier that lacks that
// prime.
proof fn scaled_covers_evenly(
  points: [Int],
  offsets: [Int],
  cycle: Int,
  prime: Int,
  exponent: Int,
  multiplier: Int,
  beat: Int,
) {
  spec order = prime.power(exponent)

  require tiles(points, offsets, cycle), is_prime(prime), exponent >= 0, divides(order, cycle)
  require multiplier >= 0, not divides(prime, multiplier)

  claim points.sum(point => landings(offsets, order, beat - multiplier * point)) == cycle / order

  missing = missing_primes(multiplier, points.size)
  lifted = multiplier + order * missing
  tiling.sizes_multiply(points, offsets, cycle)
  prove every other in 2..=lifted {
    not (is_prime_factor(other, lifted) and divides(other, points.size))
  } by {
    has_each_missing_prime(multiplier, points.size, other)
    prime_divides_a_factor(other, order, missing)
    if not divides(other, multiplier) { divides_sum(other, lifted, order * missing) }
  }

  dilation.scaling_tiles(points, lifted, offsets, cycle)
  tiling.covers_a_shorter_cycle_evenly(scaled(points, lifted), offsets, cycle, order, beat)
  dilation.scaled_cover(points, lifted, offsets, order, beat)
  prove every point in points {
    landings(offsets, order, beat - multiplier * point)
      == landings(offsets, order, beat - lifted * point)
  } by {
    landings_repeat(offsets, order, beat - multiplier * point, beat - lifted * point)
  }
}

// Adds up the landings on a walk back from this beat, in equal strides.
spec fn walk(offsets: [Int], order: Int, stride: Int, steps: Int, beat: Int) -> Int {
  decreases steps

  if steps <= 0 { return 0 }
  walk(offsets, order, stride, steps - 1, beat)
    + landings(offsets, order, beat - (steps - 1) * stride)
}

proof fn walk_in_place(offsets: [Int], order: Int, stride: Int, steps: Int, beat: Int) {
  require divides(order, stride), steps >= 0
  decreases steps
  claim walk(offsets, order, stride, steps, beat) == steps * landings(offsets, order, beat)

  if steps > 0 {
    walk_in_place(offsets, order, stride, steps - 1, beat)
    landings_repeat(offsets, order, beat, beat - (steps - 1) * stride)
  }
}

proof fn walk_slides(offsets: [Int], order: Int, stride: Int, steps: Int, beat: Int) {
  require steps >= 0
  decreases steps
  claim walk(offsets, order, stride, steps, beat - stride) + landings(offsets, order, beat)
    == walk(offsets, order, stride, steps, beat) + landings(offsets, order, beat - steps * stride)

  if steps > 0 { walk_slides(offsets, order, stride, steps - 1, beat) }
}

proof fn closed_walk_starts_anywhere(
  offsets: [Int],
  order: Int,
  stride: Int,
  steps: Int,
  beat: Int,
  skipped: Int,
) {
  require steps >= 0, divides(order, steps * stride)
  decreases max(skipped, -skipped)
  claim walk(offsets, order, stride, steps, beat - skipped * stride)
    == walk(offsets, order, stride, steps, beat)

  if skipped != 0 {
    closed_walk_starts_anywhere(
      offsets,
      order,
      stride,
      steps,
      beat,
      if skipped > 0 { skipped - 1 } else { skipped + 1 },
    )
    later = if skipped > 0 { beat - (skipped - 1) * stride } else { beat - skipped * stride }
    walk_slides(offsets, order, stride, steps, later)
    landings_repeat(offsets, order, later, later - steps * stride)
  }
}

// In a cycle of prime^(level + 1) beats, a closed walk that moves at all passes prime^level.
proof fn closed_walk_repeats(
  offsets: [Int],
  prime: Int,
  level: Int,
  stride: Int,
  steps: Int,
  beat: Int,
) {
  spec order = prime.power(level + 1)
  spec earlier = beat - prime.power(level)

  require is_prime(prime), level >= 0, steps >= 0, divides(order, steps * stride)

  claim walk(offsets, order, stride, steps, earlier) - walk(offsets, order, stride, steps, beat)
    == if divides(order, stride) {
      steps * (landings(offsets, order, earlier) - landings(offsets, order, beat))
    } else {
      0
    }

  if divides(order, stride) {
    walk_in_place(offsets, order, stride, steps, earlier)
  } else {
    skipped = strides_to_period(prime, level, stride)
    closed_walk_starts_anywhere(offsets, order, stride, steps, beat, skipped)
    walk_repeats(offsets, order, stride, steps, earlier, beat - skipped * stride)
  }
}

proof fn walk_repeats(offsets: [Int], order: Int, stride: Int, steps: Int, beat: Int, other: Int) {
  require divides(order, beat - other)
  decreases steps
  claim walk(offsets, order, stride, steps, beat) == walk(offsets, order, stride, steps, other)

  if steps > 0 {
    walk_repeats(offsets, order, stride, steps - 1, beat, other)
    landings_repeat(offsets, order, beat - (steps - 1) * stride, other - (steps - 1) * stride)
  }
}

spec fn strides_to_period(prime: Int, level: Int, stride: Int) -> Int {
  opaque

  require is_prime(prime), level >= 0, not divides(prime.power(level + 1), stride)
  claim divides(prime.power(level + 1), result * stride - prime.power(level))

  order = prime.power(level + 1)
  common = bezout(order, stride.floor_mod(order))
  cofactor = order / common.divisor
  times = cofactor / prime
  proof {
    divides_all_but_remainder(order, stride)
    prove cofactor >= 2
    divides_multiple(cofactor, common.divisor, order)
    divides_is_transitive(some_prime_of(cofactor), cofactor, order)
    primality.power_has_one_prime(prime, level + 1, some_prime_of(cofactor))
    prove times * common.divisor == prime.power(level)
    divides_multiple(
      order,
      times * (common.of_second * stride.floor_div(order) - common.of_first),
      times * common.of_second * stride - prime.power(level),
    )
  }

  times * common.of_second
}

// Only the multiples of the prime add anything to this sum.
proof fn sum_over_multiples(term: fn(Int) -> Int, prime: Int, laps: Int, extra: Int) {
  require prime >= 2, laps >= 0, 0 <= extra <= prime
  require every multiplier in 0..laps * prime + extra {
    divides(prime, multiplier) or term(multiplier) == 0
  }

  decreases (laps, extra)
  claim range_list(0, laps * prime + extra).sum(term)
    == range_list(0, laps + Int(extra > 0)).sum(lap => term(lap * prime))

  if extra > 0 {
    sum_over_multiples(term, prime, laps, extra - 1)
    divides_multiple(prime, laps, laps * prime)
    divides_both_or_neither(prime, laps * prime + extra - 1, extra - 1)
  } else if laps > 0 {
    sum_over_multiples(term, prime, laps - 1, prime)
  }
}

// Returns how many times a beat is covered once the points are spread out from a center.
spec fn spread_cover(
  points: [Int],
  offsets: [Int],
  order: Int,
  center: Int,
  multiplier: Int,
  beat: Int,
) -> Int {
  opaque

  points.sum(point => landings(offsets, order, beat + multiplier * center - multiplier * point))
}

proof fn spreads_are_walks(
  points: [Int],
  offsets: [Int],
  order: Int,
  center: Int,
  unit: Int,
  steps: Int,
  beat: Int,
) {
  require steps >= 0
  decreases steps
  claim range_list(0, steps)
      .sum(step => spread_cover(points, offsets, order, center, step * unit, beat))
    == points.sum(point => walk(offsets, order, unit * (point - center), steps, beat))

  if steps > 0 {
    spreads_are_walks(points, offsets, order, center, unit, steps - 1, beat)
    unfold spread_cover(points, offsets, order, center, (steps - 1) * unit, beat)
  }
}

// Summed over all the multipliers, only the points that land with the center make any difference.
proof fn spreads_count_landings(
  points: [Int],
  offsets: [Int],
  prime: Int,
  level: Int,
  center: Int,
  unit: Int,
  steps: Int,
  beat: Int,
) {
  spec order = prime.power(level + 1)
  spec earlier = beat - prime.power(level)
  spec change = landings(offsets, order, earlier) - landings(offsets, order, beat)

  require is_prime(prime), level >= 0, unit >= 1, steps >= 1, unit * steps == order

  claim range_list(0, steps).sum(
    step => spread_cover(points, offsets, order, center, step * unit, earlier)
      - spread_cover(points, offsets, order, center, step * unit, beat)
  ) == steps * change * landings(points, steps, center)

  spreads_are_walks(points, offsets, order, center, unit, steps, earlier)
  spreads_are_walks(points, offsets, order, center, unit, steps, beat)
  prove every point in points {
    walk(offsets, order, unit * (point - center), steps, earlier)
        - walk(offsets, order, unit * (point - center), steps, beat)
      == steps * change * Int(divides(steps, center - point))
  } by {
    closed_walk_repeats(offsets, prime, level, unit * (point - center), steps, beat)
    common_factor_cancels(unit, steps, point - center)
    arithmetic.sign_is_ignored(steps, point - center)
  }

  sum_scaled(
    points,
    steps * change,
    point => Int(divides(steps, center - point)),
    point => walk(offsets, order, unit * (point - center), steps, earlier)
      - walk(offsets, order, unit * (point - center), steps, beat),
  )
}

// Where the offsets fail to repeat, the points have to share their landings out evenly.
proof fn points_share_evenly(
  points: [Int],
  offsets: [Int],
  cycle: Int,
  prime: Int,
  level: Int,
  beat: Int,
  center: Int,
) {
  spec order = prime.power(level + 1)
  spec period = prime.power(level)

  require tiles(points, offsets, cycle), is_prime(prime), level >= 0, divides(order, cycle)
  require landings(offsets, order, beat - period) != landings(offsets, order, beat)

  claim prime * landings(points, order, center) == landings(points, period, center)

  prove every multiplier in 0..order {
    if not divides(prime, multiplier) {
      spread_cover(points, offsets, order, center, multiplier, beat - period)
        == spread_cover(points, offsets, order, center, multiplier, beat)
    }
  } by {
    scaled_covers_evenly(
      points,
      offsets,
      cycle,
      prime,
      level + 1,
      multiplier,
      beat - period + multiplier * center,
    )
    scaled_covers_evenly(
      points,
      offsets,
      cycle,
      prime,
      level + 1,
      multiplier,
      beat + multiplier * center,
    )
  }

  sum_over_multiples(
    multiplier => spread_cover(points, offsets, order, center, multiplier, beat - period)
      - spread_cover(points, offsets, order, center, multiplier, beat),
    prime,
    period,
    0,
  )
  spreads_count_landings(points, offsets, prime, level, center, 1, order, beat)
  spreads_count_landings(points, offsets, prime, level, center, prime, period, beat)
  change = landings(offsets, order, beat - period) - landings(offsets, order, beat)
  prove order * change * landings(points, order, center)
    == period * change * landings(points, period, center)
}

pub proof fn one_has_the_level(points: [Int], offsets: [Int], cycle: Int, prime: Int, level: Int) {
  require tiles(points, offsets, cycle), is_prime(prime), 0 <= level < multiplicity(prime, cycle)
  claim has_level(points, prime, level) or has_level(offsets, prime, level)

  order = prime.power(level + 1)
  period = prime.power(level)
  power_divides(prime, level + 1, cycle)
  prove every beat in 0..order {
    every center in 0..order {
      landings(offsets, order, beat - period) == landings(offsets, order, beat)
        or landings(points, order, center - period) == landings(points, order, center)
    }
  } by {
    points_share_evenly(points, offsets, cycle, prime, level, beat, center)
    points_share_evenly(points, offsets, cycle, prime, level, beat, center - period)
    landings_repeat(points, period, center, center - period)
  }
}
