// Coven and Meyerowitz's condition T1: each cyclotomic factor whose order is a power of a prime
// puts that prime into the number of terms of any polynomial that it divides.
import ./arithmetic { divides }
import ./primality { is_prime, multiplicity, power_divides }
import ./prime_powers { has_level, one_has_the_level, repeats_anywhere }
import ./tiling { landings, tiles }

spec fn levels_had(points: [Int], prime: Int, from: Int, to: Int) -> Int {
  range_list(from, to).count(level => has_level(points, prime, level))
}

proof fn divides_total(divisor: Int, terms: Int, term: fn(Int) -> Int) {
  require divisor >= 1, every i in 0..terms { divides(divisor, term(i)) }
  decreases terms
  claim divides(divisor, range_list(0, terms).sum(term))

  if terms > 0 { divides_total(divisor, terms - 1, term) }
}

// Folding a cycle down by a level adds up `prime` counts, which are equal if the points have it.
proof fn levels_divide_landings(points: [Int], prime: Int, from: Int, to: Int, beat: Int) {
  require prime >= 2, 0 <= from <= to
  decreases to - from
  claim divides(
    prime.power(levels_had(points, prime, from, to)),
    landings(points, prime.power(from), beat),
  )

  period = prime.power(from)
  if from == to { return }

  order = prime.power(from + 1)
  divisor = prime.power(levels_had(points, prime, from + 1, to))
  prove range_list(from, to) == [from] + range_list(from + 1, to)
  tiling.landings_fold(points, period, prime, beat)
  if has_level(points, prime, from) {
    each = landings(points, order, beat)
    prove every lap in 0..prime { landings(points, order, beat - lap * period) == each } by {
      repeats_anywhere(points, order, period, lap, beat)
    }

    sum_bounds(
      range_list(0, prime),
      lap => landings(points, order, beat - lap * period),
      each,
      each,
    )
    levels_divide_landings(points, prime, from + 1, to, beat)
  } else {
    prove every lap in 0..prime {
      divides(divisor, landings(points, order, beat - lap * period))
    } by {
      levels_divide_landings(points, prime, from + 1, to, beat - lap * period)
    }

    divides_total(divisor, prime, lap => landings(points, order, beat - lap * period))
  }
}

proof fn levels_divide_size(points: [Int], prime: Int, levels: Int) {
  require prime >= 2, levels >= 0, points.size > 0
  claim levels_had(points, prime, 0, levels) <= multiplicity(prime, points.size)

  levels_divide_landings(points, prime, 0, levels, 0)
  tiling.all_land_on_one_beat(points, 0)
  power_divides(prime, levels_had(points, prime, 0, levels), points.size)
}

pub proof fn lacking_levels_divide_offsets(points: [Int], offsets: [Int], cycle: Int, prime: Int) {
  spec levels = multiplicity(prime, cycle)
  spec lacking = range_list(0, levels).count(level => not has_level(points, prime, level))

  require tiles(points, offsets, cycle), is_prime(prime)

  claim divides(prime.power(lacking), offsets.size)

  prove every level in 0..levels {
    has_level(points, prime, level) or has_level(offsets, prime, level)
  } by {
    one_has_the_level(points, offsets, cycle, prime, level)
  }

  tiling.sizes_multiply(points, offsets, cycle)
  levels_divide_size(offsets, prime, levels)
  power_divides(prime, lacking, offsets.size)
}

// If both had a level, their sizes would hold the prime more often than the cycle does.
pub proof fn just_one_has_the_level(
  points: [Int],
  offsets: [Int],
  cycle: Int,
  prime: Int,
  level: Int,
) {
  require tiles(points, offsets, cycle), is_prime(prime), 0 <= level < multiplicity(prime, cycle)
  claim has_level(points, prime, level) != has_level(offsets, prime, level)

  levels = multiplicity(prime, cycle)
  prove every each in 0..levels {
    has_level(points, prime, each) or has_level(offsets, prime, each)
  } by {
    one_has_the_level(points, offsets, cycle, prime, each)
  }

  tiling.sizes_multiply(points, offsets, cycle)
  levels_divide_size(points, prime, levels)
  levels_divide_size(offsets, prime, levels)
  primality.multiplicities_add(prime, points.size, offsets.size)
  shared_level_counts_twice(points, offsets, prime, level, levels)
}

proof fn shared_level_counts_twice(
  points: [Int],
  offsets: [Int],
  prime: Int,
  level: Int,
  levels: Int,
) {
  spec is_shared =
    0 <= level < levels and has_level(points, prime, level) and has_level(offsets, prime, level)

  require every each in 0..levels {
    has_level(points, prime, each) or has_level(offsets, prime, each)
  }

  decreases levels

  claim levels_had(points, prime, 0, levels) + levels_had(offsets, prime, 0, levels)
    >= levels + Int(is_shared)

  if levels > 0 {
    shared_level_counts_twice(points, offsets, prime, level, levels - 1)
  }
}
