// A pattern that's played several times over has the same tilings as it does in one lap, and the
// same cyclotomic factors of that shorter cycle.
import ./arithmetic { divides }
import ./cyclotomic { has_factor, remainder_at }
import ./primality { primes_of }
import ./tiling { cover, landings, tiles }

// Says whether the points are their first `size`, played in each lap of `period` beats.
pub spec fn is_in_laps(points: [Int], size: Int, period: Int, laps: Int) -> Bool {
  size >= 1
    and period >= 1
    and laps >= 1
    and size <= points.size == size * laps
    and every i in size..points.size { points[i] == points[i - size] + period }
}

proof fn landings_by_lap(points: [Int], size: Int, period: Int, laps: Int, order: Int, beat: Int) {
  require is_in_laps(points, size, period, laps)
  decreases laps
  claim landings(points, order, beat)
    == range_list(0, laps).sum(lap => landings(points[..size], order, beat - lap * period))

  if laps > 1 {
    start = size * (laps - 1)
    shift = (laps - 1) * period
    landings_by_lap(points[..start], size, period, laps - 1, order, beat)
    prove every i in 0..size { points[start + i] == points[i] + shift } by {
      point_in_lap(points, size, period, laps, laps - 1, i)
    }

    shifted_landings(points[..start], points[..size], shift, order, beat)
  }
}

proof fn point_in_lap(points: [Int], size: Int, period: Int, laps: Int, lap: Int, i: Int) {
  require is_in_laps(points, size, period, laps), 0 <= lap < laps, 0 <= i < size
  decreases lap
  claim points.get(size * lap + i) == points[i] + lap * period

  if lap > 0 { point_in_lap(points, size, period, laps, lap - 1, i) }
}

proof fn shifted_landings(earlier: [Int], pattern: [Int], shift: Int, order: Int, beat: Int) {
  claim landings(earlier + pattern.map(point => point + shift), order, beat)
    == landings(earlier, order, beat) + landings(pattern, order, beat - shift)
}

pub proof fn one_lap_tiles(points: [Int], offsets: [Int], size: Int, period: Int, laps: Int) {
  require is_in_laps(points, size, period, laps), tiles(points, offsets, period * laps)
  claim tiles(points[..size], offsets, period)

  pattern = points[..size]
  tiling.roles_can_swap(points, offsets, period * laps)
  prove every beat in 0..period { cover(offsets, pattern, period, beat) == 1 } by {
    prove every offset in offsets {
      landings(pattern, period, beat - offset) == landings(points, period * laps, beat - offset)
    } by {
      landings_by_lap(points, size, period, laps, period * laps, beat - offset)
      tiling.landings_fold(pattern, period, laps, beat - offset)
    }
  }
}

proof fn laps_multiply_remainder(
  points: [Int],
  size: Int,
  period: Int,
  laps: Int,
  order: Int,
  primes: [Int],
  exponent: Int,
) {
  require is_in_laps(points, size, period, laps), divides(order, period)
  decreases primes.size
  claim remainder_at(points, order, primes, exponent)
    == laps * remainder_at(points[..size], order, primes, exponent)

  if primes.last() is some(prime) and prime >= 2 {
    earlier = primes[..primes.size - 1]
    laps_multiply_remainder(points, size, period, laps, order, earlier, exponent - order / prime)
    laps_multiply_remainder(points, size, period, laps, order, earlier, exponent)
  } else {
    pattern = points[..size]
    each = landings(pattern, order, exponent)
    landings_by_lap(points, size, period, laps, order, exponent)
    prove every lap in 0..laps { landings(pattern, order, exponent - lap * period) == each } by {
      tiling.landings_repeat(pattern, order, exponent, exponent - lap * period)
    }

    sum_bounds(
      range_list(0, laps),
      lap => landings(pattern, order, exponent - lap * period),
      each,
      each,
    )
  }
}

pub proof fn one_lap_has_the_factor(points: [Int], size: Int, period: Int, laps: Int, order: Int) {
  require is_in_laps(points, size, period, laps), divides(order, period)
  claim has_factor(points[..size], order) == has_factor(points, order)

  prove every exponent in 0..order {
    (remainder_at(points, order, primes_of(order), exponent) == 0)
      == (remainder_at(points[..size], order, primes_of(order), exponent) == 0)
  } by {
    laps_multiply_remainder(points, size, period, laps, order, primes_of(order), exponent)
  }
}
