// Taking every p-th beat of a tiling gives a shorter one, if one of its two lists keeps to such
// beats. Sands's theorem says that one does, if the cycle has only two prime factors.
import ./arithmetic {
  common_factor_cancels, divides, divides_both_or_neither, divides_multiple, divides_product,
}
import ./dilation { scaled, scaling_tiles }
import ./primality { bezout, is_coprime, is_prime, is_prime_factor }
import ./prime_powers { has_level, repeats_anywhere }
import ./tiling { cover, landings, landings_repeat, roles_can_swap, tiles }

// Returns the points that are a whole number of strides from the start, as those numbers.
pub spec fn strand(points: [Int], stride: Int, start: Int) -> List<Int> {
  require stride >= 1

  points.filter(point => divides(stride, point - start)).map(point => (point - start) / stride)
}

pub spec fn is_one_strand(points: [Int], stride: Int, start: Int) -> Bool {
  every point in points { divides(stride, point - start) }
}

pub spec fn splits(points: [Int], offsets: [Int], stride: Int) -> Bool {
  points.size > 0
    and offsets.size > 0
    and (is_one_strand(points, stride, points[0]) or is_one_strand(offsets, stride, offsets[0]))
}

pub spec fn has_only_primes(number: Int, p: Int, q: Int) -> Bool {
  is_prime(p) and is_prime(q) and p != q and every prime in 2..=number {
    if is_prime_factor(prime, number) { prime == p or prime == q }
  }
}

pub proof fn strand_landings(points: [Int], stride: Int, start: Int, cycle: Int, beat: Int) {
  require stride >= 1, cycle >= 1
  decreases points.size
  claim landings(strand(points, stride, start), cycle, beat)
    == landings(points, stride * cycle, start + stride * beat)

  unfold landings(strand(points, stride, start), cycle, beat)
  if points.last() is some(last) {
    rest = points[..points.size - 1]
    strand_landings(rest, stride, start, cycle, beat)
    unfold landings(strand(rest, stride, start), cycle, beat)
    if divides(stride, last - start) {
      common_factor_cancels(stride, cycle, beat - (last - start) / stride)
    }
  }
}

pub proof fn strands_tile(
  points: [Int],
  offsets: [Int],
  cycle: Int,
  stride: Int,
  start: Int,
  other_start: Int,
) {
  require tiles(points, offsets, cycle),
    divides(stride, cycle),
    is_one_strand(points, stride, start)
  claim tiles(strand(points, stride, start), strand(offsets, stride, other_start), cycle / stride)

  short = cycle / stride
  first = strand(points, stride, start)
  second = strand(offsets, stride, other_start)
  prove every beat in 0..short { cover(first, second, short, beat) == 1 } by {
    original = start + other_start + stride * beat
    tiling.covers_any_beat(points, offsets, cycle, original)
    prove every point in points {
      landings(second, short, beat - (point - start) / stride)
        == landings(offsets, cycle, original - point)
    } by {
      strand_landings(offsets, stride, other_start, short, beat - (point - start) / stride)
    }
  }
}

spec fn inverse(prime: Int, modulus: Int) -> Int {
  opaque

  require is_prime(prime), modulus >= 1, not divides(prime, modulus)
  claim result >= 0 and divides(modulus, prime * result - 1)

  common = bezout(prime, modulus)
  wrapped = common.of_first.floor_mod(modulus)
  proof primality.prime_has_no_other_divisor(prime, common.divisor)
  proof divides_multiple(
    modulus,
    -common.of_second - prime * common.of_first.floor_div(modulus),
    prime * wrapped - 1,
  )
  wrapped
}

proof fn only_strand_landings(points: [Int], prime: Int, start: Int, order: Int, beat: Int) {
  require is_prime(prime),
    order >= 1,
    not divides(prime, order),
    is_one_strand(points, prime, start)
  claim landings(strand(points, prime, start), order, beat)
    == landings(points, order, start + prime * beat)

  undo = inverse(prime, order)
  prove every point in points {
    divides(order, beat - (point - start) / prime) == divides(order, start + prime * beat - point)
  } by {
    apart = beat - (point - start) / prime
    if divides(order, prime * apart) { divides_both_or_neither(order, prime * apart * undo, apart) }
  }
}

pub proof fn only_strand_has_same_levels(points: [Int], p: Int, start: Int, q: Int, level: Int) {
  require is_prime(p), is_prime(q), p != q, level >= 0, is_one_strand(points, p, start)
  claim has_level(strand(points, p, start), q, level) == has_level(points, q, level)

  order = q.power(level + 1)
  period = q.power(level)
  only = strand(points, p, start)
  primality.power_has_one_prime(q, level + 1, p)
  if has_level(points, q, level) {
    prove every beat in 0..order {
      landings(only, order, beat - period) == landings(only, order, beat)
    } by {
      only_strand_landings(points, p, start, order, beat)
      repeats_anywhere(points, order, period, p, start + p * beat)
    }
  } else if has_level(only, q, level) {
    undo = inverse(p, order)
    prove every beat in 0..order {
      landings(points, order, beat - period) == landings(points, order, beat)
    } by {
      landings_from_only_strand(points, p, start, order, beat)
      repeats_anywhere(only, order, period, undo, undo * (beat - start))
    }
  }
}

proof fn landings_from_only_strand(points: [Int], prime: Int, start: Int, order: Int, beat: Int) {
  require is_prime(prime),
    order >= 1,
    not divides(prime, order),
    is_one_strand(points, prime, start)
  claim landings(points, order, beat)
    == landings(strand(points, prime, start), order, inverse(prime, order) * (beat - start))

  undo = inverse(prime, order)
  only_strand_landings(points, prime, start, order, undo * (beat - start))
  landings_repeat(points, order, start + prime * (undo * (beat - start)), beat)
}

// A unit is a number that has neither prime.
spec fn is_a_unit_apart(high: Int, low: Int, p: Int, q: Int) -> Bool {
  high > low and not divides(p, high - low) and not divides(q, high - low)
}

spec fn has_a_unit_gap(points: [Int], p: Int, q: Int) -> Bool {
  any high in points {
    any low in points { is_a_unit_apart(high, low, p, q) }
  }
}

// Take a point that's off the first's strand for p, and one for q. Two of those three will do.
proof fn one_strand_or_a_unit_gap(points: [Int], p: Int, q: Int) {
  require p >= 1, points.size > 0
  claim is_one_strand(points, p, points[0])
    or is_one_strand(points, q, points[0])
    or has_a_unit_gap(points, p, q)
}

proof fn unit_is_coprime(unit: Int, size: Int, cycle: Int, p: Int, q: Int) {
  require cycle >= 1,
    has_only_primes(cycle, p, q),
    divides(size, cycle),
    is_a_unit_apart(unit, 0, p, q)
  claim is_coprime(unit, size)
}

proof fn point_lands_on_itself(points: [Int], cycle: Int, point: Int) {
  require cycle >= 1, points.has(point)
  claim landings(points, cycle, point) >= 1
}

// Two points can't be as far apart as two offsets, even if that's only so around the cycle.
pub proof fn no_gap_is_shared(
  points: [Int],
  offsets: [Int],
  cycle: Int,
  first: Int,
  second: Int,
  low: Int,
  high: Int,
) {
  require tiles(points, offsets, cycle), divides(cycle, second - first - (high - low))
  require points.has(first), points.has(second), offsets.has(low), offsets.has(high)
  claim first == second

  beat = first + high
  tiling.covers_any_beat(points, offsets, cycle, beat)
  point_lands_on_itself(offsets, cycle, high)
  point_lands_on_itself(offsets, cycle, low)
  landings_repeat(offsets, cycle, low, beat - second)
}

// This is Sands's theorem. If both lists had a unit gap, scaling each by the other's would give a
// tiling in which they share a gap.
pub proof fn one_list_is_one_strand(points: [Int], offsets: [Int], cycle: Int, p: Int, q: Int) {
  require tiles(points, offsets, cycle), has_only_primes(cycle, p, q)
  claim splits(points, offsets, p) or splits(points, offsets, q)

  tiling.sizes_multiply(points, offsets, cycle)
  one_strand_or_a_unit_gap(points, p, q)
  one_strand_or_a_unit_gap(offsets, p, q)
  prove every a in points {
    every b in points {
      every c in offsets {
        every d in offsets {
          not (is_a_unit_apart(a, b, p, q) and is_a_unit_apart(c, d, p, q))
        }
      }
    }
  } by {
    unit_is_coprime(a - b, offsets.size, cycle, p, q)
    scaling_tiles(points, c - d, offsets, cycle)
    roles_can_swap(scaled(points, c - d), offsets, cycle)

    // Now both lists have a gap of (a - b) * (c - d).
    scaling_tiles(offsets, a - b, scaled(points, c - d), cycle)
    no_gap_is_shared(
      scaled(offsets, a - b),
      scaled(points, c - d),
      cycle,
      (a - b) * d,
      (a - b) * c,
      (c - d) * b,
      (c - d) * a,
    )
  }
}
