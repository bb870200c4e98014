// A canon as a tiling: two lists of numbers whose sums land on each beat of a cycle once. Here the
// rhythm and the entries have the same form, so they can swap roles.
import ./arithmetic { divides, divides_all_but_remainder }

// Returns how many of the points land on this beat, when they're wrapped around a cycle.
pub spec fn landings(points: [Int], cycle: Int, beat: Int) -> Int {
  opaque

  claim result >= 0

  points.sum(point => Int(divides(cycle, beat - point)))
}

// Returns how many sums of a point and an offset land on this beat.
pub spec fn cover(points: [Int], offsets: [Int], cycle: Int, beat: Int) -> Int {
  opaque

  claim result >= 0

  points.sum(point => landings(offsets, cycle, beat - point))
}

pub spec fn tiles(points: [Int], offsets: [Int], cycle: Int) -> Bool {
  opaque

  claim if result { cycle >= 1 }

  cycle >= 1 and every beat in 0..cycle { cover(points, offsets, cycle, beat) == 1 }
}

pub proof fn landings_repeat(points: [Int], cycle: Int, beat: Int, other: Int) {
  require divides(cycle, beat - other)
  claim landings(points, cycle, beat) == landings(points, cycle, other)

  prove every point in points {
    divides(cycle, beat - point) == divides(cycle, other - point)
  }
}

pub proof fn covers_any_beat(points: [Int], offsets: [Int], cycle: Int, beat: Int) {
  require tiles(points, offsets, cycle)
  claim cover(points, offsets, cycle, beat) == 1

  wrapped = beat.floor_mod(cycle)
  divides_all_but_remainder(cycle, beat)
  prove every point in points {
    landings(offsets, cycle, beat - point) == landings(offsets, cycle, wrapped - point)
  } by {
    landings_repeat(offsets, cycle, beat - point, wrapped - point)
  }

  unfold cover(points, offsets, cycle, wrapped)
}

pub proof fn roles_can_swap(points: [Int], offsets: [Int], cycle: Int) {
  require tiles(points, offsets, cycle)
  claim tiles(offsets, points, cycle)

  prove every beat in 0..cycle {
    cover(offsets, points, cycle, beat) == cover(points, offsets, cycle, beat)
  } by {
    sum_by_rows_or_columns(
      points,
      offsets,
      (point, offset) => Int(divides(cycle, beat - point - offset)),
      point => landings(offsets, cycle, beat - point),
      offset => landings(points, cycle, beat - offset),
    )
  }
}

// A multiple of `short` is in just one of the laps that make up a longer cycle.
proof fn is_in_one_lap(short: Int, laps: Int, number: Int) {
  require short >= 1, laps >= 1
  claim Int(divides(short, number))
    == range_list(0, laps).sum(lap => Int(divides(short * laps, number - lap * short)))

  if divides(short, number) {
    quotient = number / short
    its_lap = quotient.floor_mod(laps)
    prove every lap in 0..laps {
      divides(short * laps, number - lap * short) == (lap == its_lap)
    }

    sum_differs_at(
      range_list(0, laps),
      its_lap,
      lap => Int(divides(short * laps, number - lap * short)),
      _ => 0,
    )
  }
}

pub proof fn landings_fold(points: [Int], short: Int, laps: Int, beat: Int) {
  require short >= 1, laps >= 1
  claim landings(points, short, beat)
    == range_list(0, laps).sum(lap => landings(points, short * laps, beat - lap * short))

  prove every point in points {
    Int(divides(short, beat - point))
      == range_list(0, laps).sum(lap => Int(divides(short * laps, beat - point - lap * short)))
  } by {
    is_in_one_lap(short, laps, beat - point)
  }

  sum_by_rows_or_columns(
    points,
    range_list(0, laps),
    (point, lap) => Int(divides(short * laps, beat - point - lap * short)),
    point => Int(divides(short, beat - point)),
    lap => landings(points, short * laps, beat - lap * short),
  )
}

pub proof fn cover_folds(points: [Int], offsets: [Int], short: Int, laps: Int, beat: Int) {
  require short >= 1, laps >= 1
  claim cover(points, offsets, short, beat)
    == range_list(0, laps).sum(lap => cover(points, offsets, short * laps, beat - lap * short))

  prove every point in points {
    landings(offsets, short, beat - point)
      == range_list(0, laps).sum(lap => landings(offsets, short * laps, beat - point - lap * short))
  } by {
    landings_fold(offsets, short, laps, beat - point)
  }

  sum_by_rows_or_columns(
    points,
    range_list(0, laps),
    (point, lap) => landings(offsets, short * laps, beat - point - lap * short),
    point => landings(offsets, short, beat - point),
    lap => cover(points, offsets, short * laps, beat - lap * short),
  )
}

pub proof fn covers_a_shorter_cycle_evenly(
  points: [Int],
  offsets: [Int],
  cycle: Int,
  short: Int,
  beat: Int,
) {
  require tiles(points, offsets, cycle), divides(short, cycle)
  claim cover(points, offsets, short, beat) == cycle / short

  laps = cycle / short
  cover_folds(points, offsets, short, laps, beat)
  prove every lap in 0..laps {
    cover(points, offsets, short * laps, beat - lap * short) == 1
  } by {
    covers_any_beat(points, offsets, cycle, beat - lap * short)
  }
}

pub proof fn all_land_on_one_beat(points: [Int], beat: Int) {
  claim landings(points, 1, beat) == points.size
}

pub proof fn all_cover_one_beat(points: [Int], offsets: [Int], beat: Int) {
  claim cover(points, offsets, 1, beat) == points.size * offsets.size
}

pub proof fn sizes_multiply(points: [Int], offsets: [Int], cycle: Int) {
  require tiles(points, offsets, cycle)
  claim points.size * offsets.size == cycle
  claim divides(points.size, cycle) and divides(offsets.size, cycle)
  claim cycle / points.size == offsets.size

  covers_a_shorter_cycle_evenly(points, offsets, cycle, 1, 0)
  all_cover_one_beat(points, offsets, 0)
}
