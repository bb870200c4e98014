import random
import ./drawn
import ./entries { entry_beats }
import ./helpers { dividing_factors, new_search }
import ./model

fn obstacle_of(cycle: Int, beats: [Int]) -> Obstacle? {
  find_obstacle(Rhythm(cycle, beats), dividing_factors(cycle, beats))
}

expect obstacle_of(8, [0, 3, 6]) == :uneven
expect obstacle_of(12, [0, 1, 3]) == :wrong_voice_count([3], 3)
expect obstacle_of(8, [0, 1, 2, 5]) == :wrong_voice_count([4, 8], 4)
expect obstacle_of(12, [0, 1, 2, 5, 6, 7]) == :lacks_product(2, 3, 1)
expect obstacle_of(60, model.played_over(12, [0, 1, 2, 5, 6, 7], 5)) == :lacks_product(2, 3, 5)
expect obstacle_of(12, [0, 1, 2, 4, 5, 9]) is none
expect obstacle_of(72, [0, 8, 16, 18, 26, 34]) is none

test "the shortest pattern is played once for each rotation that leaves the rhythm as it is" {
  cycle = each(1..=12)
  for pattern in 1..(1 << cycle) {
    beats = model.beats_of(pattern)
    shifts = List.filled_by(cycle, shift => shift)
    expect times_played(Rhythm(cycle, beats))
      == shifts.count(shift => beats.all(beat => beats.has((beat + shift) % cycle)))
  }
}

test "in a short cycle, a rhythm has an obstacle exactly when it has no canon" {
  cycle = each(1..=14)
  for pattern in 1..(1 << cycle) {
    beats = model.beats_of(pattern)
    expect (obstacle_of(cycle, beats) is not none) == model.canons(cycle, beats).is_empty()
  }
}

// Six is the first number of strikes with two prime factors.
test "six strikes in 24 beats have an obstacle exactly when they have no canon" {
  for pattern in 1..(1 << 24) by 2 {
    if u32(pattern).count_ones() != 6 { continue }
    beats = model.beats_of(pattern)
    expect (obstacle_of(24, beats) is not none) == model.canons(24, beats).is_empty()
  }
}

// Returns the entries of the canon that the search finds after skipping so many, or else its last.
fn some_canon(cycle: Int, beats: [Int], skipped: Int) -> List<Int> {
  var search = new_search(cycle, beats), found = List<List<u8>>()
  while found.size <= skipped {
    match search.step() {
      :searching => {}
      :found(canon) => found.push(canon)
      :finished => break
    }
  }

  entry_beats(found.last() else panic("the rhythm has a canon"))
}

// A canon's rhythm and entries can swap roles, so each canon gives another rhythm that has one.
test "in a long cycle, a rhythm that has a canon has no obstacle" {
  cycle = each(36, 60, 72, 108, 120, 144, 180)
  var rng = random.new(1)
  for strikes in primes.divisors(cycle) {
    var beats = List.filled_by(strikes, beat => beat)
    for _ in 0..20 {
      beats = some_canon(cycle, beats, rng.below(200))
      expect obstacle_of(cycle, beats) is none
    }
  }
}

// The reason that's printed says that these factors of x^n - 1 are left to the entries, and that
// the product of their values at x = 1 doesn't divide the number of voices.
test "a wrong voice count is explained by numbers that the model confirms" {
  cycle = each(8, 12, 16, 18, 36)
  for pattern in 1..(1 << min(cycle, 10)) {
    beats = model.beats_of(pattern)
    some(:wrong_voice_count(lacking, multiple)) = obstacle_of(cycle, beats) else continue
    var product = 1
    for order in lacking {
      expect cycle % order == 0 and not model.has_factor(cycle, beats, order)
      product *= model.cyclotomic(order).sum()
    }

    expect Set.of(lacking).size == lacking.size and multiple == product
    expect cycle % beats.size == 0 and cycle / beats.size % multiple != 0
  }
}

// A rhythm has a canon just when its repeats do, so division should settle both or neither.
fn expect_same_for_repeats(cycle: Int, beats: [Int], most_beats: Int) {
  is_ruled_out = obstacle_of(cycle, beats) is not none
  for times in 2..=most_beats / cycle {
    repeated = model.played_over(cycle, beats, times)
    expect (obstacle_of(cycle * times, repeated) is not none) == is_ruled_out
  }
}

test "repeats have an obstacle just if the rhythm does, for every rhythm in a short cycle" {
  cycle = each(1..=12)
  for pattern in 1..(1 << cycle) by 2 {
    expect_same_for_repeats(cycle, model.beats_of(pattern), 7 * cycle)
  }
}

// Returns a rhythm that only condition T2 rules out. Its strikes have to have two prime factors.
fn rhythm_lacking_a_product(edit rng: random.Rng, cycle: Int, strikes: Int) -> List<Int> {
  all_beats = List.filled_by(cycle, beat => beat)
  loop {
    beats = rng.sample(all_beats, strikes).sorted()
    if obstacle_of(cycle, beats) is some(:lacks_product(_, _, _)) { return beats }
  }
}

test "repeats in up to 1,024 beats have an obstacle just if the drawn rhythm does" (seed: Int) {
  var rng = random.new(seed)
  (cycle, strikes) = each((24, 6), (30, 6), (36, 12), (40, 10), (45, 15), (72, 6), (96, 6))
  expect_same_for_repeats(cycle, rhythm_lacking_a_product(edit rng, cycle, strikes), 1024)
  expect_same_for_repeats(cycle, drawn.rhythm_with_a_canon(edit rng, cycle), 1024)
}
