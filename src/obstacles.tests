import ./model
import ./polynomial { Polynomial }

fn obstacle_of(cycle: Int, beats: [Int]) -> Obstacle? {
  polynomial = Polynomial(beats)
  factors = primes.divisors(cycle).filter(order => polynomial.has_cyclotomic_factor(order))
  find_obstacle(Rhythm(cycle, beats), factors)
}

expect obstacle_of(8, [0, 3, 6]) == :uneven
expect obstacle_of(12, [0, 1, 3]) == :wrong_voice_count([3], 3)
expect obstacle_of(8, [0, 1, 2, 5]) == :wrong_voice_count([4, 8], 4)
expect obstacle_of(12, [0, 1, 2, 5, 6, 7]) == :lacks_product(2, 3)
expect obstacle_of(12, [0, 1, 2, 4, 5, 9]) is none
expect obstacle_of(72, [0, 8, 16, 18, 26, 34]) is none

test "in a short cycle, a rhythm has an obstacle exactly when it has no canon" {
  cycle = each(1..=14)
  for pattern in 1..(1 << cycle) {
    beats = model.beats_of(pattern)
    expect (obstacle_of(cycle, beats) is not none) == model.canons(cycle, beats).is_empty()
  }
}

// Six is the first number of strikes with two prime factors.
test "the same holds for every rhythm of six strikes in 24 beats" {
  for pattern in 1..(1 << 24) by 2 {
    if u32(pattern).count_ones() != 6 { continue }
    beats = model.beats_of(pattern)
    expect (obstacle_of(24, beats) is not none) == model.canons(24, beats).is_empty()
  }
}
