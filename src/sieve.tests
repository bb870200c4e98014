import random
import ./drawn
import ./helpers { dividing_factors }
import ./model
import ./obstacles { find_obstacle }

fn is_ruled_out(cycle: Int, beats: [Int]) -> Bool {
  Sieve(cycle, beats.size).rules_out(Rhythm(cycle, beats))
}

test "the sieve rules out just what division does by the number of voices, in a short cycle" {
  cycle = each(1..=16)
  for pattern in 1..(1 << cycle) {
    beats = model.beats_of(pattern)
    if cycle % beats.size != 0 { continue }
    obstacle = find_obstacle(Rhythm(cycle, beats), dividing_factors(cycle, beats))
    expect is_ruled_out(cycle, beats) == (obstacle is some(:wrong_voice_count(_, _)))
  }
}

test "the sieve lets a rhythm with a canon through, in a long cycle" (seed: Int) {
  var rng = random.new(seed)
  for cycle in [256, 360, 729, 900, 1024] {
    expect not is_ruled_out(cycle, drawn.rhythm_with_a_canon(edit rng, cycle))
  }
}
