// Whether two voices collide depends only on the distance between their entries.
part of board

proof fn clash_means_collision(rhythm: Rhythm, entry: Int, other: Int) {
  require 0 <= entry < rhythm.cycle, 0 <= other < rhythm.cycle
  claim collide(rhythm, entry, other) == is_clash(rhythm, steps_between(entry, other, rhythm.cycle))

  cycle = rhythm.cycle
  apart = steps_between(entry, other, cycle)

  // Given two of the rhythm's beats that are this far apart, find where the voices meet.
  prove every first in rhythm.beats {
    every second in rhythm.beats {
      if apart == steps_between(second, first, cycle) { collide(rhythm, entry, other) }
    }
  } by {
    beat = if entry + first < cycle { entry + first } else { entry + first - cycle }
    prove steps_between(entry, beat, cycle) == first and steps_between(other, beat, cycle) == second
  }
}
