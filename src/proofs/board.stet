// What a voice blocks: every entry that would collide with it, and none that a canon pairs with it.
part of board

pub proof fn collision_is_blocked(board: Board, entry: Int, other: Int) {
  spec cycle = board.rhythm.cycle

  require 0 <= entry < cycle, 0 <= other < cycle

  claim if collide(board.rhythm, entry, other) {
    board.clashes.has(steps_between(entry, other, cycle))
  }

  clash_means_collision(board.rhythm, entry, other)
}

pub proof fn canon_is_not_blocked(board: Board, target: [u8], entry: Int, other: Int) {
  spec cycle = board.rhythm.cycle

  require is_canon(board.rhythm, target), target.get(entry) == hit, target.get(other) == hit

  claim entry == other or not board.clashes.has(steps_between(entry, other, cycle))

  prove entry == other or has_voices_apart(target, steps_between(entry, other, cycle))
}

proof fn clash_means_collision(rhythm: Rhythm, entry: Int, other: Int) {
  require 0 <= entry < rhythm.cycle, 0 <= other < rhythm.cycle
  claim collide(rhythm, entry, other) == is_clash(rhythm, steps_between(entry, other, rhythm.cycle))

  cycle = rhythm.cycle
  apart = steps_between(entry, other, cycle)

  // Given two of the rhythm's beats that are this far apart, find where the voices meet.
  prove every first in rhythm.beats {
    every second in rhythm.beats {
      if apart == steps_between(second, first, cycle) { collide(rhythm, entry, other) }
    }
  } by {
    beat = if entry + first < cycle { entry + first } else { entry + first - cycle }
    prove steps_between(entry, beat, cycle) == first and steps_between(other, beat, cycle) == second
  }
}
