// Whether two voices collide depends only on the distance between their entries.
part of board

pub proof fn collision_is_blocked(board: Board, entry: Int, other: Int) {
  spec cycle = board.rhythm.cycle

  require 0 <= entry < cycle, 0 <= other < cycle

  claim if collide(board.rhythm, entry, other) {
    board.ruled_out.has(steps_between(entry, other, cycle))
  }
}
