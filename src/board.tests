import ./helpers { all_clashes }

fn Board.expect_caught_up(self) {
  for gap, lost in @ways_lost {
    expect lost == @rhythm.beats.count(beat => @blockers[(gap - beat).floor_mod(@rhythm.cycle)] > 0)
  }
}

fn new_board(rhythm: Rhythm) -> Board {
  Board(rhythm, all_clashes(rhythm).ruled_out(fixed_voices: 1))
}

test "a choice that blocks many entries is counted in batches, and none is lost" {
  var board = new_board(Rhythm(1000, List.filled_by(250, beat => beat)))
  for (entry, change) in [(0, 1), (500, 1), (500, -1)] {
    board.tally(Choice { entry, enters: true }, change)
    expect not board.catch_up()
    while not board.catch_up() {}
    board.expect_caught_up()
  }
}

test "a long cycle is scanned in batches, and the first of the hardest gaps is found" {
  cycle = 3 * batch_size + 1
  var board = new_board(Rhythm(cycle, [0, 1, 3]))
  for entry in [cycle - 3, 2 * batch_size - 2, batch_size - 3, 10, 2 * batch_size + 3] {
    board.tally(Choice { entry, enters: true }, 1)
    expect not board.catch_up()
    while not board.catch_up() {}

    gaps = List.filled_by(cycle, beat => beat).filter(beat => board.strikes[beat] == 0)
    expect board.hardest_gap() == gaps.min_by(gap => (-board.ways_lost[gap], gap))
  }
}
