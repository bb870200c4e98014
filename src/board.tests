import ./helpers { all_clashes }

fn Board.expect_caught_up(self) {
  for gap, lost in @ways_lost {
    expect lost == @rhythm.beats.count(beat => @blockers[(gap - beat).floor_mod(@rhythm.cycle)] > 0)
  }
}

test "a choice that blocks many entries is counted in batches, and none is lost" {
  var board = Board(all_clashes(Rhythm(1000, List.filled_by(250, beat => beat))))
  for (entry, change) in [(0, 1), (500, 1), (500, -1)] {
    board.tally(Choice { entry, enters: true }, change)
    expect not board.catch_up()
    while not board.catch_up() {}
    board.expect_caught_up()
  }
}
