import ./model

fn grid_lines(rhythm: Rhythm, canon: [u8]) -> List<Text> {
  var lines = List<Text>()
  grid(rhythm, 1, canon, line => lines.push(line))
  lines
}

test "a longer cycle has its tens numbered, and a voice wraps around its end" {
  expect grid_lines(Rhythm(12, [0, 1, 5]), "x..x..x..x..").join("\n") == """
    Canon 1: enter on 0 3 6 9
          0         10
          012345678901
       0  xx...x......
       3  ...xx...x...
       6  ......xx...x
       9  ..x......xx.
    """
}

test "each column of a printed grid has one strike" {
  for pattern in 1..(1 << 12) {
    beats = model.beats_of(pattern)
    for starts in model.canons(12, beats) {
      canon = List.filled_by(12, beat => if starts.has(beat) { hit } else { rest })
      lines = grid_lines(Rhythm(12, beats), canon)
      for beat in 0..12 { expect lines[3..].count(row => row[6 + beat] == 'x') == 1 }
    }
  }
}

expect conclusion(Rhythm(64, [0, 32]), :out_of_time(1200))
  == "Time ran out after 1,200 canons. There may be more: try a longer --time-limit."
