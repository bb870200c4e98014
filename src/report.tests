import ./model

fn grid_lines(rhythm: Rhythm, canon: [u8]) -> List<Text> {
  earlier = Console.print.calls.size
  print_grid(rhythm, 1, canon)
  Console.print.calls[earlier..].map(call => "{call.args.t}")
}

test "a longer cycle has its tens numbered, and a voice wraps around its end" {
  expect grid_lines(Rhythm(12, [0, 1, 5]), "x..x..x..x..").join("\n") == """
    Canon 1: enter on 0 3 6 9
          0         10
          012345678901
       0  xx...x......
       3  ...xx...x...
       6  ......xx...x
       9  ..x......xx.
    """
}

test "the ruler gains its line of tens at 11 beats" {
  expect grid_lines(Rhythm(10, [0, 2, 4, 6, 8]), "x........x").join("\n") == """
    Canon 1: enter on 0 9
         0123456789
      0  x.x.x.x.x.
      9  .x.x.x.x.x
    """
  expect grid_lines(Rhythm(11, List.filled_by(11, beat => beat)), "x..........").join("\n") == """
    Canon 1: enter on 0
          0         10
          01234567890
       0  xxxxxxxxxxx
    """
}

test "the ruler and the labels line up with the rows, however many digits a beat has" {
  cycle = each(1, 9, 10, 11, 20, 21, 100, 101, 111, 1000, 1001)
  beats = List.filled_by(cycle, beat => beat)
  lines = grid_lines(Rhythm(cycle, [0]), List.filled(cycle, hit))
  expect lines[0] == "Canon 1: enter on {beats.map(beat => "{beat}").join(" ")}"
  expect lines.size == cycle + if cycle <= 10 { 2 } else { 3 }

  units = lines[lines.size - cycle - 1]
  for beat, row in lines.last_items(cycle) {
    expect row.words().list() == ["{beat}", "{".".repeat(beat)}x{".".repeat(cycle - beat - 1)}"]
    expect row.size == units.size

    column = row.bytes.find_or_end('x')
    expect units[column..column + 1] == "{beat % 10}"
    if cycle > 10 and beat % 10 == 0 { expect lines[1][column..].cut(' ').0 == "{beat}" }
  }
}

test "each column of a printed grid has one strike" {
  for pattern in 1..(1 << 12) {
    beats = model.beats_of(pattern)
    for entries in model.canons(12, beats) {
      canon = List.filled_by(12, beat => if entries.has(beat) { hit } else { rest })
      lines = grid_lines(Rhythm(12, beats), canon)
      for beat in 0..12 { expect lines[3..].count(row => row[6 + beat] == 'x') == 1 }
    }
  }
}

expect conclusion(Rhythm(64, [0, 32]), :out_of_time(1200))
  == "Time ran out after 1,200 canons. There may be more: try a longer --time-limit."
