// What the search may conclude when the board is full, and when a gap can't be filled.
part of search

proof fn full_board_is_a_canon(board: Board, choices: [Choice], pattern: [u8]) {
  require every choice in choices { 0 <= choice.entry < board.rhythm.cycle }
  require is_tallied(board, choices), voices_keep_apart(board.rhythm, choices)
  require every beat in 0..board.rhythm.cycle { board.strikes[beat] != 0 }
  require pattern.size == board.rhythm.cycle, marks_voices(pattern, choices)
  claim is_canon(board.rhythm, pattern)

  rhythm = board.rhythm
  prove every beat in 0..rhythm.cycle { is_struck(rhythm, pattern, beat) } by {
    prove any choice in choices { choice.sounds(rhythm, beat) }
  }
}

// An extra voice would strike a beat that the smaller canon already fills.
proof fn no_canon_contains_another(rhythm: Rhythm, smaller: [u8], larger: [u8]) {
  require is_canon(rhythm, smaller), is_canon(rhythm, larger)
  require every entry in 0..rhythm.cycle {
    if smaller[entry] == hit { larger[entry] == hit }
  }

  claim smaller == larger

  prove every entry in 0..rhythm.cycle { smaller[entry] == larger[entry] } by {
    beat = (entry + rhythm.beats[0]) % rhythm.cycle
    prove rhythm.strikes(entry, beat)
  }
}

// The voice that fills the gap in the target is blocked, so the target breaks one of the choices.
proof fn dead_end_has_no_canon(board: Board, choices: [Choice], gap: Int, target: [u8]) {
  require every choice in choices { 0 <= choice.entry < board.rhythm.cycle }
  require is_tallied(board, choices), 0 <= gap < board.rhythm.cycle, board.strikes[gap] == 0
  require every entry in 0..board.rhythm.cycle {
    if board.rhythm.strikes(entry, gap) { board.blockers[entry] != 0 }
  }

  claim not (is_canon(board.rhythm, target) and follows(target, choices))

  rhythm = board.rhythm
  if is_canon(rhythm, target) and follows(target, choices) {
    prove every choice in choices { not choice.sounds(rhythm, gap) }
    prove every entry in 0..rhythm.cycle {
      if rhythm.strikes(entry, gap) { not plays(rhythm, target, entry, gap) }
    } by {
      prove any choice in choices { choice.blocks(rhythm, entry) }
    }
  }
}
