// What the search may conclude when the board is full, and when it has a gap.
part of search

proof fn full_board_is_a_canon(board: Board, choices: [Choice], marks: [u8]) {
  require every choice in choices { 0 <= choice.entry < board.rhythm.cycle }
  require is_tallied(board, choices), voices_keep_apart(board.rhythm, choices)
  require every beat in 0..board.rhythm.cycle { board.strikes[beat] != 0 }
  require marks.size == board.rhythm.cycle, marks_voices(marks, choices)
  claim is_canon(board.rhythm, marks)

  rhythm = board.rhythm
  prove every beat in 0..rhythm.cycle { is_struck(rhythm, marks, beat) } by {
    prove any choice in choices { choice.sounds(rhythm, beat) }
  }
}

// An extra voice would strike a beat that the smaller canon already fills.
proof fn no_canon_contains_another(rhythm: Rhythm, smaller: [u8], larger: [u8]) {
  require is_canon(rhythm, smaller), is_canon(rhythm, larger)
  require every entry in 0..rhythm.cycle {
    if smaller[entry] == hit { larger[entry] == hit }
  }

  claim smaller == larger

  prove every entry in 0..rhythm.cycle { smaller[entry] == larger[entry] } by {
    beat = (entry + rhythm.beats[0]) % rhythm.cycle
    prove rhythm.strikes(entry, beat)
  }
}

// A canon has no two entries at a distance that's ruled out, so the choices that it follows block
// none of its other voices.
proof fn new_voice_is_open(board: Board, choices: [Choice], target: [u8], entry: Int) {
  require is_tallied(board, choices), is_canon(board.rhythm, target), follows(target, choices)
  require target.get(entry) == hit,
    every choice in choices { not choice.enters or choice.entry != entry }
  claim board.blockers[entry] == 0

  prove every choice in choices {
    not choice.blocks(board.rhythm.cycle, board.ruled_out, entry)
  }
}

// If the voice that fills the gap in the target were blocked, the target would break a choice.
proof fn canon_has_an_open_entry(board: Board, choices: [Choice], gap: Int, target: [u8]) {
  require every choice in choices { 0 <= choice.entry < board.rhythm.cycle }
  require is_tallied(board, choices), 0 <= gap < board.rhythm.cycle, board.strikes[gap] == 0
  require is_canon(board.rhythm, target), follows(target, choices)
  claim any entry in 0..board.rhythm.cycle {
    plays(board.rhythm, target, entry, gap) and board.blockers[entry] == 0
  }

  rhythm = board.rhythm
  prove every choice in choices { not choice.sounds(rhythm, gap) }
  prove every entry in 0..rhythm.cycle {
    if plays(rhythm, target, entry, gap) { board.blockers[entry] == 0 }
  } by {
    new_voice_is_open(board, choices, target, entry)
  }
}
