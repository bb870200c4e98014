// Any rotation of a canon is a canon.
part of canon

pub proof fn rotating_keeps_a_canon(rhythm: Rhythm, marks: [u8], other: [u8]) {
  require is_canon(rhythm, marks), is_rotation(marks, other)
  claim is_canon(rhythm, other)

  prove every shift in 0..rhythm.cycle { is_canon(rhythm, rotated(marks, shift)) } by {
    prove every beat in 0..rhythm.cycle {
      is_struck(rhythm, rotated(marks, shift), beat)
        and has_no_collision(rhythm, rotated(marks, shift), beat)
    } by {
      rotating_keeps_one_strike(rhythm, marks, shift, beat)
    }
  }
}

// Returns where a beat of some rotated marks was before the rotation.
spec fn source_of(beat: Int, shift: Int, cycle: Int) -> Int {
  if beat + shift < cycle { beat + shift } else { beat + shift - cycle }
}

proof fn rotating_moves_a_voice(rhythm: Rhythm, marks: [u8], shift: Int, entry: Int, beat: Int) {
  require marks.size == rhythm.cycle, 0 <= shift < rhythm.cycle
  require 0 <= entry < rhythm.cycle, 0 <= beat < rhythm.cycle
  claim plays(rhythm, rotated(marks, shift), entry, beat) == plays(
    rhythm,
    marks,
    source_of(entry, shift, rhythm.cycle),
    source_of(beat, shift, rhythm.cycle),
  )
}

proof fn rotating_keeps_one_strike(rhythm: Rhythm, marks: [u8], shift: Int, beat: Int) {
  require is_canon(rhythm, marks), 0 <= shift < rhythm.cycle, 0 <= beat < rhythm.cycle
  claim is_struck(rhythm, rotated(marks, shift), beat)
  claim has_no_collision(rhythm, rotated(marks, shift), beat)

  cycle = rhythm.cycle
  turned = rotated(marks, shift)
  source = source_of(beat, shift, cycle)
  prove every entry in 0..cycle {
    if plays(rhythm, marks, entry, source) { is_struck(rhythm, turned, beat) }
  } by {
    rotating_moves_a_voice(rhythm, marks, shift, steps_between(shift, entry, cycle), beat)
  }

  prove every first in 0..cycle {
    every second in 0..cycle {
      if plays(rhythm, turned, first, beat) and plays(rhythm, turned, second, beat) {
        first == second
      }
    }
  } by {
    rotating_moves_a_voice(rhythm, marks, shift, first, beat)
    rotating_moves_a_voice(rhythm, marks, shift, second, beat)
  }
}
