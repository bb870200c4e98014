// Any rotation of a canon is a canon.
part of canon

pub proof fn rotating_keeps_a_canon(rhythm: Rhythm, entries: [u8], other: [u8]) {
  require is_canon(rhythm, entries), is_rotation(entries, other)
  claim is_canon(rhythm, other)

  prove every shift in 0..rhythm.cycle { is_canon(rhythm, rotated(entries, shift)) } by {
    prove every beat in 0..rhythm.cycle {
      is_struck(rhythm, rotated(entries, shift), beat)
        and has_no_collision(rhythm, rotated(entries, shift), beat)
    } by {
      rotating_keeps_one_strike(rhythm, entries, shift, beat)
    }
  }
}

// Returns where a beat of a rotated pattern was before the rotation.
spec fn source_of(beat: Int, shift: Int, cycle: Int) -> Int {
  if beat + shift < cycle { beat + shift } else { beat + shift - cycle }
}

proof fn rotating_moves_a_voice(rhythm: Rhythm, entries: [u8], shift: Int, entry: Int, beat: Int) {
  require entries.size == rhythm.cycle, 0 <= shift < rhythm.cycle
  require 0 <= entry < rhythm.cycle, 0 <= beat < rhythm.cycle
  claim plays(rhythm, rotated(entries, shift), entry, beat) == plays(
    rhythm,
    entries,
    source_of(entry, shift, rhythm.cycle),
    source_of(beat, shift, rhythm.cycle),
  )
}

proof fn rotating_keeps_one_strike(rhythm: Rhythm, entries: [u8], shift: Int, beat: Int) {
  require is_canon(rhythm, entries), 0 <= shift < rhythm.cycle, 0 <= beat < rhythm.cycle
  claim is_struck(rhythm, rotated(entries, shift), beat)
  claim has_no_collision(rhythm, rotated(entries, shift), beat)

  cycle = rhythm.cycle
  turned = rotated(entries, shift)
  source = source_of(beat, shift, cycle)
  prove every entry in 0..cycle {
    if plays(rhythm, entries, entry, source) { is_struck(rhythm, turned, beat) }
  } by {
    rotating_moves_a_voice(rhythm, entries, shift, steps_between(shift, entry, cycle), beat)
  }

  prove every first in 0..cycle {
    every second in 0..cycle {
      if plays(rhythm, turned, first, beat) and plays(rhythm, turned, second, beat) {
        first == second
      }
    }
  } by {
    rotating_moves_a_voice(rhythm, entries, shift, first, beat)
    rotating_moves_a_voice(rhythm, entries, shift, second, beat)
  }
}
