// Any rotation of a canon is a canon, and a canon is a tiling in the terms of src/theory.
part of canon

pub proof fn rotating_keeps_a_canon(rhythm: Rhythm, marks: [u8], other: [u8]) {
  require is_canon(rhythm, marks), is_rotation(marks, other)
  claim is_canon(rhythm, other)

  prove every shift in 0..rhythm.cycle { is_canon(rhythm, rotated(marks, shift)) } by {
    prove every beat in 0..rhythm.cycle {
      is_struck(rhythm, rotated(marks, shift), beat)
        and has_no_collision(rhythm, rotated(marks, shift), beat)
    } by {
      rotating_keeps_one_strike(rhythm, marks, shift, beat)
    }
  }
}

// Returns where a beat of some rotated marks was before the rotation.
spec fn source_of(beat: Int, shift: Int, cycle: Int) -> Int {
  if beat + shift < cycle { beat + shift } else { beat + shift - cycle }
}

proof fn rotating_moves_a_voice(rhythm: Rhythm, marks: [u8], shift: Int, entry: Int, beat: Int) {
  require marks.size == rhythm.cycle, 0 <= shift < rhythm.cycle
  require 0 <= entry < rhythm.cycle, 0 <= beat < rhythm.cycle
  claim plays(rhythm, rotated(marks, shift), entry, beat) == plays(
    rhythm,
    marks,
    source_of(entry, shift, rhythm.cycle),
    source_of(beat, shift, rhythm.cycle),
  )
}

proof fn rotating_keeps_one_strike(rhythm: Rhythm, marks: [u8], shift: Int, beat: Int) {
  require is_canon(rhythm, marks), 0 <= shift < rhythm.cycle, 0 <= beat < rhythm.cycle
  claim is_struck(rhythm, rotated(marks, shift), beat)
  claim has_no_collision(rhythm, rotated(marks, shift), beat)

  cycle = rhythm.cycle
  turned = rotated(marks, shift)
  source = source_of(beat, shift, cycle)
  prove every entry in 0..cycle {
    if plays(rhythm, marks, entry, source) { is_struck(rhythm, turned, beat) }
  } by {
    rotating_moves_a_voice(rhythm, marks, shift, steps_between(shift, entry, cycle), beat)
  }

  prove every first in 0..cycle {
    every second in 0..cycle {
      if plays(rhythm, turned, first, beat) and plays(rhythm, turned, second, beat) {
        first == second
      }
    }
  } by {
    rotating_moves_a_voice(rhythm, marks, shift, first, beat)
    rotating_moves_a_voice(rhythm, marks, shift, second, beat)
  }
}

// Returns the beats on which a voice enters, which is the form that src/theory works with.
pub spec fn entries_of(marks: [u8]) -> List<Int> {
  range_list(0, marks.size).filter(entry => marks.get(entry) == hit)
}

proof fn lands_if_struck(rhythm: Rhythm, entry: Int, beat: Int) {
  require 0 <= entry < rhythm.cycle, 0 <= beat < rhythm.cycle
  claim landings(rhythm.beats, rhythm.cycle, beat - entry) == Int(rhythm.strikes(entry, beat))
}

pub proof fn canon_is_a_tiling(rhythm: Rhythm, marks: [u8]) {
  require is_canon(rhythm, marks)
  claim tiles(rhythm.beats, entries_of(marks), rhythm.cycle)

  cycle = rhythm.cycle
  every_beat = range_list(0, cycle)
  prove every beat in 0..cycle { cover(entries_of(marks), rhythm.beats, cycle, beat) == 1 } by {
    unfold cover(entries_of(marks), rhythm.beats, cycle, beat)
    filter_sum(
      every_beat,
      entry => marks.get(entry) == hit,
      entry => landings(rhythm.beats, cycle, beat - entry),
    )
    prove every entry in 0..cycle {
      landings(rhythm.beats, cycle, beat - entry) == Int(rhythm.strikes(entry, beat))
    } by {
      lands_if_struck(rhythm, entry, beat)
    }

    prove every voice in 0..cycle {
      if plays(rhythm, marks, voice, beat) {
        cover(entries_of(marks), rhythm.beats, cycle, beat) == 1
      }
    } by {
      sum_differs_at(
        every_beat,
        voice,
        entry => if marks.get(entry) == hit {
          landings(rhythm.beats, cycle, beat - entry)
        } else {
          0
        },
        _ => 0,
      )
    }
  }

  unfold tiles(entries_of(marks), rhythm.beats, cycle)
  tiling.roles_can_swap(entries_of(marks), rhythm.beats, cycle)
}
