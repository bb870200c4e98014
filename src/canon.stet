// What a canon is. The program's claims are stated in these terms.
part proofs/canon

import ./entries { has_entries, hit, is_rotation, rest, rotated }
import ./rhythm { Rhythm, steps_between }
import ./theory/tiling { cover, landings, tiles }

pub spec fn is_canon(rhythm: Rhythm, marks: [u8]) -> Bool {
  marks.size == rhythm.cycle
    and every mark in marks { mark == hit or mark == rest }
    and every beat in 0..rhythm.cycle { is_struck(rhythm, marks, beat) }
    and every beat in 0..rhythm.cycle { has_no_collision(rhythm, marks, beat) }
}

pub spec fn has_no_canon(rhythm: Rhythm) -> Bool {
  every marks: List<u8> { not is_canon(rhythm, marks) }
}

// Says whether this is a canon in which a voice enters on each named beat.
pub spec fn fits(rhythm: Rhythm, named: [Int], marks: [u8]) -> Bool {
  is_canon(rhythm, marks) and has_entries(marks, named)
}

pub spec fn no_canon_fits(rhythm: Rhythm, named: [Int]) -> Bool {
  every marks: List<u8> { not fits(rhythm, named, marks) }
}

// Says whether a voice enters at `entry`, and strikes this beat.
pub spec fn plays(rhythm: Rhythm, marks: [u8], entry: Int, beat: Int) -> Bool {
  marks.get(entry) == hit and rhythm.strikes(entry, beat)
}

pub spec fn is_struck(rhythm: Rhythm, marks: [u8], beat: Int) -> Bool {
  any entry in 0..rhythm.cycle { plays(rhythm, marks, entry, beat) }
}

pub spec fn has_no_collision(rhythm: Rhythm, marks: [u8], beat: Int) -> Bool {
  every first in 0..rhythm.cycle {
    every second in 0..rhythm.cycle {
      if plays(rhythm, marks, first, beat) and plays(rhythm, marks, second, beat) {
        first == second
      }
    }
  }
}
