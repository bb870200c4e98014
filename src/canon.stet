// What a canon is. The program's claims are stated in these terms.
part proofs/canon

import ./entries { has_entries, hit, is_rotation, rest, rotated }
import ./rhythm { Rhythm, steps_between }

pub spec fn is_canon(rhythm: Rhythm, entries: [u8]) -> Bool {
  entries.size == rhythm.cycle
    and every mark in entries { mark == hit or mark == rest }
    and every beat in 0..rhythm.cycle { is_struck(rhythm, entries, beat) }
    and every beat in 0..rhythm.cycle { has_no_collision(rhythm, entries, beat) }
}

pub spec fn has_no_canon(rhythm: Rhythm) -> Bool {
  every entries: List<u8> { not is_canon(rhythm, entries) }
}

// Says whether this is a canon in which a voice enters on each named beat.
pub spec fn fits(rhythm: Rhythm, named: [Int], entries: [u8]) -> Bool {
  is_canon(rhythm, entries) and has_entries(entries, named)
}

pub spec fn no_canon_fits(rhythm: Rhythm, named: [Int]) -> Bool {
  every entries: List<u8> { not fits(rhythm, named, entries) }
}

// Says whether a voice enters at `entry`, and strikes this beat.
pub spec fn plays(rhythm: Rhythm, entries: [u8], entry: Int, beat: Int) -> Bool {
  entries.get(entry) == hit and rhythm.strikes(entry, beat)
}

pub spec fn is_struck(rhythm: Rhythm, entries: [u8], beat: Int) -> Bool {
  any entry in 0..rhythm.cycle { plays(rhythm, entries, entry, beat) }
}

pub spec fn has_no_collision(rhythm: Rhythm, entries: [u8], beat: Int) -> Bool {
  every first in 0..rhythm.cycle {
    every second in 0..rhythm.cycle {
      if plays(rhythm, entries, first, beat) and plays(rhythm, entries, second, beat) {
        first == second
      }
    }
  }
}
