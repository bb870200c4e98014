// The counts that tell a search which beats are still silent, and where a voice could still enter.
import ./rhythm { Cycle, Rhythm, beat_after, distance }

// A decision that a voice enters on a beat, or that none does.
pub data Choice { entry: Int, enters: Bool }

pub type Board {
  pub readonly rhythm: Rhythm,
  // The distances between two entries at which their voices collide.
  clashes: List<Int>,
  // For each beat, how many voices strike it.
  pub readonly strikes: List<Int>,
  // For each entry, how many choices keep a new voice from taking it.
  pub readonly blockers: List<Int>,
  // For each beat, how many of the entries that would fill it are blocked.
  ways_lost: List<Int>,
}

pub fn Board.new(rhythm: Rhythm) -> Board {
  Board {
    rhythm,
    clashes: clashing_distances(rhythm),
    strikes: List.filled(rhythm.cycle, 0),
    blockers: List.filled(rhythm.cycle, 0),
    ways_lost: List.filled(rhythm.cycle, 0),
  }
}

fn clashing_distances(rhythm: Rhythm) -> List<Int> {
  var distances = Set<Int>()
  for first in rhythm.beats {
    for second in rhythm.beats { distances.add(distance(second, first, rhythm.cycle)) }
  }

  distances.keys()
}

// Returns none if every beat is struck.
pub fn Board.hardest_gap(self) -> Int? {
  var hardest: Int? = none, most_lost = 0
  for beat, lost in @ways_lost {
    if @strikes[beat] == 0 and (hardest is none or lost > most_lost) {
      hardest = beat
      most_lost = lost
    }
  }

  hardest
}

// Returns an entry from which a new voice could fill the gap.
pub fn Board.open_entry(self, gap: Int) -> Int? {
  for beat in @rhythm.beats {
    entry = distance(beat, gap, @rhythm.cycle)
    if @blockers[entry] == 0 { return entry }
  }

  none
}

// Counts a choice in, with a change of 1, or out again, with -1.
pub fn Board.tally(edit self, choice: Choice, change: Int) {
  if not choice.enters { return @block(choice.entry, change) }

  add_voice(edit @strikes, @rhythm, choice.entry, change)
  for i in 0..@clashes.size {
    @block(beat_after(choice.entry, @clashes[i], @rhythm.cycle), change)
  }
}

fn Board.block(edit self, entry: Int, change: Int) {
  was_open = @blockers[entry] == 0
  @blockers[entry] += change
  if was_open or @blockers[entry] == 0 { add_voice(edit @ways_lost, @rhythm, entry, change) }
}

// Adds `change` to the count of each beat that a voice from this entry strikes.
fn add_voice(edit counts: List<Int>, rhythm: Rhythm, entry: Int, change: Int) {
  for beat in rhythm.beats { counts[beat_after(entry, beat, rhythm.cycle)] += change }
}
