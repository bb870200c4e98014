// The counts that tell a search which beats are still silent, and where a voice could still enter.
part proofs/board

import ./rhythm { Cycle, Rhythm, beat_after, distance, steps_between }

// A decision that a voice enters on a beat, or that none does.
pub data Choice { entry: Int, enters: Bool }

// Says whether voices with these two entries would strike some beat together.
pub spec fn collide(rhythm: Rhythm, first: Int, second: Int) -> Bool {
  any beat in 0..rhythm.cycle { rhythm.strikes(first, beat) and rhythm.strikes(second, beat) }
}

pub spec fn Choice.sounds(self, rhythm: Rhythm, beat: Int) -> Bool {
  @enters and rhythm.strikes(@entry, beat)
}

pub spec fn Choice.blocks(self, rhythm: Rhythm, entry: Int) -> Bool {
  if @enters { collide(rhythm, @entry, entry) } else { @entry == entry }
}

spec fn is_clash(rhythm: Rhythm, steps: Int) -> Bool {
  any first in rhythm.beats {
    any second in rhythm.beats { steps == steps_between(second, first, rhythm.cycle) }
  }
}

spec fn lists_clashes(rhythm: Rhythm, clashes: [Int]) -> Bool {
  every steps in clashes { 0 <= steps < rhythm.cycle }
    and every i in 0..clashes.size {
      every j in 0..i { clashes[j] != clashes[i] }
    }
    and every steps in 0..rhythm.cycle { clashes.has(steps) == is_clash(rhythm, steps) }
}

pub type Board {
  pub readonly rhythm: Rhythm,
  // The distances between two entries at which their voices collide.
  clashes: List<Int>,
  // For each beat, how many voices strike it.
  pub readonly strikes: List<Int>,
  // For each entry, how many choices keep a new voice from taking it.
  pub readonly blockers: List<Int>,
  // For each beat, how many of the entries that would fill it are blocked.
  ways_lost: List<Int>,
}
  claim @strikes.size == @rhythm.cycle
    and @blockers.size == @rhythm.cycle
    and @ways_lost.size == @rhythm.cycle
  claim lists_clashes(@rhythm, @clashes)

pub fn Board.new(rhythm: Rhythm) -> Board {
  claim identical(result.rhythm, rhythm)
  claim every beat in 0..rhythm.cycle { result.strikes[beat] == 0 and result.blockers[beat] == 0 }

  Board {
    rhythm,
    clashes: clashing_distances(rhythm),
    strikes: List.filled(rhythm.cycle, 0),
    blockers: List.filled(rhythm.cycle, 0),
    ways_lost: List.filled(rhythm.cycle, 0),
  }
}

fn clashing_distances(rhythm: Rhythm) -> List<Int> {
  claim lists_clashes(rhythm, result)

  var distances = Set<Int>()
  for i, first in rhythm.beats {
    invariant every steps in distances { 0 <= steps < rhythm.cycle and is_clash(rhythm, steps) }
    invariant every done in rhythm.beats[..i] {
      every beat in rhythm.beats { distances.has(steps_between(beat, done, rhythm.cycle)) }
    }

    spec earlier = distances
    for j, second in rhythm.beats {
      invariant every steps in distances { 0 <= steps < rhythm.cycle and is_clash(rhythm, steps) }
      invariant every steps in earlier { distances.has(steps) }
      invariant every beat in rhythm.beats[..j] {
        distances.has(steps_between(beat, first, rhythm.cycle))
      }

      distances.add(distance(second, first, rhythm.cycle))
    }
  }

  distances.keys()
}

// Returns none if every beat is struck.
pub fn Board.hardest_gap(self) -> Int? {
  claim if result is some(gap) {
    0 <= gap < @rhythm.cycle and @strikes[gap] == 0
  } else {
    every beat in 0..@rhythm.cycle { @strikes[beat] != 0 }
  }

  var hardest: Int? = none, most_lost = 0
  for beat, lost in @ways_lost {
    if @strikes[beat] == 0 and (hardest is none or lost > most_lost) {
      hardest = beat
      most_lost = lost
    }
  }

  hardest
}

// Returns an entry from which a new voice could fill the gap.
pub fn Board.open_entry(self, gap: Int) -> Int? {
  require 0 <= gap < @rhythm.cycle
  claim if result is some(open) {
    0 <= open < @rhythm.cycle and @blockers[open] == 0
  } else {
    every entry in 0..@rhythm.cycle {
      if @rhythm.strikes(entry, gap) { @blockers[entry] != 0 }
    }
  }

  for beat in @rhythm.beats {
    entry = distance(beat, gap, @rhythm.cycle)
    if @blockers[entry] == 0 { return entry }
  }

  none
}

// Counts a choice in, with a change of 1, or out again, with -1.
pub fn Board.tally(edit self, choice: Choice, change: Int) {
  require 0 <= choice.entry < @rhythm.cycle
  claim identical(@rhythm, old @rhythm)
  claim every beat in 0..@rhythm.cycle {
    @strikes[beat] == (old @strikes)[beat] + if choice.sounds(@rhythm, beat) { change } else { 0 }
  }

  claim every entry in 0..@rhythm.cycle {
    @blockers[entry]
      == (old @blockers)[entry] + if choice.blocks(@rhythm, entry) { change } else { 0 }
  }

  if not choice.enters { return @block(choice.entry, change) }

  add_voice(edit @strikes, @rhythm, choice.entry, change)
  for i in 0..@clashes.size {
    invariant every entry in 0..@rhythm.cycle {
      @blockers[entry]
        == (old @blockers)[entry]
          + if @clashes[..i].has(steps_between(choice.entry, entry, @rhythm.cycle)) {
            change
          } else {
            0
          }
    }

    @block(beat_after(choice.entry, @clashes[i], @rhythm.cycle), change)
  }

  prove every entry in 0..@rhythm.cycle {
    collide(@rhythm, choice.entry, entry)
      == @clashes.has(steps_between(choice.entry, entry, @rhythm.cycle))
  } by {
    clash_means_collision(@rhythm, choice.entry, entry)
  }
}

fn Board.block(edit self, entry: Int, change: Int) {
  was_open = @blockers[entry] == 0
  @blockers[entry] += change
  if was_open or @blockers[entry] == 0 { add_voice(edit @ways_lost, @rhythm, entry, change) }
}

// Adds `change` to the count of each beat that a voice from this entry strikes.
fn add_voice(edit counts: List<Int>, rhythm: Rhythm, entry: Int, change: Int) {
  require counts.size == rhythm.cycle, 0 <= entry < rhythm.cycle
  claim counts.size == rhythm.cycle
  claim every beat in 0..rhythm.cycle {
    counts[beat] == (old counts)[beat] + if rhythm.strikes(entry, beat) { change } else { 0 }
  }

  for beat in rhythm.beats { counts[beat_after(entry, beat, rhythm.cycle)] += change }
}
