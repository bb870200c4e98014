// The counts that tell a search which beats are still silent, and where a voice could still enter.
part proofs/board

import ./clashes { lists_ruled_out }
import ./guide { Guide }
import ./rhythm { Rhythm, beat_after, distance, steps_between }

// A decision that a voice enters on a beat, or that none does.
pub data Choice { entry: Int, enters: Bool }

// Says whether voices with these two entries would strike some beat together.
pub spec fn collide(rhythm: Rhythm, first: Int, second: Int) -> Bool {
  any beat in 0..rhythm.cycle { rhythm.strikes(first, beat) and rhythm.strikes(second, beat) }
}

pub spec fn Choice.sounds(self, rhythm: Rhythm, beat: Int) -> Bool {
  @enters and rhythm.strikes(@entry, beat)
}

pub spec fn Choice.blocks(self, cycle: Int, ruled_out: [Int], entry: Int) -> Bool {
  if @enters { ruled_out.has(steps_between(@entry, entry, cycle)) } else { @entry == entry }
}

// How many counts `catch_up` may change or read in one call, unless a single voice has more
// strikes.
const batch_size = 1 << 16

// An entry that has become blocked, with a change of 1, or open again, with -1.
data Update { entry: Int, change: Int }

pub type Board {
  pub readonly rhythm: Rhythm,
  // The distances from a voice's entry at which no other may enter: the clashes, and perhaps more.
  pub readonly ruled_out: List<Int>,
  // For each beat, how many voices strike it.
  pub readonly strikes: List<Int>,
  // For each entry, how many choices keep a new voice from taking it.
  pub readonly blockers: List<Int>,
  // For each beat, how many of the entries that would fill it are blocked.
  ways_lost: List<Int>,
  // What `ways_lost` has yet to count.
  pending: List<Update> = [],
  // How many beats have been scanned since the last choice, and the hardest gap among them.
  scanned: Int = 0,
  hardest: Int? = none,
}
  claim @strikes.size == @rhythm.cycle
    and @blockers.size == @rhythm.cycle
    and @ways_lost.size == @rhythm.cycle
  claim lists_ruled_out(@rhythm, @ruled_out)
  claim 0 <= @scanned <= @rhythm.cycle
  claim if @hardest is some(gap) {
    0 <= gap < @rhythm.cycle and @strikes[gap] == 0
  } else {
    every beat in 0..@scanned { @strikes[beat] != 0 }
  }

pub fn Board.new(rhythm: Rhythm, take ruled_out: List<Int>) -> Board {
  proved require lists_ruled_out(rhythm, ruled_out)
  claim identical(result.rhythm, rhythm)
  claim every beat in 0..rhythm.cycle { result.strikes[beat] == 0 and result.blockers[beat] == 0 }

  Board {
    rhythm,
    ruled_out,
    strikes: List.filled(rhythm.cycle, 0),
    blockers: List.filled(rhythm.cycle, 0),
    ways_lost: List.filled(rhythm.cycle, 0),
  }
}

pub fn Board.is_caught_up(self) -> Bool { @scanned == @rhythm.cycle }

// Does some of the work that `tally` put off, and says whether that's all done. One choice can
// block every entry, and to count all that at once would take time by the cycle times the strikes.
pub fn Board.catch_up(edit self) -> Bool {
  claim identical(@rhythm, old @rhythm) and @strikes == old @strikes and @blockers == old @blockers
  claim if result { @is_caught_up() }

  var changed = 0
  while changed < batch_size {
    update = @pending.pop() else {
      @scan_for_gaps()
      return @is_caught_up()
    }

    add_voice(edit @ways_lost, @rhythm, update.entry, update.change)
    changed += @rhythm.beats.size
  }

  false
}

fn Board.scan_for_gaps(edit self) {
  end = min(@scanned + batch_size, @rhythm.cycle)
  var hardest = @hardest
  var most_lost = if hardest is some(gap) { @ways_lost[gap] } else { 0 }
  for beat in @scanned..end {
    if @strikes[beat] == 0 and (hardest is none or @ways_lost[beat] > most_lost) {
      hardest = beat
      most_lost = @ways_lost[beat]
    }
  }

  @hardest = hardest
  @scanned = end
}

// Returns none if every beat is struck.
pub fn Board.hardest_gap(self) -> Int? {
  require @is_caught_up()
  claim if result is some(gap) {
    0 <= gap < @rhythm.cycle and @strikes[gap] == 0
  } else {
    every beat in 0..@rhythm.cycle { @strikes[beat] != 0 }
  }

  @hardest
}

// Returns an entry from which a new voice could fill the gap, and the guide's if that's open.
pub fn Board.open_entry(self, gap: Int, guide: Guide) -> Int? {
  require 0 <= gap < @rhythm.cycle
  claim if result is some(open) {
    0 <= open < @rhythm.cycle and @blockers[open] == 0
  } else {
    every entry in 0..@rhythm.cycle {
      if @rhythm.strikes(entry, gap) { @blockers[entry] != 0 }
    }
  }

  claim every entry in 0..@rhythm.cycle {
    if @rhythm.strikes(entry, gap) and @blockers[entry] == 0 and guide.has(entry) {
      result is some(open) and guide.has(open)
    }
  }

  var first_open: Int? = none
  for beat in @rhythm.beats {
    entry = distance(beat, gap, @rhythm.cycle)
    if @blockers[entry] != 0 { continue }
    if guide.has(entry) { return entry }
    if first_open is none { first_open = entry }
  }

  first_open
}

// Counts a choice in, with a change of 1, or out again, with -1.
pub fn Board.tally(edit self, choice: Choice, change: Int) {
  require 0 <= choice.entry < @rhythm.cycle
  claim identical(@rhythm, old @rhythm)
  claim every beat in 0..@rhythm.cycle {
    @strikes[beat] == (old @strikes)[beat] + if choice.sounds(@rhythm, beat) { change } else { 0 }
  }

  claim every entry in 0..@rhythm.cycle {
    @blockers[entry]
      == (old @blockers)[entry]
        + if choice.blocks(@rhythm.cycle, @ruled_out, entry) { change } else { 0 }
  }

  @scanned = 0
  @hardest = none
  if not choice.enters { return @block(choice.entry, change) }

  add_voice(edit @strikes, @rhythm, choice.entry, change)
  for i in 0..@ruled_out.size {
    invariant every entry in 0..@rhythm.cycle {
      @blockers[entry]
        == (old @blockers)[entry]
          + if @ruled_out[..i].has(steps_between(choice.entry, entry, @rhythm.cycle)) {
            change
          } else {
            0
          }
    }

    @block(beat_after(choice.entry, @ruled_out[i], @rhythm.cycle), change)
  }
}

fn Board.block(edit self, entry: Int, change: Int) {
  was_open = @blockers[entry] == 0
  @blockers[entry] += change
  if was_open or @blockers[entry] == 0 { @pending.push(Update { entry, change }) }
}

// Adds `change` to the count of each beat that a voice from this entry strikes.
fn add_voice(edit counts: List<Int>, rhythm: Rhythm, entry: Int, change: Int) {
  require counts.size == rhythm.cycle, 0 <= entry < rhythm.cycle
  claim counts.size == rhythm.cycle
  claim every beat in 0..rhythm.cycle {
    counts[beat] == (old counts)[beat] + if rhythm.strikes(entry, beat) { change } else { 0 }
  }

  for beat in rhythm.beats { counts[beat_after(entry, beat, rhythm.cycle)] += change }
}
