// A rhythm, and counting around its cycle.

// The search keeps a list with an item for each beat, and no list can be longer than this.
const max_cycle = 1 << 48

pub type Cycle = Int where 1 <= it <= max_cycle

pub type Rhythm { pub readonly cycle: Cycle, pub readonly beats: List<Int> }
  claim @beats.size > 0
  claim every beat in @beats { 0 <= beat < @cycle }
  claim every i in 0..@beats.size {
    every j in 0..i { @beats[j] < @beats[i] }
  }

pub type Mistake = no_beats | outside(beat: Int, cycle: Cycle) | repeated(beat: Int)

pub Mistake is Shown {
  fn text(self) -> LogLine {
    match self {
      :no_beats => "a rhythm needs at least one beat"
      :outside(beat, cycle) => "beat {beat} is outside the cycle, which runs from 0 to {cycle - 1}"
      :repeated(beat) => "beat {beat} is given twice"
    }
  }
}

// Says whether these beats are all before the end, in rising order and with none repeated.
pub spec fn are_rising(end: Int, beats: [Int]) -> Bool {
  every beat in beats { 0 <= beat < end } and every i in 0..beats.size {
    every j in 0..i { beats[j] < beats[i] }
  }
}

// The struck beats may come in any order.
pub fn Rhythm.new(cycle: Cycle, struck: [Int]) -> Rhythm {
  claim if succeeds { result.cycle == cycle and result.beats == struck.sorted() }
  claim succeeds
    == (struck.size > 0
      and struck.all_distinct(beat => beat)
      and every beat in struck { 0 <= beat < cycle })

  if struck.is_empty() { fail Mistake.no_beats }
  Rhythm { cycle, beats: sorted_beats(cycle, struck) }
}

// Sorts beats that the user gave, and refuses one that's outside the cycle or repeated.
pub fn sorted_beats(cycle: Cycle, given: [Int]) -> List<Int> {
  claim if succeeds { result == given.sorted() and are_rising(cycle, result) }
  claim succeeds == (given.all_distinct(beat => beat) and every beat in given { 0 <= beat < cycle })

  beats = given.sorted()
  for i, beat in beats {
    if not 0 <= beat < cycle { fail Mistake.outside(beat, cycle) }
    if i > 0 and beats[i - 1] == beat { fail Mistake.repeated(beat) }
  }

  beats
}

// For beats that the program has chosen itself, which need no sorting or checking.
pub fn Rhythm.from_rising(cycle: Cycle, beats: [Int]) -> Rhythm {
  proved require beats.size > 0 and are_rising(cycle, beats)

  Rhythm { cycle, beats }
}

// Returns the beat that comes `steps` after `start`.
pub fn beat_after(start: Int, steps: Int, cycle: Cycle) -> Int {
  require 0 <= start < cycle, 0 <= steps < cycle
  claim result == (start + steps) % cycle

  if start + steps < cycle { start + steps } else { start + steps - cycle }
}

// Returns how many steps forward it takes to get from `start` to `beat`.
pub fn distance(start: Int, beat: Int, cycle: Cycle) -> Int {
  require 0 <= start < cycle, 0 <= beat < cycle
  claim result == steps_between(start, beat, cycle)

  if start <= beat { beat - start } else { beat - start + cycle }
}

pub spec fn steps_between(start: Int, beat: Int, cycle: Int) -> Int {
  claim if 0 <= start < cycle and 0 <= beat < cycle { result == (beat - start).floor_mod(cycle) }

  if start <= beat { beat - start } else { beat - start + cycle }
}

// Says whether a voice that enters at `entry` strikes this beat of the cycle.
pub spec fn Rhythm.strikes(self, entry: Int, beat: Int) -> Bool {
  @beats.has(steps_between(entry, beat, @cycle))
}
