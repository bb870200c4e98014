// Draws rhythms that have canons. It calls none of the program's code, and uses no polynomials.
import random { Rng }
import ./model

pub data Canon { cycle: Int, beats: List<Int>, entries: List<Int> }

pub fn rhythm_with_a_canon(edit rng: Rng, cycle: Int) -> List<Int> {
  any_canon(edit rng, cycle).beats
}

// Starts from a cycle of one beat, and grows a canon by each of this cycle's prime factors in turn.
pub fn any_canon(edit rng: Rng, cycle: Int) -> Canon {
  var primes = List<Int>(), rest = cycle
  for candidate in 2..=cycle {
    while rest % candidate == 0 {
      primes.push(candidate)
      rest /= candidate
    }
  }

  rng.shuffle(edit primes)
  var canon = Canon { cycle: 1, beats: [0], entries: [0] }
  for prime in primes {
    canon = if rng.chance(0.5) {
      canon.repeated(edit rng, prime)
    } else {
      canon.interleaved(edit rng, prime)
    }

    // A canon's rhythm and entries can swap roles.
    if rng.chance(0.5) { swap(edit canon.beats, edit canon.entries) }
  }

  if not model.is_canon(cycle, canon.beats, canon.entries) { panic("growing keeps a canon") }
  canon
}

// Returns the entries of so many voices that don't collide, or of fewer if no more fit.
pub fn voices_apart(edit rng: Rng, cycle: Int, beats: [Int], most: Int) -> List<Int> {
  var candidates = List.filled_by(cycle, beat => beat), entries = List<Int>(), struck = Set<Int>()
  rng.shuffle(edit candidates)
  for entry in candidates {
    if entries.size == most { break }
    if beats.any(beat => struck.has((entry + beat) % cycle)) { continue }
    struck.extend(beats.map(beat => (entry + beat) % cycle))
    entries.push(entry)
  }

  entries.sorted()
}

// Plays the canon so many times over, and moves each strike into any one of the repeats.
fn Canon.repeated(self, edit rng: Rng, times: Int) -> Canon {
  Canon {
    cycle: @cycle * times,
    beats: @beats.map(beat => beat + @cycle * rng.below(times)),
    entries: @entries.flat_map(entry => List.filled_by(times, repeat => entry + @cycle * repeat)),
  }
}

// Splits each beat into parts, and gives each part its own version of the rhythm. A rhythm keeps
// its entries if it's rotated, or multiplied by a number that shares no factor with the cycle.
fn Canon.interleaved(self, edit rng: Rng, parts: Int) -> Canon {
  multipliers = List.filled_by(@cycle, i => i + 1).filter(number => number.gcd(@cycle) == 1)
  var beats = List<Int>()
  for part in 0..parts {
    multiplier = multipliers[rng.below(multipliers.size)]
    shift = rng.below(@cycle)
    beats += @beats.map(beat => (beat * multiplier + shift) % @cycle * parts + part)
  }

  Canon { cycle: @cycle * parts, beats, entries: @entries.map(entry => entry * parts) }
}
