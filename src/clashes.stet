// Which distances between two entries a search can skip. A clash is one at which the two voices
// collide. A distance is ruled out if no canon has it, which is true of each clash and of some
// others.
//
// Finding the clashes takes time by the square of the strikes. So it goes a strike at a time, and
// leaves it to its caller to watch the clock.
part proofs/clashes

import ./canon { canon_is_a_tiling, entries_of, is_canon }
import ./entries { hit }
import ./rhythm { Cycle, Rhythm, distance, steps_between }
import ./theory/arithmetic { divides }
import ./theory/dilation { scaled }
import ./theory/primality { is_coprime, is_prime_factor }
import ./theory/strands
import ./theory/tiling

// Odd multiples are listed in one go, which takes time by the square of the cycle, and they can add
// half the cycle to the work of each choice.
const max_cycle_with_multiples = 1024

pub spec fn is_clash(rhythm: Rhythm, steps: Int) -> Bool {
  any first in rhythm.beats {
    any second in rhythm.beats { steps == steps_between(second, first, rhythm.cycle) }
  }
}

// Says whether no canon has two voices that enter this many steps apart.
pub spec fn is_ruled_out(rhythm: Rhythm, steps: Int) -> Bool {
  opaque

  every target: List<u8> {
    if is_canon(rhythm, target) { not has_voices_apart(target, steps) }
  }
}

spec fn has_voices_apart(target: [u8], steps: Int) -> Bool {
  any first in 0..target.size {
    any second in 0..target.size {
      first != second
        and target[first] == hit
        and target[second] == hit
        and steps == steps_between(first, second, target.size)
    }
  }
}

// Says whether these distances are all ruled out, and include every clash.
pub spec fn lists_ruled_out(rhythm: Rhythm, distances: [Int]) -> Bool {
  every steps in distances { 0 <= steps < rhythm.cycle and is_ruled_out(rhythm, steps) }
    and every i in 0..distances.size {
      every j in 0..i { distances[j] != distances[i] }
    }
    and every steps in 0..rhythm.cycle {
      if is_clash(rhythm, steps) { distances.has(steps) }
    }
}

pub type Clashes { pub readonly rhythm: Rhythm, strikes_done: Int, distances: Set<Int> }
  claim 0 <= @strikes_done <= @rhythm.beats.size
  claim every steps in @distances { 0 <= steps < @rhythm.cycle and is_clash(@rhythm, steps) }
  claim every done in @rhythm.beats[..@strikes_done] {
    every beat in @rhythm.beats { @distances.has(steps_between(beat, done, @rhythm.cycle)) }
  }

pub fn Clashes.new(rhythm: Rhythm) -> Clashes {
  claim identical(result.rhythm, rhythm)

  Clashes { rhythm, strikes_done: 0, distances: Set() }
}

pub fn Clashes.is_complete(self) -> Bool { @strikes_done == @rhythm.beats.size }

pub fn Clashes.step(edit self) {
  require not @is_complete()
  claim identical(@rhythm, old @rhythm)

  first = @rhythm.beats[@strikes_done]
  for second in @rhythm.beats {
    invariant every steps in @distances { 0 <= steps < @rhythm.cycle and is_clash(@rhythm, steps) }

    @distances.add(distance(second, first, @rhythm.cycle))
  }

  @strikes_done += 1
}

// Returns the distances that a search with so many fixed voices should rule out.
//
// The guide keeps a search with one fixed voice out of dead ends, but it can't follow more. In a
// short cycle whose length is a power of two, the clashes' odd multiples do that job.
pub fn Clashes.ruled_out(self, fixed_voices: Int) -> List<Int> {
  require @is_complete()
  claim lists_ruled_out(@rhythm, result)

  if fixed_voices > 1 and is_short_power_of_two(@rhythm.cycle) { @odd_multiples() } else { @list() }
}

fn is_short_power_of_two(cycle: Cycle) -> Bool {
  cycle <= max_cycle_with_multiples and cycle.is_power_of_two()
}

fn Clashes.list(self) -> List<Int> {
  require @is_complete()
  claim lists_ruled_out(@rhythm, result)

  prove every steps in @distances { is_ruled_out(@rhythm, steps) } by {
    multiple_is_ruled_out(@rhythm, steps, 1)
  }

  @distances.keys()
}

// Returns each clash times each odd number, including 1. In a power of two, no canon has any of
// those, since its rhythm can be multiplied by any odd number and keep its entries.
//
// If the rhythm has a canon, nothing else is in the way there. Take the lowest binary digit in
// which two beats differ. Some digits are that for two strikes, and any entries that avoid those
// digits can be completed, by branching at all the others. So a search that avoids these distances
// has no dead ends. No verdict rests on that.
fn Clashes.odd_multiples(self) -> List<Int> {
  require @is_complete()
  proved require is_short_power_of_two(@rhythm.cycle)
  claim lists_ruled_out(@rhythm, result)

  cycle = @rhythm.cycle
  var multiples = Set<Int>()
  for steps in @distances {
    invariant every added in multiples { 0 <= added < cycle and is_ruled_out(@rhythm, added) }
    invariant every done in @distances { _rest.has(done) or multiples.has(done) }

    spec before = multiples
    for multiplier in 1..=cycle by 2 {
      invariant every added in multiples { 0 <= added < cycle and is_ruled_out(@rhythm, added) }
      invariant every added in before { multiples.has(added) }
      invariant multiplier == 1 or multiples.has(steps)

      proof odd_is_coprime(multiplier, cycle)
      proof multiple_is_ruled_out(@rhythm, steps, multiplier)
      multiples.add(steps * multiplier % cycle)
    }

    prove multiples.has(steps)
  }

  prove every steps in 0..cycle {
    if is_clash(@rhythm, steps) { @distances.has(steps) }
  }

  prove every steps in @distances { multiples.has(steps) }
  multiples.keys()
}
