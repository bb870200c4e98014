// The distances between two entries at which their voices collide.
//
// Finding them takes time by the square of the strikes. So it goes a strike at a time, and leaves
// it to its caller to watch the clock.
import ./rhythm { Rhythm, distance, steps_between }

pub spec fn is_clash(rhythm: Rhythm, steps: Int) -> Bool {
  any first in rhythm.beats {
    any second in rhythm.beats { steps == steps_between(second, first, rhythm.cycle) }
  }
}

pub spec fn lists_clashes(rhythm: Rhythm, clashes: [Int]) -> Bool {
  every steps in clashes { 0 <= steps < rhythm.cycle }
    and every i in 0..clashes.size {
      every j in 0..i { clashes[j] != clashes[i] }
    }
    and every steps in 0..rhythm.cycle { clashes.has(steps) == is_clash(rhythm, steps) }
}

pub type Clashes { pub readonly rhythm: Rhythm, strikes_done: Int, distances: Set<Int> }
  claim 0 <= @strikes_done <= @rhythm.beats.size
  claim every steps in @distances { 0 <= steps < @rhythm.cycle and is_clash(@rhythm, steps) }
  claim every done in @rhythm.beats[..@strikes_done] {
    every beat in @rhythm.beats { @distances.has(steps_between(beat, done, @rhythm.cycle)) }
  }

pub fn Clashes.new(rhythm: Rhythm) -> Clashes {
  claim identical(result.rhythm, rhythm)

  Clashes { rhythm, strikes_done: 0, distances: Set() }
}

pub fn Clashes.is_complete(self) -> Bool { @strikes_done == @rhythm.beats.size }

pub fn Clashes.step(edit self) {
  require not @is_complete()
  claim identical(@rhythm, old @rhythm)

  first = @rhythm.beats[@strikes_done]
  for j, second in @rhythm.beats {
    invariant every steps in @distances { 0 <= steps < @rhythm.cycle and is_clash(@rhythm, steps) }
    invariant every steps in old @distances { @distances.has(steps) }
    invariant every beat in @rhythm.beats[..j] {
      @distances.has(steps_between(beat, first, @rhythm.cycle))
    }

    @distances.add(distance(second, first, @rhythm.cycle))
  }

  @strikes_done += 1
}

pub fn Clashes.list(self) -> List<Int> {
  require @is_complete()
  claim lists_clashes(@rhythm, result)

  @distances.keys()
}
