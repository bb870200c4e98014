import random
import ./drawn
import ./entries { entry_beats }
import ./helpers { Countdown, left_to_the_search }
import ./model

type Collector { canons: List<List<Int>> = [] }

Collector is Findings {
  fn factors(self, _dividing: [Int], _others: [Int]) {}
  fn canon(edit self, _number: Int, marks: [u8]) { @canons.push(entry_beats(marks)) }
}

// Returns the verdict, and the canons that were listed, sorted.
fn run(
  rhythm: Rhythm,
  max_canons: ListLimit? = none,
  looks: Int = Int.max_value(),
  named: [Int] = [],
) -> (Verdict, List<List<Int>>) {
  var collector = Collector {}
  verdict = with Timer = Countdown { looks_left: looks }, Findings = edit collector {
    solve(rhythm, named, max_canons)
  }

  (verdict, collector.canons.sorted())
}

test "the canons and the verdict are the model's, for every rhythm in a short cycle" {
  cycle = each(1..=12)
  for pattern in 1..(1 << cycle) {
    beats = model.beats_of(pattern)
    (verdict, listed) = run(Rhythm(cycle, beats))
    expect listed == model.canons(cycle, beats)
    expect if listed.is_empty() {
      verdict is :obstructed(_)
    } else {
      verdict == :all_listed(listed.size)
    }
  }
}

test "says that there are more canons only if there are" {
  rhythm = Rhythm(12, [0, 6])
  expect model.canons(12, [0, 6]).size == 6
  (verdict, listed) = run(rhythm, max_canons: 5)
  expect verdict == :enough(5) and listed.size == 5
  expect run(rhythm, max_canons: each(6, 7)).0 == :all_listed(6)
}

test "every limit lists just that many, for every rhythm in a short cycle" {
  cycle = each(1..=12)
  for pattern in 1..(1 << cycle) {
    beats = model.beats_of(pattern)
    canons = model.canons(cycle, beats)
    for most in 1..=canons.size {
      (verdict, listed) = run(Rhythm(cycle, beats), max_canons: most)
      expect listed.size == most and listed.all(entries => canons.has(entries))
      expect verdict == if most < canons.size { :enough(most) } else { :all_listed(most) }
    }
  }
}

// Tries every limit, too.
fn expect_fitting_canons(cycle: Int, beats: [Int], named: [Int]) {
  rhythm = Rhythm(cycle, beats)
  canons = model.canons(cycle, beats, named)
  (verdict, listed) = run(rhythm, named: named)
  expect listed == canons
  expect verdict
    == if not canons.is_empty() {
      :all_listed(canons.size)
    } else if model.has_a_canon(cycle, beats) {
      :entries_ruled_out(named)
    } else {
      run(rhythm).0
    }

  for most in 1..=canons.size {
    (ending, some_listed) = run(rhythm, max_canons: most, named: named)
    expect some_listed.size == most and some_listed.all(entries => canons.has(entries))
    expect ending == if most < canons.size { :enough(most) } else { :all_listed(most) }
  }
}

test "lists the canons that fit, for every rhythm and all named entries in a short cycle" {
  cycle = each(1..=8)
  for pattern in 1..(1 << cycle) {
    for named in 1..(1 << cycle) {
      expect_fitting_canons(cycle, model.beats_of(pattern), model.beats_of(named))
    }
  }
}

test "lists the canons that fit up to three named entries, for drawn rhythms" (seed: Int) {
  var rng = random.new(seed)
  for cycle in [12, 16, 18] {
    beats = drawn.rhythm_with_a_canon(edit rng, cycle)
    var named = List.filled_by(cycle, beat => beat)
    rng.shuffle(edit named)
    for count in 1..=3 { expect_fitting_canons(cycle, beats, named[..count].sorted()) }
  }
}

// Has the time run out at each moment in turn, and returns the first verdict that beats the timer.
fn verdict_after_timeouts(rhythm: Rhythm, named: [Int] = []) -> Verdict {
  var looks = 0
  loop {
    (verdict, listed) = run(rhythm, looks: looks, named: named)
    :out_of_time(count) = verdict else {
      expect looks > 0 and (verdict, listed) == run(rhythm, named: named)
      return verdict
    }

    expect count == listed.size
    looks += 1
  }
}

test "running out of time at any moment gives no other verdict" {
  expect verdict_after_timeouts(Rhythm(12, [0, 6])) == :all_listed(6)
  expect verdict_after_timeouts(Rhythm(12, [0, 1, 3])) is :obstructed(_)
  expect verdict_after_timeouts(Rhythm(60, left_to_the_search)) == :nothing_fits
  expect model.canons(60, left_to_the_search) == []
}

test "running out of time at any moment gives no other verdict on the named entries" {
  expect verdict_after_timeouts(Rhythm(16, [0, 6, 10, 12]), [2, 7]) == :all_listed(1)
  expect verdict_after_timeouts(Rhythm(12, [0, 1, 5]), [0, 2]) == :entries_ruled_out([0, 2])
  expect verdict_after_timeouts(Rhythm(12, [0, 6]), [1, 7]) == :entries_ruled_out([1, 7])
  expect verdict_after_timeouts(Rhythm(60, left_to_the_search), [9]) == :entries_ruled_out([9])
}

test "voices that collide are found with no search, for every rhythm in a short cycle" {
  cycle = each(1..=8)
  for pattern in 1..(1 << cycle) {
    beats = model.beats_of(pattern)
    for named_pattern in 0..(1 << cycle) {
      named = model.beats_of(named_pattern)
      struck = named.flat_map(entry => beats.map(beat => (entry + beat) % cycle))
      with Timer = Countdown { looks_left: named.size } {
        expect has_collision(Rhythm(cycle, beats), named) == (Set.of(struck).size < struck.size)
      }
    }
  }
}

// This many looks at the timer leave half a millisecond for the work between each and the next.
// test/first_canon.sh tries the real clock.
const looks_in_a_second = 2000

fn expect_prompt_canon(cycle: Int, beats: [Int], named: [Int] = []) {
  (_, listed) = run(Rhythm(cycle, beats), max_canons: 1, looks: looks_in_a_second, named: named)
  expect listed.size == 1 and model.is_canon(cycle, beats, listed[0])
  expect named.all(beat => listed[0].has(beat))
}

test "in every cycle of up to 1,024 beats, a rhythm that has a canon gets one promptly" {
  cycle = each(1..=1024)
  var rng = random.new(cycle)
  expect_prompt_canon(cycle, drawn.rhythm_with_a_canon(edit rng, cycle))
}

test "many drawn rhythms get a canon promptly, in the cycles with the most factors" (seed: Int) {
  var rng = random.new(seed)
  for cycle in [256, 360, 512, 729, 840, 900, 1024] {
    expect_prompt_canon(cycle, drawn.rhythm_with_a_canon(edit rng, cycle))
  }
}

test "in every cycle of up to 1,024 beats, a canon that fits one named entry comes promptly" {
  cycle = each(1..=1024)
  var rng = random.new(-cycle)
  expect_prompt_canon(cycle, drawn.rhythm_with_a_canon(edit rng, cycle), [rng.below(cycle)])
}

// This is Szabó's construction, which can't be grown from a shorter cycle as the drawn ones are. It
// takes every 30th beat, and moves two of them by 225, three by 100 and five by 36.
test "a rhythm that no shorter canon leads to gets a canon promptly" {
  expect_prompt_canon(900, [
    60, 66, 90, 120, 150, 225, 240, 246, 270, 280, 300, 330, 360, 420, 426, 510, 540, 580, 600, 606,
    630, 660, 675, 690, 720, 786, 810, 840, 870, 880,
  ])
}

// Expects a canon that has the named voices, or the verdict that none does, and says which. To tell
// whether there are more canons mustn't take long either.
fn has_prompt_canon_with(cycle: Int, beats: [Int], named: [Int]) -> Bool {
  // The check for a collision takes a quick look for each voice.
  looks = looks_in_a_second + named.size
  (verdict, listed) = run(Rhythm(cycle, beats), max_canons: 1, looks: looks, named: named)
  if verdict == :entries_ruled_out(named) { return false }

  expect verdict is :all_listed(1) | :enough(1)
  expect model.is_canon(cycle, beats, listed[0]) and named.all(beat => listed[0].has(beat))
  true
}

const powers_of_two: List<Int> = [2, 4, 8, 16, 32, 64, 128, 256, 512, 1024]

test "in a power of two, any number of a canon's voices get a canon promptly" (seed: Int) {
  var rng = random.new(seed)
  for cycle in powers_of_two {
    canon = drawn.any_canon(edit rng, cycle)
    voices = canon.entries.size
    for count in [min(rng.between(2, 5), voices), rng.between(1, voices)] {
      expect has_prompt_canon_with(cycle, canon.beats, rng.sample(canon.entries, count).sorted())
    }
  }
}

// A search is likeliest to lose its way with many voices to place, and few of them given.
test "in 512 or 1,024 beats, two or three of a sparse canon's voices get a canon promptly" {
  var rng = random.new(each(0..150))
  cycle = each(512, 1024)
  var canon = drawn.any_canon(edit rng, cycle)
  while not 4 <= canon.beats.size <= 16 { canon = drawn.any_canon(edit rng, cycle) }
  named = rng.sample(canon.entries, rng.between(2, 3)).sorted()
  expect has_prompt_canon_with(cycle, canon.beats, named)
}

test "in a power of two, voices that don't collide get a prompt canon or verdict" (seed: Int) {
  var rng = random.new(seed)
  for cycle in powers_of_two {
    beats = drawn.rhythm_with_a_canon(edit rng, cycle)
    for most in [2, rng.between(3, 5), rng.between(2, cycle)] {
      named = drawn.voices_apart(edit rng, cycle, beats, most)
      has_canon = has_prompt_canon_with(cycle, beats, named)
      if cycle <= 16 {
        expect has_canon == not model.completions(cycle, beats, named).is_empty()
      }
    }
  }
}

fn first_entries(rhythm: Rhythm, looks: Int = Int.max_value()) -> List<Int>? {
  with Timer = Countdown { looks_left: looks } {
    first_canon(rhythm).map(canon => entry_beats(canon))
  }
}

test "the first canon is the one that's listed first, for every rhythm in a short cycle" {
  cycle = each(1..=12)
  for pattern in 1..(1 << cycle) {
    rhythm = Rhythm(cycle, model.beats_of(pattern))
    expect first_entries(rhythm) == run(rhythm, max_canons: 1).1.first()
  }
}

test "the first canon is the one that's listed first, for drawn rhythms" (seed: Int) {
  var rng = random.new(seed)
  for cycle in [24, 30, 32, 72, 256] {
    rhythm = Rhythm(cycle, drawn.rhythm_with_a_canon(edit rng, cycle))
    expect first_entries(rhythm) == run(rhythm, max_canons: 1, looks: looks_in_a_second).1[0]
  }
}

test "running out of time is never taken to mean that there's no first canon" {
  (rhythm, expected) = each<(Rhythm, List<Int>?)>(
    (Rhythm(12, [0, 1, 5]), [0, 3, 6, 9]),
    (Rhythm(60, left_to_the_search), none),
  )
  for looks in 0..looks_in_a_second {
    found = first_entries(rhythm, looks) catch OutOfTime(_) { continue }
    expect looks > 0 and found == expected
    return
  }

  panic("the search finishes")
}
