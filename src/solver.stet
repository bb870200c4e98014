// Takes a rhythm through the division and the search, and reaches a verdict.
part proofs/solver

import system { FsError }
import ./board { collide }
import ./canon { fits, has_no_canon, is_canon, no_canon_fits, rotating_keeps_a_canon }
import ./clashes { Clashes }
import ./entries { Catalog, earliest_rotation, has_entries, hit, is_rotation }
import ./guide { Guide }
import ./obstacles { Obstacle, find_obstacle, lists_pieces }
import ./polynomial { Polynomial }
import ./primes { divisors }
import ./rhythm { Rhythm, are_rising, beat_after, steps_between }
import ./search { Search }
import ./theory/cyclotomic { has_piece }
import ./timer { OutOfTime, Timer, stop_if_time_is_up }

pub data OutputLost { reason: FsError }

// Receives results as they're found, since a rhythm can have millions of canons.
pub port Findings {
  factors(dividing: [Int], others: [Int]) fails OutputLost
  canon(number: Int, entries: [u8]) fails OutputLost
}

pub type CanonLimit = Int where it >= 1

pub type Verdict =
  | obstructed(Obstacle)          // Division rules out any canon.
  | nothing_fits                  // The search finished, and found no canon.
  | entries_ruled_out(List<Int>)  // No canon has the named entries.
  | all_listed(count: Int)        // The search finished, and found some.
  | enough(count: Int)            // As many were listed as were asked for, and there's another.
  | enough_maybe_all(count: Int)  // The same, but time ran out before another was found.
  | out_of_time(count: Int)

// Lists the canons in which a voice enters on each named beat. With none named, that's all of them.
pub fn solve(rhythm: Rhythm, named: [Int], max_canons: CanonLimit?) -> Verdict {
  proved require are_rising(rhythm.cycle, named)
  claim fails == (Findings.factors failed OutputLost or Findings.canon failed OutputLost)

  // Each beat is struck by exactly one voice, and no canon is a rotation of an earlier one.
  claim before Findings.canon(_, shown) { is_canon(rhythm, shown) }
  claim before Findings.canon(_, shown) {
    every Findings.canon(_, earlier) returned _ { not is_rotation(earlier, shown) }
  }

  // Every canon has the named entries, and they're only ruled out if no canon has them.
  claim before Findings.canon(_, shown) { has_entries(shown, named) }
  claim if succeeds and result is :entries_ruled_out(said) {
    said == named and not named.is_empty() and no_canon_fits(rhythm, named)
  }

  claim if succeeds and result is :nothing_fits { named.is_empty() }

  // Named voices that collide get no search.
  claim if any_collide(rhythm, named) { list_canons never called }

  // Each piece of x^n - 1 apart from Φ1 is in the right list, and nothing else is in either.
  claim before Findings.factors(shown_dividing, shown_others) {
    lists_pieces(rhythm, true, shown_dividing) and lists_pieces(rhythm, false, shown_others)
  }

  claim if succeeds and result is not :out_of_time(_) { Findings.factors.calls.size == 1 }

  // Once the time has run out, the verdict leaves it open whether there are more canons.
  claim (succeeds and result is :out_of_time(_) | :enough_maybe_all(_))
    == (Timer.is_up() returned true)

  // A rhythm that's declared impossible has no canon.
  claim if succeeds and result is :obstructed(_) | :nothing_fits { has_no_canon(rhythm) }

  // A search that finishes has missed nothing.
  claim if succeeds and result is :all_listed(_) {
    every target: List<u8> {
      if fits(rhythm, named, target) {
        any Findings.canon(_, shown) returned _ { is_rotation(target, shown) }
      }
    }
  }

  claim if succeeds and result is :all_listed(total) { total > 0 }
  claim if succeeds
      and result is :all_listed(total)
        | :enough(total)
        | :enough_maybe_all(total)
        | :out_of_time(total) {
    total == Findings.canon.calls.size
  }

  // Canons are numbered from 1, and never go past the limit.
  claim before Findings.canon(number, _) {
    number == Findings.canon.calls.size + 1 and if max_canons is some(most) { number <= most }
  }

  // The limit only ends a full list, and "another" is a canon that's not listed in any rotation.
  claim if succeeds and result is :enough(total) | :enough_maybe_all(total) { max_canons == total }
  claim if succeeds and result is :enough(_) {
    any another: List<u8> {
      fits(rhythm, named, another)
        and every Findings.canon(_, shown) returned _ { not is_rotation(shown, another) }
    }
  }

  // Time is never blamed for the end of a list that has all that was asked for.
  claim if succeeds and result is :out_of_time(total) { max_canons != total }

  (dividing, others) = sort_pieces(rhythm) catch OutOfTime(_) { return :out_of_time(0) }
  Findings.factors(dividing, others)
  if find_obstacle(rhythm, dividing) is some(obstacle) { return :obstructed(obstacle) }

  collides = has_collision(rhythm, named) catch OutOfTime(_) { return :out_of_time(0) }
  if collides { return :entries_ruled_out(named) }
  list_canons(rhythm, dividing, named, max_canons)
}

// Returns the canon that `solve` lists first, or none if the rhythm is impossible.
pub fn first_canon(rhythm: Rhythm) -> List<u8>? {
  claim fails == (Timer.is_up() returned true)
  claim if succeeds {
    if result is some(canon) { is_canon(rhythm, canon) } else { has_no_canon(rhythm) }
  }

  (dividing, _) = sort_pieces(rhythm)
  if find_obstacle(rhythm, dividing) is not none { return none }

  clashes = find_clashes(rhythm)
  var search = Search(clashes, Guide(rhythm, dividing), [0])
  while not Timer.is_up() {
    invariant identical(search.rhythm(), rhythm)
    invariant search.fixed == [0]
    invariant not (Timer.is_up() returned true)
    invariant every target: List<u8> {
      if is_canon(rhythm, target) and target[0] == hit { search.is_ahead(target) }
    }

    match search.step() {
      :searching => {}
      :finished => {
        proof starting_on_zero_is_enough(rhythm, Catalog())
        return none
      }
      :found(found) => {
        earliest = earliest_rotation(found)
        proof rotating_keeps_a_canon(rhythm, found, earliest)
        return earliest
      }
    }
  }

  fail OutOfTime {}
}

// Returns the orders of the pieces that divide the rhythm, and of the others.
fn sort_pieces(rhythm: Rhythm) -> (List<Int>, List<Int>) {
  claim fails == (Timer.is_up() returned true)
  claim if succeeds {
    lists_pieces(rhythm, true, result.0) and lists_pieces(rhythm, false, result.1)
  }

  polynomial = Polynomial(rhythm.beats)
  var dividing = List<Int>(), others = List<Int>()

  // Φ1 is left out, as it divides no rhythm.
  orders = divisors(rhythm.cycle).filter(order => order > 1)
  for done, order in orders {
    invariant not (Timer.is_up() returned true)
    invariant dividing == orders[..done].filter(each => has_piece(rhythm.beats, each))
    invariant others == orders[..done].filter(each => not has_piece(rhythm.beats, each))

    stop_if_time_is_up()
    if polynomial.has_cyclotomic_factor(order) { dividing.push(order) } else { others.push(order) }
  }

  (dividing, others)
}

spec fn any_collide(rhythm: Rhythm, named: [Int]) -> Bool {
  any i in 0..named.size {
    any j in 0..i { collide(rhythm, named[j], named[i]) }
  }
}

// Says whether two of the named voices strike some beat together. The search would find that too,
// but only after it had compared every two strikes and laid out the cycle.
fn has_collision(rhythm: Rhythm, named: [Int]) -> Bool {
  proved require are_rising(rhythm.cycle, named)
  claim fails == (Timer.is_up() returned true)
  claim if succeeds { result == any_collide(rhythm, named) }

  var struck = Set<Int>()
  for done, entry in named {
    invariant every beat in 0..rhythm.cycle {
      struck.has(beat) == any j in 0..done { rhythm.strikes(named[j], beat) }
    }

    stop_if_time_is_up()
    for i, steps in rhythm.beats {
      invariant every beat in 0..rhythm.cycle {
        earlier = any j in 0..done { rhythm.strikes(named[j], beat) }
        own = rhythm.beats[..i].has(steps_between(entry, beat, rhythm.cycle))
        struck.has(beat) == (earlier or own) and not (earlier and own)
      }

      if not struck.add(beat_after(entry, steps, rhythm.cycle)) { return true }
    }
  }

  false
}

fn find_clashes(rhythm: Rhythm) -> Clashes {
  claim fails == (Timer.is_up() returned true)
  claim if succeeds { identical(result.rhythm, rhythm) and result.is_complete() }

  var clashes = Clashes(rhythm)
  while not clashes.is_complete() {
    stop_if_time_is_up()
    clashes.step()
  }

  clashes
}

fn list_canons(rhythm: Rhythm, dividing: [Int], named: [Int], max_canons: CanonLimit?) -> Verdict {
  proved require are_rising(rhythm.cycle, named)

  clashes = find_clashes(rhythm) catch OutOfTime(_) { return :out_of_time(0) }

  // Any canon can be rotated to have a voice on beat 0.
  fixed: List<Int> = if named.is_empty() { [0] } else { copy named }
  var search = Search(clashes, Guide(rhythm, dividing, fixed[0]), fixed)
  var catalog = Catalog(named), count = 0
  while not Timer.is_up() {
    invariant identical(search.rhythm(), rhythm)
    invariant not (Timer.is_up() returned true)
    invariant search.fixed == fixed and catalog.named == named
    invariant count == catalog.listed.size
    invariant count == Findings.canon.calls.size
    invariant if max_canons is some(most) { count <= most }
    invariant every Findings.canon(_, shown) returned _ { catalog.listed.has(shown) }
    invariant every listed in catalog.listed {
      any Findings.canon(_, shown) returned _ { shown == listed }
    }

    invariant every target: List<u8> {
      if fits(rhythm, fixed, target) { search.is_ahead(target) or catalog.covers(target) }
    }

    match search.step() {
      :searching => {}
      :finished => {
        if named.is_empty() {
          proof starting_on_zero_is_enough(rhythm, catalog)
        }

        if count > 0 { return :all_listed(count) }
        return if named.is_empty() { :nothing_fits } else { :entries_ruled_out(named) }
      }
      :found(found) => if catalog.add(found) is some(added) {
        proof rotating_keeps_a_canon(rhythm, found, added)
        if max_canons == count { return :enough(count) }
        count += 1
        Findings.canon(count, added)
      }
    }
  }

  if max_canons == count { :enough_maybe_all(count) } else { :out_of_time(count) }
}
