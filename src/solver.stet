// Takes a rhythm through the division and the search, and reaches a verdict.
import system { FsError }
import ./board { collide }
import ./canon { fits, has_no_canon, is_canon, no_canon_fits }
import ./entries { has_entries, is_rotation }
import ./listing { Listing }
import ./obstacles { Obstacle, find_obstacle, lists_factors }
import ./polynomial { Polynomial }
import ./primes { divisors }
import ./rhythm { Rhythm, are_rising, beat_after, steps_between }
import ./theory/cyclotomic { has_factor }
import ./timer { OutOfTime, Timer, stop_if_time_is_up }

pub data OutputLost { reason: FsError }

// Receives results as they're found, since a rhythm can have millions of canons.
pub port Findings {
  factors(dividing: [Int], others: [Int]) fails OutputLost
  canon(number: Int, marks: [u8]) fails OutputLost
}

// The most canons or offers that may be listed.
pub type ListLimit = Int where it >= 1

pub type Verdict =
  | obstructed(Obstacle)          // Division rules out any canon.
  | nothing_fits                  // The search finished, and found no canon.
  | entries_ruled_out(List<Int>)  // No canon has the named entries.
  | all_listed(count: Int)        // The search finished, and found some.
  | enough(count: Int)            // As many were listed as were asked for, and there's another.
  | enough_maybe_all(count: Int)  // The same, but time ran out before another was found.
  | out_of_time(count: Int)

// Lists the canons in which a voice enters on each named beat. With none named, that's all of them.
pub fn solve(rhythm: Rhythm, named: [Int], max_canons: ListLimit?) -> Verdict {
  proved require are_rising(rhythm.cycle, named)
  claim fails == (Findings.factors failed OutputLost or Findings.canon failed OutputLost)

  // Each beat is struck by exactly one voice, and no canon is a rotation of an earlier one.
  claim before Findings.canon(_, shown) { is_canon(rhythm, shown) }
  claim before Findings.canon(_, shown) {
    every Findings.canon(_, earlier) returned _ { not is_rotation(earlier, shown) }
  }

  // Every canon has the named entries, and they're only ruled out if no canon has them.
  claim before Findings.canon(_, shown) { has_entries(shown, named) }
  claim if succeeds and result is :entries_ruled_out(said) {
    said == named and not named.is_empty() and no_canon_fits(rhythm, named)
  }

  claim if succeeds and result is :nothing_fits { named.is_empty() }

  // Named voices that collide get no search.
  claim if any_collide(rhythm, named) { Listing.new never called }

  // Each factor of x^n - 1 apart from Φ1 is in the right list, and nothing else is in either.
  claim before Findings.factors(shown_dividing, shown_others) {
    lists_factors(rhythm, true, shown_dividing) and lists_factors(rhythm, false, shown_others)
  }

  claim if succeeds and result is not :out_of_time(_) { Findings.factors.calls.size == 1 }

  // Once the time has run out, the verdict leaves it open whether there are more canons.
  claim (succeeds and result is :out_of_time(_) | :enough_maybe_all(_))
    == (Timer.is_up() returned true)

  // A rhythm that's declared impossible has no canon.
  claim if succeeds and result is :obstructed(_) | :nothing_fits { has_no_canon(rhythm) }

  // A search that finishes has missed nothing.
  claim if succeeds and result is :all_listed(_) {
    every target: List<u8> {
      if fits(rhythm, named, target) {
        any Findings.canon(_, shown) returned _ { is_rotation(target, shown) }
      }
    }
  }

  claim if succeeds and result is :all_listed(total) { total > 0 }
  claim if succeeds
      and result is :all_listed(total)
        | :enough(total)
        | :enough_maybe_all(total)
        | :out_of_time(total) {
    total == Findings.canon.calls.size
  }

  // Canons are numbered from 1, and never go past the limit.
  claim before Findings.canon(number, _) {
    number == Findings.canon.calls.size + 1 and if max_canons is some(most) { number <= most }
  }

  // The limit only ends a full list, and "another" is a canon that's not listed in any rotation.
  claim if succeeds and result is :enough(total) | :enough_maybe_all(total) { max_canons == total }
  claim if succeeds and result is :enough(_) {
    any another: List<u8> {
      fits(rhythm, named, another)
        and every Findings.canon(_, shown) returned _ { not is_rotation(shown, another) }
    }
  }

  // Time is never blamed for the end of a list that has all that was asked for.
  claim if succeeds and result is :out_of_time(total) { max_canons != total }

  (dividing, others) = sort_factors(rhythm) catch OutOfTime(_) { return :out_of_time(0) }
  Findings.factors(dividing, others)
  prospect = prospect_of(rhythm, dividing, named) catch OutOfTime(_) { return :out_of_time(0) }
  match take prospect {
    :obstructed(obstacle) => :obstructed(obstacle)
    :voices_collide => :entries_ruled_out(named)
    :open(listing) => list_canons(listing, max_canons)
  }
}

// Returns the canon that `solve` lists first, or none if the rhythm is impossible.
pub fn first_canon(rhythm: Rhythm) -> List<u8>? {
  claim fails == (Timer.is_up() returned true)
  claim if succeeds {
    if result is some(canon) { is_canon(rhythm, canon) } else { has_no_canon(rhythm) }
  }

  (dividing, _) = sort_factors(rhythm)
  var prospect = prospect_of(rhythm, dividing, [])
  if edit prospect is :open(listing) { listing.next_canon() } else { none }
}

// What's known before any search: that there's no canon to find, or else where to look.
type Prospect = obstructed(Obstacle) | voices_collide | open(Listing)

fn prospect_of(rhythm: Rhythm, dividing: [Int], named: [Int]) -> Prospect {
  proved require lists_factors(rhythm, true, dividing) and are_rising(rhythm.cycle, named)

  if find_obstacle(rhythm, dividing) is some(obstacle) { return :obstructed(obstacle) }
  if has_collision(rhythm, named) { return :voices_collide }
  :open(Listing(rhythm, dividing, named))
}

// Returns the orders of the factors that divide the rhythm, and of the others.
fn sort_factors(rhythm: Rhythm) -> (List<Int>, List<Int>) {
  claim fails == (Timer.is_up() returned true)
  claim if succeeds {
    lists_factors(rhythm, true, result.0) and lists_factors(rhythm, false, result.1)
  }

  polynomial = Polynomial(rhythm.beats)
  var dividing = List<Int>(), others = List<Int>()

  // Φ1 is left out, as it divides no rhythm.
  orders = divisors(rhythm.cycle).filter(order => order > 1)
  for done, order in orders {
    invariant not (Timer.is_up() returned true)
    invariant dividing == orders[..done].filter(each => has_factor(rhythm.beats, each))
    invariant others == orders[..done].filter(each => not has_factor(rhythm.beats, each))

    stop_if_time_is_up()
    if polynomial.has_cyclotomic_factor(order) { dividing.push(order) } else { others.push(order) }
  }

  (dividing, others)
}

spec fn any_collide(rhythm: Rhythm, named: [Int]) -> Bool {
  any i in 0..named.size {
    any j in 0..i { collide(rhythm, named[j], named[i]) }
  }
}

// Says whether two of the named voices strike some beat together. The search would find that too,
// but only after it had compared every two strikes and laid out the cycle.
fn has_collision(rhythm: Rhythm, named: [Int]) -> Bool {
  proved require are_rising(rhythm.cycle, named)
  claim fails == (Timer.is_up() returned true)
  claim if succeeds { result == any_collide(rhythm, named) }

  var struck = Set<Int>()
  for done, entry in named {
    invariant every beat in 0..rhythm.cycle {
      struck.has(beat) == any j in 0..done { rhythm.strikes(named[j], beat) }
    }

    stop_if_time_is_up()
    for i, steps in rhythm.beats {
      invariant every beat in 0..rhythm.cycle {
        earlier = any j in 0..done { rhythm.strikes(named[j], beat) }
        own = rhythm.beats[..i].has(steps_between(entry, beat, rhythm.cycle))
        struck.has(beat) == (earlier or own) and not (earlier and own)
      }

      if not struck.add(beat_after(entry, steps, rhythm.cycle)) { return true }
    }
  }

  false
}

fn list_canons(take listing: Listing, max_canons: ListLimit?) -> Verdict {
  proved require listing.catalog.listed.is_empty()

  var count = 0
  loop {
    invariant identical(listing.rhythm(), (old listing).rhythm())
    invariant not (Timer.is_up() returned true)
    invariant listing.catalog.named == (old listing).catalog.named
    invariant count == listing.catalog.listed.size
    invariant count == Findings.canon.calls.size
    invariant if max_canons is some(most) { count <= most }
    invariant every Findings.canon(_, shown) returned _ { listing.catalog.listed.has(shown) }
    invariant every listed in listing.catalog.listed {
      any Findings.canon(_, shown) returned _ { shown == listed }
    }

    next = listing.next_canon() catch OutOfTime(_) {
      return if max_canons == count { :enough_maybe_all(count) } else { :out_of_time(count) }
    }

    canon = next else break
    if max_canons == count { return :enough(count) }
    count += 1
    Findings.canon(count, canon)
  }

  if count > 0 { return :all_listed(count) }
  named = listing.catalog.named
  if named.is_empty() { :nothing_fits } else { :entries_ruled_out(named) }
}
