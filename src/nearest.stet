// Finds the rhythms that have a canon, and take the fewest changes to reach from an impossible one.
//
// It tries every rhythm that's one change away, then two, and so on. So an offer is known to be
// among the nearest as soon as it's found.
part proofs/nearest

import ./canon { has_no_canon, is_canon }
import ./obstacles
import ./offers { Offer, put_in_order }
import ./rhythm { Rhythm, are_rising }
import ./sieve { Sieve }
import ./solver { ListLimit, first_canon }
import ./theory/arithmetic { divides }
import ./theory/primality { is_prime }
import ./timer { OutOfTime, Timer, stop_if_time_is_up }

pub type Nearest =
  | prime_cycle  // Only one strike or every beat makes a canon.
  | none_in_time
  | found(changes: Int, offers: List<Offer>, ending: Ending)

// Why the list of offers ends.
pub type Ending =
  | all_listed   // No offer at that distance is missing.
  | enough       // These are the first of them, as many as were asked for, and there's another.
  | out_of_time  // These are the first of those that were found in time.

// Counts the beats from this one on that each of the two rhythms strikes, or doesn't.
spec fn count_from(first: Int, mine: Rhythm, in_mine: Bool, other: Rhythm, in_other: Bool) -> Int {
  range_list(first, mine.cycle)
    .count(beat => mine.beats.has(beat) == in_mine and other.beats.has(beat) == in_other)
}

// One change can take away a strike that only I have, and supply one that only the other has.
spec fn changes_between(mine: Rhythm, other: Rhythm) -> Int {
  max(count_from(0, mine, true, other, false), count_from(0, mine, false, other, true))
}

spec fn could_offer(mine: Rhythm, other: Rhythm) -> Bool {
  other.cycle == mine.cycle and 1 < other.beats.size < mine.cycle and not has_no_canon(other)
}

spec fn is_offered(offers: [Offer], rhythm: Rhythm) -> Bool {
  any offer in offers { offer.rhythm == rhythm }
}

spec fn has_no_repeats(offers: [Offer]) -> Bool { offers.all_distinct(offer => offer.rhythm) }

// Says whether each offer is a useful rhythm so many changes away, whose entries are a canon.
spec fn are_all_at(offers: [Offer], mine: Rhythm, changes: Int) -> Bool {
  every offer in offers {
    could_offer(mine, offer.rhythm)
      and is_canon(offer.rhythm, offer.canon)
      and changes_between(mine, offer.rhythm) == changes
  }
}

spec fn none_is_missing(offers: [Offer], mine: Rhythm, changes: Int) -> Bool {
  every other: Rhythm {
    if could_offer(mine, other) and changes_between(mine, other) == changes {
      is_offered(offers, other)
    }
  }
}

spec fn none_is_nearer(mine: Rhythm, changes: Int) -> Bool {
  every other: Rhythm {
    if could_offer(mine, other) { changes_between(mine, other) >= changes }
  }
}

pub fn find_nearest(mine: Rhythm, max_offers: ListLimit?) -> Nearest {
  proved require has_no_canon(mine)

  // These hold even if time runs out.
  claim if result is :found(fewest, listed, _) {
    are_all_at(listed, mine, fewest) and none_is_nearer(mine, fewest) and has_no_repeats(listed)
  }

  claim if result is :found(_, listed, _) {
    listed.size > 0 and if max_offers is some(most) { listed.size <= most }
  }

  // The last line is true.
  claim if result is :found(fewest, listed, :all_listed) { none_is_missing(listed, mine, fewest) }
  claim if result is :found(fewest, listed, :enough) {
    max_offers == listed.size and not none_is_missing(listed, mine, fewest)
  }

  claim (result is :none_in_time | :found(_, _, :out_of_time)) == (Timer.is_up() returned true)
  claim if result is :prime_cycle {
    every other: Rhythm { not could_offer(mine, other) }
  }

  claim if is_prime(mine.cycle) { result is :prime_cycle }

  sizes = useful_sizes(mine)
  if sizes.is_empty() { return :prime_cycle }

  proof none_is_unchanged(mine)
  var changes = 0, offers = List<Offer>(), is_settled = true
  while offers.is_empty() and is_settled {
    // A distance is left behind only once it's known to have no offer.
    invariant are_all_at(offers, mine, changes) and none_is_nearer(mine, changes)
    invariant has_no_repeats(offers) and if is_settled { none_is_missing(offers, mine, changes) }

    changes += 1
    add_offers(edit offers, mine, sizes, changes) catch OutOfTime(_) { is_settled = false }
  }

  if offers.is_empty() { return :none_in_time }

  put_in_order(edit offers)
  total = offers.size
  if max_offers is some(most) {
    proof cutting_short_leaves_one_out(offers, most, mine, changes)
    offers.truncate(most)
  }

  ending: Ending = if not is_settled {
    :out_of_time
  } else if offers.size < total {
    :enough
  } else {
    :all_listed
  }

  :found(changes, offers, ending)
}

// Returns the numbers of strikes that an offer can have. The closest to mine come first, since
// their offers are the best to have if time runs out.
fn useful_sizes(mine: Rhythm) -> List<Int> {
  claim lists_sizes(mine, result)
  claim if is_prime(mine.cycle) { result.is_empty() }

  proof size_divides_the_cycle(mine)
  var sizes = List<Int>()
  for size in 2..mine.cycle {
    invariant sizes.all_distinct(each => each)
    invariant every each: Int {
      sizes.has(each) == (1 < each < size and mine.cycle % each == 0)
    }

    if mine.cycle % size == 0 { sizes.push(size) }
  }

  sizes.sorted_by(size => (size - mine.beats.size).abs())
}

// Adds an offer for each rhythm that has a canon, has one of these sizes, and is just so many
// changes away.
fn add_offers(edit offers: List<Offer>, mine: Rhythm, sizes: [Int], changes: Int) {
  proved require offers.is_empty() and lists_sizes(mine, sizes)
  claim fails == (Timer.is_up() returned true)
  claim are_all_at(offers, mine, changes) and has_no_repeats(offers)
  claim if succeeds { none_is_missing(offers, mine, changes) }

  is_mine = List.filled_by(mine.cycle, beat => mine.beats.has(beat))
  for done, size in sizes {
    invariant not (Timer.is_up() returned true)
    invariant are_all_at(offers, mine, changes) and has_no_repeats(offers)
    invariant every offer in offers { sizes[..done].has(offer.rhythm.beats.size) }
    invariant every other: Rhythm {
      if could_offer(mine, other)
          and changes_between(mine, other) == changes
          and sizes[..done].has(other.beats.size) {
        is_offered(offers, other)
      }
    }

    quota = quota_for(mine, size, changes) else continue
    sieve = Sieve(mine.cycle, size)
    var chosen = List<Int>()
    try_branch(edit offers, mine, is_mine, sieve, edit chosen, 0, quota)
  }
}

// How many of my strikes to keep and to drop, and how many of my rests to fill and to leave.
data Quota { keep: Int, drop: Int, fill: Int, leave: Int }

// Returns none if no rhythm of this size is just so many changes away.
fn quota_for(mine: Rhythm, size: Int, changes: Int) -> Quota? {
  claim if result is some(found) { found.is_for(mine, 0) and found.keep + found.fill == size }
  claim every other: Rhythm {
    if other.cycle == mine.cycle {
      (result is some(found) and found.is_met_by(other, mine, 0))
        == (other.beats.size == size and changes_between(mine, other) == changes)
    }
  } by {
    counts_add_up(mine, other)
  }

  proof counts_add_up(mine, mine)

  // A move is a drop and an add in one, so each strike of the larger rhythm is kept or is a change.
  strikes = mine.beats.size
  keep = max(strikes, size) - changes
  fill = size - keep
  quota = Quota { keep, drop: strikes - keep, fill, leave: mine.cycle - strikes - fill }
  if quota.keep >= 0 and quota.drop >= 0 and quota.fill >= 0 and quota.leave >= 0 {
    quota
  } else {
    none
  }
}

// Tries each rhythm that has the chosen strikes before this beat, and meets the quota from here on.
// Every branch ends in one, so the timer is never left unread for long.
fn try_branch(
  edit offers: List<Offer>,
  mine: Rhythm,
  is_mine: [Bool],
  sieve: Sieve,
  edit chosen: List<Int>,
  beat: Int,
  quota: Quota,
) {
  spec start = old chosen

  proved require is_mine.size == mine.cycle
    and every i in 0..mine.cycle { is_mine[i] == mine.beats.has(i) }
  proved require are_rising(beat, chosen) and quota.is_for(mine, beat)
  proved require 1 < chosen.size + quota.keep + quota.fill < mine.cycle
  proved require has_no_repeats(offers)
  proved require every offer in offers { not is_in_branch(offer.rhythm, mine, chosen, beat, quota) }

  // This lets main's rules about flushing be proved without following the recursion.
  claim before Timer.is_up() { Console.print never called and Stdout.flush never called }

  claim fails == (Timer.is_up() returned true)
  claim if succeeds { chosen == start }
  claim has_no_repeats(offers) and every offer in old offers { is_offered(offers, offer.rhythm) }
  claim every offer in offers {
    (old offers).has(offer)
      or (could_offer(mine, offer.rhythm)
        and is_canon(offer.rhythm, offer.canon)
        and is_in_branch(offer.rhythm, mine, start, beat, quota))
  }

  claim if succeeds {
    every other: Rhythm {
      if could_offer(mine, other) and is_in_branch(other, mine, start, beat, quota) {
        is_offered(offers, other)
      }
    }
  }

  if quota.keep == 0 and quota.fill == 0 {
    proof branch_has_one_rhythm(Rhythm.from_rising(mine.cycle, chosen), mine, beat, quota)
    return try_rhythm(edit offers, mine, sieve, Rhythm.from_rising(mine.cycle, chosen))
  }

  proof branch_splits(mine, chosen, beat, quota)
  if quota.after_strike(is_mine[beat]) is some(left) {
    chosen.push(beat)
    try_branch(edit offers, mine, is_mine, sieve, edit chosen, beat + 1, left)
    chosen.truncate(chosen.size - 1)
  }

  if quota.after_rest(is_mine[beat]) is some(left) {
    try_branch(edit offers, mine, is_mine, sieve, edit chosen, beat + 1, left)
  }
}

// Returns what's left once the next beat is struck, or none if the quota doesn't allow that.
fn Quota.after_strike(self, is_mine: Bool) -> Quota? {
  if is_mine and @keep > 0 { return Quota { ..self, keep: @keep - 1 } }
  if not is_mine and @fill > 0 { return Quota { ..self, fill: @fill - 1 } }
  none
}

fn Quota.after_rest(self, is_mine: Bool) -> Quota? {
  if is_mine and @drop > 0 { return Quota { ..self, drop: @drop - 1 } }
  if not is_mine and @leave > 0 { return Quota { ..self, leave: @leave - 1 } }
  none
}

fn try_rhythm(edit offers: List<Offer>, mine: Rhythm, sieve: Sieve, rhythm: Rhythm) {
  stop_if_time_is_up()
  if sieve.rules_out(rhythm) { return }
  if first_canon(rhythm) is some(canon) { offers.push(Offer(mine, rhythm, canon)) }
}
