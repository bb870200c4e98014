// Finds the rhythms that have a canon, and take the fewest changes to reach from an impossible one.
//
// It tries every rhythm that's one change away, then two, and so on. So an offer is known to be
// among the nearest as soon as it's found.
import ./offers { Offer, put_in_order }
import ./primes { divisors }
import ./rhythm { Rhythm }
import ./sieve { Sieve }
import ./solver { CanonLimit, OutOfTime, Timer, first_canon }

pub type Nearest =
  | prime_cycle  // Only one strike or every beat makes a canon.
  | none_in_time
  | found(changes: Int, offers: List<Offer>, ending: Ending)

pub type Ending =
  | all_listed   // No offer at that distance is missing.
  | enough       // These are the first of them, as many as were asked for, and there's another.
  | out_of_time  // These are the first of those that were found in time.

pub fn find_nearest(mine: Rhythm, max_offers: CanonLimit?) -> Nearest {
  sizes = useful_sizes(mine)
  if sizes.is_empty() { return :prime_cycle }

  var changes = 0, offers = List<Offer>(), is_settled = true
  while offers.is_empty() and is_settled {
    changes += 1
    add_offers(edit offers, mine, sizes, changes) catch OutOfTime(_) { is_settled = false }
  }

  if offers.is_empty() { return :none_in_time }

  put_in_order(edit offers)
  total = offers.size
  if max_offers is some(most) { offers.truncate(most) }
  ending: Ending = if not is_settled {
    :out_of_time
  } else if offers.size < total {
    :enough
  } else {
    :all_listed
  }

  :found(changes, offers, ending)
}

// Returns the numbers of strikes that an offer can have. The closest to mine come first, since
// their offers are the best to have if time runs out.
fn useful_sizes(mine: Rhythm) -> List<Int> {
  divisors(mine.cycle)
    .filter(size => 1 < size < mine.cycle)
    .sorted_by(size => (size - mine.beats.size).abs())
}

// Adds an offer for each rhythm that has a canon, has one of these sizes, and is just so many
// changes away.
fn add_offers(edit offers: List<Offer>, mine: Rhythm, sizes: [Int], changes: Int) {
  is_mine = List.filled_by(mine.cycle, beat => mine.beats.has(beat))
  for size in sizes {
    quota = quota_for(mine, size, changes) else continue
    sieve = Sieve(mine.cycle, size)
    var chosen = List<Int>()
    try_each_ending(edit offers, mine, is_mine, sieve, edit chosen, 0, quota)
  }
}

// How many of my strikes to keep and to drop, and how many of my rests to fill and to leave.
data Quota { keep: Int, drop: Int, fill: Int, leave: Int }

// Returns none if no rhythm of this size is just so many changes away.
fn quota_for(mine: Rhythm, size: Int, changes: Int) -> Quota? {
  // A move is a drop and an add in one, so each strike of the larger rhythm is kept or is a change.
  strikes = mine.beats.size
  keep = max(strikes, size) - changes
  fill = size - keep
  quota = Quota { keep, drop: strikes - keep, fill, leave: mine.cycle - strikes - fill }
  if quota.keep >= 0 and quota.drop >= 0 and quota.fill >= 0 and quota.leave >= 0 {
    quota
  } else {
    none
  }
}

// Tries each rhythm that has the chosen strikes before this beat, and meets the quota from here on.
// Every branch ends in one, so the timer is never left unread for long.
fn try_each_ending(
  edit offers: List<Offer>,
  mine: Rhythm,
  is_mine: [Bool],
  sieve: Sieve,
  edit chosen: List<Int>,
  beat: Int,
  quota: Quota,
) {
  if quota.keep == 0 and quota.fill == 0 {
    return try_rhythm(edit offers, mine, sieve, Rhythm.from_rising(mine.cycle, chosen))
  }

  if quota.after_strike(is_mine[beat]) is some(left) {
    chosen.push(beat)
    try_each_ending(edit offers, mine, is_mine, sieve, edit chosen, beat + 1, left)
    chosen.truncate(chosen.size - 1)
  }

  if quota.after_rest(is_mine[beat]) is some(left) {
    try_each_ending(edit offers, mine, is_mine, sieve, edit chosen, beat + 1, left)
  }
}

// Returns what's left once the next beat is struck, or none if the quota doesn't allow that.
fn Quota.after_strike(self, is_mine: Bool) -> Quota? {
  if is_mine and @keep > 0 { return Quota { ..self, keep: @keep - 1 } }
  if not is_mine and @fill > 0 { return Quota { ..self, fill: @fill - 1 } }
  none
}

fn Quota.after_rest(self, is_mine: Bool) -> Quota? {
  if is_mine and @drop > 0 { return Quota { ..self, drop: @drop - 1 } }
  if not is_mine and @leave > 0 { return Quota { ..self, leave: @leave - 1 } }
  none
}

fn try_rhythm(edit offers: List<Offer>, mine: Rhythm, sieve: Sieve, rhythm: Rhythm) {
  if Timer.is_up() { fail OutOfTime {} }
  if sieve.rules_out(rhythm) { return }
  if first_canon(rhythm) is some(entries) { offers.push(Offer(mine, rhythm, entries)) }
}
