// A slow and obvious model of the spec. It calls none of the program's code.

// Returns the beats whose bits are set.
pub fn beats_of(pattern: Int) -> List<Int> {
  List.filled_by(62, beat => beat).filter(beat => ((pattern >> beat) & 1) == 1)
}

// Returns the beats of a rhythm that's played so many times over, in a cycle that much longer.
pub fn played_over(cycle: Int, beats: [Int], times: Int) -> List<Int> {
  List.filled_by(times, lap => lap * cycle).flat_map(start => beats.map(beat => start + beat))
}

// Returns every way to add voices to these entries until each beat is struck once.
pub fn completions(cycle: Int, beats: [Int], entries: [Int]) -> List<List<Int>> {
  var strikes = List.filled(cycle, 0)
  for entry in entries {
    for beat in beats { strikes[(entry + beat) % cycle] += 1 }
  }

  if strikes.any(count => count > 1) { return [] }
  gap = strikes.find(0) else return [entries.sorted()]
  beats.flat_map(beat => completions(cycle, beats, entries + [(gap - beat).floor_mod(cycle)]))
}

// Says whether voices with these entries strike each beat exactly once.
pub fn is_canon(cycle: Int, beats: [Int], entries: [Int]) -> Bool {
  struck = entries.flat_map(entry => beats.map(beat => (entry + beat) % cycle))
  struck.sorted() == List.filled_by(cycle, beat => beat)
}

// Returns whichever rotation of the entries sorts first, of those that keep the named ones.
pub fn first_rotation(cycle: Int, entries: [Int], named: [Int] = []) -> List<Int> {
  var first = entries.sorted()
  for shift in 1..cycle {
    rotated = entries.map(entry => (entry + shift) % cycle).sorted()
    if rotated < first and named.all(beat => rotated.has(beat)) { first = rotated }
  }

  first
}

// Returns the entries of each canon that has the named ones, in its first rotation that does, and
// in sorted order.
pub fn canons(cycle: Int, beats: [Int], named: [Int] = []) -> List<List<Int>> {
  var found = completions(cycle, beats, [])
    .filter(entries => named.all(beat => entries.has(beat)))
    .map(entries => first_rotation(cycle, entries, named))
    .sorted()
  found.dedup()
  found
}

// This is schoolbook long division, on lists of coefficients with the constant first. It
// returns none if there's a remainder. The divisor's leading coefficient has to be 1.
pub fn exact_quotient(dividend: [Int], divisor: [Int]) -> List<Int>? {
  var rest = copy dividend, quotient = List<Int>()
  while rest.size >= divisor.size {
    shift = rest.size - divisor.size
    leading = rest[rest.size - 1]
    for i, coefficient in divisor { rest[shift + i] -= leading * coefficient }
    rest.truncate(rest.size - 1)
    quotient.push(leading)
  }

  if rest.all(coefficient => coefficient == 0) { quotient.reversed() } else { none }
}

// Φ(order) is what's left of x^order - 1 once the factors of lower order are divided out.
pub fn cyclotomic(order: Int) -> List<Int> {
  var rest = List.filled(order + 1, 0)
  rest[0] = -1
  rest[order] = 1
  for lower in 1..order {
    if order % lower != 0 { continue }
    rest = exact_quotient(rest, cyclotomic(lower)) else panic("a factor divides x^order - 1")
  }

  rest
}

// Says whether Φ(order) divides the rhythm's polynomial.
pub fn has_factor(cycle: Int, beats: [Int], order: Int) -> Bool {
  coefficients = List.filled_by(cycle, beat => if beats.has(beat) { 1 } else { 0 })
  exact_quotient(coefficients, cyclotomic(order)) is not none
}

// For each beat that just one of the rhythms strikes, counts the beats to the other's closest
// strike, either way round the cycle.
pub fn drift(cycle: Int, first: [Int], second: [Int]) -> Int {
  var total = 0
  for beat in 0..cycle {
    if first.has(beat) == second.has(beat) { continue }
    other = if first.has(beat) { second } else { first }
    var steps = 0
    while not other.has((beat + steps) % cycle) and not other.has((beat - steps).floor_mod(cycle)) {
      steps += 1
    }

    total += steps
  }

  total
}

// Returns each rhythm that comes of dropping a strike, adding one or moving one, as a bit pattern.
fn one_change_from(cycle: Int, pattern: Int) -> List<Int> {
  bits = List.filled_by(cycle, beat => 1 << beat)
  strikes = bits.filter(bit => (pattern & bit) != 0)
  rests = bits.filter(bit => (pattern & bit) == 0)
  strikes.map(strike => pattern - strike)
    + rests.map(rest => pattern + rest)
    + strikes.flat_map(strike => rests.map(rest => pattern - strike + rest))
}

pub fn has_a_canon(cycle: Int, beats: [Int]) -> Bool {
  not beats.is_empty() and not completions(cycle, beats, [0]).is_empty()
}

// Returns the fewest changes that lead to a useful rhythm with a canon, and all such rhythms in
// the order that they're offered. Returns none if no changes do.
pub fn nearest(cycle: Int, mine: [Int]) -> (Int, List<List<Int>>)? {
  start = mine.sum(beat => 1 << beat)
  var seen = Set.of([start]), latest: List<Int> = [start], changes = 0
  while not latest.is_empty() {
    changes += 1
    var next = List<Int>()
    for pattern in latest.flat_map(each => one_change_from(cycle, each)) {
      if seen.add(pattern) { next.push(pattern) }
    }

    offered = next.map(beats_of)
      .filter(beats => 1 < beats.size < cycle and has_a_canon(cycle, beats))
      .sorted_by(beats => ((beats.size - mine.size).abs(), drift(cycle, mine, beats), beats))
    if not offered.is_empty() { return (changes, offered) }
    latest = next
  }

  none
}
