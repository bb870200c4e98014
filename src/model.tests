// A slow and obvious model of the spec. It calls none of the program's code.

// Returns the beats whose bits are set.
pub fn beats_of(pattern: Int) -> List<Int> {
  List.filled_by(62, beat => beat).filter(beat => ((pattern >> beat) & 1) == 1)
}

// Returns every way to add voices to these entries until each beat is struck once.
fn completions(cycle: Int, beats: [Int], entries: [Int]) -> List<List<Int>> {
  var strikes = List.filled(cycle, 0)
  for entry in entries {
    for beat in beats { strikes[(entry + beat) % cycle] += 1 }
  }

  if strikes.any(count => count > 1) { return [] }
  gap = strikes.find(0) else return [entries.sorted()]
  beats.flat_map(beat => completions(cycle, beats, entries + [(gap - beat).floor_mod(cycle)]))
}

// Returns whichever rotation of the entries sorts first.
pub fn first_rotation(cycle: Int, entries: [Int]) -> List<Int> {
  var first = entries.sorted()
  for shift in 1..cycle {
    rotated = entries.map(entry => (entry + shift) % cycle).sorted()
    if rotated < first { first = rotated }
  }

  first
}

// Returns the entries of each canon, in its first rotation and in sorted order.
pub fn canons(cycle: Int, beats: [Int]) -> List<List<Int>> {
  var found = completions(cycle, beats, []).map(entries => first_rotation(cycle, entries)).sorted()
  found.dedup()
  found
}
