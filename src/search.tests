import ./entries { Catalog, entry_beats }
import ./helpers { new_search }
import ./model

fn all_canons(cycle: Int, beats: [Int]) -> List<List<Int>> {
  var search = new_search(cycle, beats)
  var catalog = Catalog()
  var found = List<List<Int>>()
  loop {
    match search.step() {
      :searching => {}
      :found(canon) => if catalog.add(canon) is some(added) { found.push(entry_beats(added)) }
      :finished => return found.sorted()
    }
  }
}

expect all_canons(1, [0]) == [[0]]
expect all_canons(8, [0, 4]) == [[0, 1, 2, 3], [0, 1, 3, 6]]
expect all_canons(12, [0, 1, 3]) == []

test "the search finds just what the model finds, for every rhythm in a short cycle" {
  cycle = each(1..=14)
  for pattern in 1..(1 << cycle) {
    beats = model.beats_of(pattern)
    expect all_canons(cycle, beats) == model.canons(cycle, beats)
  }
}

test "finds each way to complete the fixed voices once, and nothing else" {
  cycle = each(1..=8)
  for pattern in 1..(1 << cycle) {
    beats = model.beats_of(pattern)
    for fixed_pattern in 1..(1 << cycle) {
      fixed = model.beats_of(fixed_pattern)
      var search = new_search(cycle, beats, fixed), found = List<List<Int>>()
      loop {
        match search.step() {
          :searching => {}
          :found(canon) => found.push(entry_beats(canon))
          :finished => break
        }
      }

      expect found.sorted() == model.completions(cycle, beats, fixed).sorted()
    }
  }
}

// In a Vuza canon, neither the rhythm nor the entries repeat within the cycle. In 72 beats, there
// are known to be three such rhythms of 6 strikes and six of 12, and each fits all of the other
// kind.
test "finds the known Vuza canons" {
  (beats, expected) = each(
    (copy [0, 8, 16, 18, 26, 34][..], 6),
    (copy [0, 1, 5, 6, 12, 25, 29, 36, 42, 48, 49, 53][..], 3),
  )
  expect all_canons(72, beats).count(canon => not repeats_within(72, canon)) == expected
}

fn repeats_within(cycle: Int, canon: [Int]) -> Bool {
  canon[1..].any(shift => canon.all(entry => canon.has((entry + shift) % cycle)))
}
