import ./helpers { dividing_factors }
import ./model

fn guided_entries(cycle: Int, beats: [Int], start: Int = 0) -> List<Int> {
  guide = Guide(Rhythm(cycle, beats), dividing_factors(cycle, beats), start)
  List.filled_by(cycle, beat => beat).filter(beat => guide.has(beat))
}

expect guided_entries(4, [0]) == [0, 1, 2, 3]
expect guided_entries(16, [0, 2]) == [0, 1, 4, 5, 8, 9, 12, 13]
expect guided_entries(16, [0, 2], start: 7) == [0, 3, 4, 7, 8, 11, 12, 15]
expect guided_entries(256, [0, 7, 26, 33, 128, 135, 154, 161]) == List.filled_by(32, i => 4 * i)

test "in a short cycle, the guide is a canon of every rhythm that has one" {
  cycle = each(1..=14)
  for pattern in 1..(1 << cycle) {
    beats = model.beats_of(pattern)
    expect model.is_canon(cycle, beats, guided_entries(cycle, beats))
      == not model.canons(cycle, beats).is_empty()
  }
}

test "a guide that starts on another beat has the same entries, moved on by that much" {
  cycle = each(1..=12)
  for pattern in 1..(1 << cycle) {
    beats = model.beats_of(pattern)
    for start in 0..cycle {
      expect guided_entries(cycle, beats, start)
        == guided_entries(cycle, beats).map(entry => (entry + start) % cycle).sorted()
    }
  }
}
