import ./model

// These tests don't look at the canon.
fn offer_of(cycle: Int, mine: [Int], beats: [Int]) -> Offer {
  Offer(Rhythm(cycle, mine), Rhythm(cycle, beats), [])
}

fn ordered(cycle: Int, mine: [Int], rhythms: [List<Int>]) -> List<List<Int>> {
  var offers = rhythms.map(beats => offer_of(cycle, mine, beats))
  put_in_order(edit offers)
  offers.map(offer => offer.rhythm.beats)
}

// The number of strikes counts first, then the drift, and then the beats, as numbers.
expect ordered(16, [0, 1, 2], [[0, 1], [0, 1, 8]]) == [[0, 1, 8], [0, 1]]
expect ordered(16, [0, 4], [[0, 4, 6], [0, 4, 15]]) == [[0, 4, 15], [0, 4, 6]]
expect ordered(16, [0, 10], [[0, 11], [0, 9]]) == [[0, 9], [0, 11]]

// If no beat differs, the shorter comes first.
expect ordered(8, [0, 1, 2], [[0, 1, 2, 3], [0, 1]]) == [[0, 1], [0, 1, 2, 3]]

test "the drift is the model's, for every two rhythms in a short cycle" {
  cycle = each(1..=7)
  rhythms = List.filled_by((1 << cycle) - 1, i => model.beats_of(i + 1))
  for mine in rhythms {
    for beats in rhythms {
      expect offer_of(cycle, mine, beats).drift == model.drift(cycle, mine, beats)
    }
  }
}
