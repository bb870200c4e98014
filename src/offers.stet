// A rhythm that's offered in place of an impossible one, and the order that offers come in.
import ./rhythm { Rhythm, distance }

pub type Offer {
  pub readonly rhythm: Rhythm,
  pub readonly canon: List<u8>,
  // These are worked out as each offer is found, since sorting may come after the time limit.
  strikes_apart: Int,
  drift: Int,
}

pub fn Offer.new(mine: Rhythm, take rhythm: Rhythm, take canon: List<u8>) -> Offer {
  require rhythm.cycle == mine.cycle

  strikes_apart = (rhythm.beats.size - mine.beats.size).abs()
  drift = drift_from(mine, rhythm) + drift_from(rhythm, mine)
  Offer { rhythm, canon, strikes_apart, drift }
}

// Adds up how far each strike is from the other rhythm's closest. One that they share adds nothing.
fn drift_from(rhythm: Rhythm, other: Rhythm) -> Int {
  rhythm.beats.sum(beat => beats_to_closest_strike(beat, other))
}

fn beats_to_closest_strike(beat: Int, rhythm: Rhythm) -> Int {
  // The strikes on either side of the beat may be round the end of the cycle.
  strikes = rhythm.beats.size
  earlier = rhythm.beats.partition_point(strike => strike < beat)
  previous = rhythm.beats[(earlier - 1).floor_mod(strikes)]
  next = rhythm.beats[earlier % strikes]
  min(distance(previous, beat, rhythm.cycle), distance(beat, next, rhythm.cycle))
}

pub fn put_in_order(edit offers: List<Offer>) {
  offers.sort_by(offer => (offer.strikes_apart, offer.drift, offer.rhythm.beats[..]))
}
