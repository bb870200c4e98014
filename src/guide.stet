// Entries that are worked out from a rhythm's factors, for the search to try first.
//
// Write each beat in base p. For each factor Φ(p^k) that divides the rhythm, the guide keeps just
// the beats whose kth digit from the right is 0. Their polynomial has every factor whose order is a
// multiple of p^k but not of p^(k+1), for each p^k that the rhythm lacks. If the rhythm meets
// conditions T1 and T2 (see obstacles.stet), it has all the other factors, so the two make a canon.
// That's Coven and Meyerowitz's Theorem A, with the entries multiplied to make them simpler. Any
// rotation of a canon is one too, so the beats can be counted from wherever the first voice enters.
//
// Łaba and Londner showed that in a cycle of up to 1,024 beats, among others, every rhythm that has
// a canon meets both. No verdict rests on any of this, since a guide only sets the search's order.
import ./entries { hit }
import ./primes { powers_dividing, prime_factors }
import ./rhythm { Rhythm }

// A digit of a beat, such as the fours in base 2, or the nines in base 3.
data Digit { place: Place, next_place: Place }
type Place = Int where it >= 1

// It lists no entries, since a long cycle can have billions.
pub type Guide { start: Int, zero_digits: List<Digit> }

// `dividing` has the order of each factor of x^n - 1 that divides the rhythm.
pub fn Guide.new(rhythm: Rhythm, dividing: [Int], start: Int = 0) -> Guide {
  claim result.has(start)

  var zero_digits = List<Digit>()

  // Φ(p^k) is p at x = 1, so it can only divide a rhythm whose strikes are a multiple of p.
  for prime in prime_factors(rhythm.beats.size) {
    for power in powers_dividing(prime, rhythm.cycle) {
      if dividing.has(power) {
        zero_digits.push(Digit { place: power / prime, next_place: power })
      }
    }
  }

  Guide { start, zero_digits }
}

pub fn Guide.has(self, entry: Int) -> Bool {
  @zero_digits.all(digit => (entry - @start).floor_mod(digit.next_place) < digit.place)
}

// Says whether a voice enters on each of the guide's beats, and on no other.
pub spec fn Guide.matches(self, marks: [u8]) -> Bool {
  every entry in 0..marks.size { (marks[entry] == hit) == @has(entry) }
}
