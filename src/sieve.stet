// A quick test that rules out most rhythms, for a caller that has millions to try.
//
// It's condition T1 (see obstacles.stet), but it divides no polynomials. Φ(p^k) divides a rhythm
// just when its strikes, wrapped around a cycle of p^k beats, repeat after p^(k-1).
import ./primes { powers_dividing, prime_factors }
import ./rhythm { Cycle, Rhythm }

// What a rhythm of so many strikes needs of one prime's powers.
data Need { prime: Int, powers: List<Int>, most_lacking: Int }

pub type Sieve { pub readonly cycle: Cycle, pub readonly strikes: Int, needs: List<Need> }

pub fn Sieve.new(cycle: Cycle, strikes: Int) -> Sieve {
  require 1 <= strikes <= cycle

  // Each piece that's left to the entries puts its prime into the number of voices.
  needs = prime_factors(strikes).map(prime => Need {
    prime,
    powers: powers_dividing(prime, cycle),
    most_lacking: powers_dividing(prime, cycle / strikes).size,
  })

  Sieve { cycle, strikes, needs }
}

pub fn Sieve.rules_out(self, rhythm: Rhythm) -> Bool {
  require rhythm.cycle == @cycle, rhythm.beats.size == @strikes

  @needs.any(need => {
    lacking =
      need.powers.count(power => not repeats_when_wrapped(rhythm.beats, power, power / need.prime))
    lacking > need.most_lacking
  })
}

fn repeats_when_wrapped(beats: [Int], cycle: Int, period: Int) -> Bool {
  var counts = List.filled(cycle, 0)
  for beat in beats { counts[beat % cycle] += 1 }
  counts[period..] == counts[..cycle - period]
}
