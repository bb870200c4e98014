// A quick test that rules out most rhythms, for a caller that has millions to try.
//
// It's condition T1 (see obstacles.stet), but it divides no polynomials. Φ(p^k) divides a rhythm
// just when its strikes, wrapped around a cycle of p^k beats, repeat after p^(k-1).
part proofs/sieve

import ./canon { canon_is_a_tiling, entries_of, has_no_canon, is_canon }
import ./primes { powers_dividing, prime_factors }
import ./rhythm { Cycle, Rhythm }
import ./theory/arithmetic { divides }
import ./theory/primality { is_prime, multiplicity }
import ./theory/prime_powers { has_level, repeats }
import ./theory/t1
import ./theory/tiling { landings }

// What a rhythm of so many strikes needs of one prime's powers.
data Need { prime: Int, powers: List<Int>, most_lacking: Int }

pub type Sieve { pub readonly cycle: Cycle, pub readonly strikes: Int, needs: List<Need> }
  claim 1 <= @strikes <= @cycle and every need in @needs { need.is_for(@cycle, @cycle / @strikes) }

spec fn Need.is_for(self, cycle: Int, voices: Int) -> Bool {
  is_prime(@prime)
    and @powers.size == multiplicity(@prime, cycle)
    and every i in 0..@powers.size { @powers[i] == @prime.power(i + 1) }
    and @most_lacking == multiplicity(@prime, voices)
}

pub fn Sieve.new(cycle: Cycle, strikes: Int) -> Sieve {
  require 1 <= strikes <= cycle
  claim result.cycle == cycle and result.strikes == strikes

  // Each factor that's left to the entries puts its prime into the number of voices.
  needs = prime_factors(strikes).map(prime => Need {
    prime,
    powers: powers_dividing(prime, cycle),
    most_lacking: powers_dividing(prime, cycle / strikes).size,
  })

  Sieve { cycle, strikes, needs }
}

pub fn Sieve.rules_out(self, rhythm: Rhythm) -> Bool {
  require rhythm.cycle == @cycle, rhythm.beats.size == @strikes
  claim if result { has_no_canon(rhythm) }

  @needs.any(need => need.is_unmet_by(rhythm))
}

fn Need.is_unmet_by(self, rhythm: Rhythm) -> Bool {
  proved require @is_for(rhythm.cycle, rhythm.cycle / rhythm.beats.size)
  claim if result { has_no_canon(rhythm) }

  var lacking = 0
  for level, power in @powers {
    invariant lacking <= levels_lacking(rhythm.beats, @prime, level)

    proof arithmetic.divides_multiple(@prime, @prime.power(level), power)
    if not repeats_when_wrapped(rhythm.beats, power, power / @prime) { lacking += 1 }
  }

  proof lacking_too_many_has_no_canon(rhythm, @prime)
  lacking > @most_lacking
}

fn repeats_when_wrapped(beats: [Int], cycle: Int, period: Int) -> Bool {
  proved require 1 <= period <= cycle and every beat in beats { beat >= 0 }
  claim if repeats(beats, cycle, period) { result }

  var counts = List.filled(cycle, 0)
  for done, beat in beats {
    invariant every i in 0..cycle { counts[i] == landings(beats[..done], cycle, i) }

    proof one_more_landing(beats[..done], beat, cycle)
    counts[beat % cycle] += 1
  }

  counts[period..] == counts[..cycle - period]
}
