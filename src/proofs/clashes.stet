// No canon has two entries that are a clash apart, or a multiple of one by Tijdeman's theorem.
part of clashes

proof fn odd_is_coprime(multiplier: Int, cycle: Cycle) {
  require multiplier >= 1, multiplier % 2 == 1, is_short_power_of_two(cycle)
  claim is_coprime(multiplier, cycle)

  // So 2 is the cycle's only prime.
  prove divides(cycle, Int(2).power(10))
  prove every prime in 2..=multiplier {
    not (is_prime_factor(prime, multiplier) and divides(prime, cycle))
  } by {
    arithmetic.divides_is_transitive(prime, cycle, Int(2).power(10))
    primality.power_has_one_prime(2, 10, prime)
  }
}

proof fn multiple_is_ruled_out(rhythm: Rhythm, steps: Int, multiplier: Int) {
  require is_clash(rhythm, steps), is_coprime(multiplier, rhythm.cycle)
  claim is_ruled_out(rhythm, steps * multiplier % rhythm.cycle)

  prove every target: List<u8> {
    if is_canon(rhythm, target) {
      not has_voices_apart(target, steps * multiplier % rhythm.cycle)
    }
  } by {
    canon_lacks_the_multiple(rhythm, target, steps, multiplier)
  }
}

proof fn canon_lacks_the_multiple(rhythm: Rhythm, target: [u8], steps: Int, multiplier: Int) {
  require is_canon(rhythm, target), is_clash(rhythm, steps), is_coprime(multiplier, rhythm.cycle)
  claim not has_voices_apart(target, steps * multiplier % rhythm.cycle)

  cycle = rhythm.cycle
  entries = entries_of(target)
  spread = scaled(rhythm.beats, multiplier)
  canon_is_a_tiling(rhythm, target)
  tiling.sizes_multiply(rhythm.beats, entries, cycle)
  prove every prime in 2..=multiplier {
    not (is_prime_factor(prime, multiplier) and divides(prime, rhythm.beats.size))
  } by {
    arithmetic.divides_is_transitive(prime, rhythm.beats.size, cycle)
  }

  dilation.scaling_tiles(rhythm.beats, multiplier, entries, cycle)
  tiling.roles_can_swap(spread, entries, cycle)
  prove every high in rhythm.beats {
    every low in rhythm.beats {
      every first in entries {
        every second in entries {
          if steps == steps_between(low, high, cycle)
              and steps * multiplier % cycle == steps_between(first, second, cycle) {
            first == second
          }
        }
      }
    }
  } by {
    strands.no_gap_is_shared(
      entries,
      spread,
      cycle,
      first,
      second,
      multiplier * low,
      multiplier * high,
    )
  }
}
