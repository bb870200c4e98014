// What the sieve counts is what condition T1 is about.
part of sieve

spec fn levels_lacking(beats: [Int], prime: Int, levels: Int) -> Int {
  range_list(0, levels).count(level => not has_level(beats, prime, level))
}

proof fn lacking_too_many_has_no_canon(rhythm: Rhythm, prime: Int) {
  spec lacking = levels_lacking(rhythm.beats, prime, multiplicity(prime, rhythm.cycle))

  require is_prime(prime)

  claim every target: List<u8> {
    if is_canon(rhythm, target) {
      lacking <= multiplicity(prime, rhythm.cycle / rhythm.beats.size)
    }
  } by {
    canon_is_a_tiling(rhythm, target)
    tiling.sizes_multiply(rhythm.beats, entries_of(target), rhythm.cycle)
    t1.lacking_levels_divide_offsets(rhythm.beats, entries_of(target), rhythm.cycle, prime)
    primality.power_divides(prime, lacking, entries_of(target).size)
  }
}

proof fn one_more_landing(beats: [Int], beat: Int, cycle: Int) {
  require beat >= 0, cycle >= 1
  claim every i in 0..cycle {
    landings(beats + [beat], cycle, i) == landings(beats, cycle, i) + Int(i == beat % cycle)
  }
}
