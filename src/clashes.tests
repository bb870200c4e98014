import ./helpers { all_clashes }
import ./model

fn ruled_out_for(cycle: Int, beats: [Int], fixed_voices: Int = 2) -> List<Int> {
  all_clashes(Rhythm(cycle, beats)).ruled_out(fixed_voices).sorted()
}

expect ruled_out_for(1, [0]) == [0]
expect ruled_out_for(16, [0, 2]) == [0, 2, 6, 10, 14]
expect ruled_out_for(16, [0, 2], fixed_voices: 1) == [0, 2, 14]
expect ruled_out_for(1024, [0, 1]).size == 513
expect ruled_out_for(2048, [0, 1]) == [0, 1, 2047]
expect ruled_out_for(12, [0, 4, 8]) == [0, 4, 8]

test "in a short power of two, just the distances that some canon has are left" {
  cycle = each(2, 4, 8, 16)
  for pattern in 1..(1 << cycle) by 2 {
    beats = model.beats_of(pattern)
    if cycle % beats.size != 0 { continue }
    used = model.completions(cycle, beats, [0]).flat_map(entries => entries)
    if used.is_empty() { continue }

    ruled_out = ruled_out_for(cycle, beats)
    for steps in 1..cycle { expect ruled_out.has(steps) != used.has(steps) }
  }
}
