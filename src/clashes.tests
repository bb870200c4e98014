import ./helpers { all_clashes }
import ./model

fn with_multiples(cycle: Int, beats: [Int]) -> List<Int> {
  all_clashes(Rhythm(cycle, beats)).list_with_multiples().sorted()
}

expect with_multiples(1, [0]) == [0]
expect with_multiples(16, [0, 2]) == [0, 2, 6, 10, 14]
expect with_multiples(1024, [0, 1]).size == 513
expect with_multiples(2048, [0, 1]) == [0, 1, 2047]
expect with_multiples(12, [0, 4, 8]) == [0, 4, 8]

test "in a short power of two, just the distances that some canon has are left" {
  cycle = each(2, 4, 8, 16)
  for pattern in 1..(1 << cycle) by 2 {
    beats = model.beats_of(pattern)
    if cycle % beats.size != 0 { continue }
    used = model.completions(cycle, beats, [0]).flat_map(entries => entries)
    if used.is_empty() { continue }

    avoided = with_multiples(cycle, beats)
    for steps in 1..cycle { expect avoided.has(steps) != used.has(steps) }
  }
}
