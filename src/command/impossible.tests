// What's said of a rhythm that has no canon.
import server/scenarios { run_command }
import ../helpers { left_to_the_search }
import ../main { expect_ending, expect_output, run_timed, spaced, with_tool }
import ../model

test "rejects a rhythm in sixteen bars by its factors" with scenarios {
  with_tool(() => {
    expect_output(run_command("--cycle 256 0 7 26 34 128 135 154 162"), 1, """
      Rhythm:      0 7 26 34 128 135 154 162 in a cycle of 256
      Polynomial:  1 + x^7 + x^26 + x^34 + x^128 + x^135 + x^154 + x^162
      Cyclotomic factors of x^256 - 1, apart from Φ1:
        that divide it:  Φ256
        that don't:      Φ2 Φ4 Φ8 Φ16 Φ32 Φ64 Φ128

      No canon is possible in a cycle of 256.
      The rhythm's polynomial isn't divisible by Φ2 or Φ4 or Φ8 or Φ16 or Φ32 or Φ64 or Φ128, so the entries' has to be.
      That takes a multiple of 128 voices, but the cycle has room for exactly 32.
      """)
  })
}

test "explains each obstacle" with scenarios {
  with_tool(() => {
    expect_ending(run_command("-c 8 0 3 6"), 1, """
      No canon is possible in a cycle of 8.
      Each voice strikes 3 beats, and 8 isn't a multiple of 3,
      so any number of voices would collide or leave a gap.
      """)
    expect_ending(run_command("-c 8 0 1 2 5"), 1, """
      No canon is possible in a cycle of 8.
      The rhythm's polynomial isn't divisible by Φ4 or Φ8, so the entries' has to be.
      That takes a multiple of 4 voices, but the cycle has room for exactly 2.
      """)
    expect_ending(run_command("-c 12 0 1 2 5 6 7"), 1, """
      No canon is possible in a cycle of 12.
      The rhythm's polynomial is divisible by Φ2 and Φ3, but not by Φ6.
      With 6 strikes, a canon needs that too (Coven and Meyerowitz's condition T2).
      """)
    expect_ending(
      run_command("-c 60 {spaced(model.played_over(12, [0, 1, 2, 5, 6, 7], 5))}"),
      1,
      """
        No canon is possible in a cycle of 60.
        The rhythm's polynomial is divisible by Φ2 and Φ3, but not by Φ6.
        With 6 strikes played 5 times over, a canon needs that too (Coven and Meyerowitz's condition T2).
        """,
    )
    expect_ending(run_command("-c 60 {spaced(left_to_the_search)}"), 1, """
      No canon is possible in a cycle of 60.
      Division didn't settle it, but a full search did: all entries collide or leave a gap.
      """)
  })
}

test "an impossible rhythm is rejected in time, even if it's played several times over" {
  (period, times, pattern) =
    each<(Int, Int, List<Int>)>((96, 5, [0, 8, 19, 45, 61, 62]), (72, 7, [0, 4, 17, 21, 40, 53]))
  beats = model.played_over(period, pattern, times)
  run = run_timed("--time-limit 2s --cycle {period * times} {spaced(beats)}").result
  expect run.exit_code == 1
  expect run.stdout.contains("\n\nNo canon is possible in a cycle of {period * times}.\n")
}
