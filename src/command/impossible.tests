// What's said of a rhythm that has no canon.
import server/scenarios { run_command }
import ../helpers { left_to_the_search }
import ../main { expect_ending, expect_output, run_timed, spaced, with_tool }
import ../model

test "rejects a rhythm in sixteen bars by its factors" with scenarios {
  with_tool(() => {
    expect_output(run_command("--cycle 256 0 7 26 34 128 135 154 162"), 1, """
      Rhythm:      0 7 26 34 128 135 154 162 in a cycle of 256
      Polynomial:  1 + x^7 + x^26 + x^34 + x^128 + x^135 + x^154 + x^162
      Cyclotomic factors of x^256 - 1, apart from Φ1:
        that divide it:  Φ256
        that don't:      Φ2 Φ4 Φ8 Φ16 Φ32 Φ64 Φ128

      No canon is possible in a cycle of 256.
      The rhythm's polynomial isn't divisible by Φ2 or Φ4 or Φ8 or Φ16 or Φ32 or Φ64 or Φ128, so the entries' has to be.
      That takes a multiple of 128 voices, but the cycle has room for exactly 32.
      """)
  })
}

test "explains each obstacle" with scenarios {
  with_tool(() => {
    expect_ending(run_command("-c 8 0 3 6"), 1, """
      No canon is possible in a cycle of 8.
      Each voice strikes 3 beats, and 8 isn't a multiple of 3,
      so any number of voices would collide or leave a gap.
      """)
    expect_ending(run_command("-c 8 0 1 2 5"), 1, """
      No canon is possible in a cycle of 8.
      The rhythm's polynomial isn't divisible by Φ4 or Φ8, so the entries' has to be.
      That takes a multiple of 4 voices, but the cycle has room for exactly 2.
      """)
    expect_ending(run_command("-c 12 0 1 2 5 6 7"), 1, """
      No canon is possible in a cycle of 12.
      The rhythm's polynomial is divisible by Φ2 and Φ3, but not by Φ6.
      With 6 strikes, a canon needs that too (Coven and Meyerowitz's condition T2).
      """)
    expect_ending(
      run_command("-c 60 {spaced(model.played_over(12, [0, 1, 2, 5, 6, 7], 5))}"),
      1,
      """
        No canon is possible in a cycle of 60.
        The rhythm's polynomial is divisible by Φ2 and Φ3, but not by Φ6.
        With 6 strikes played 5 times over, a canon needs that too (Coven and Meyerowitz's condition T2).
        """,
    )
    expect_ending(run_command("-c 60 {spaced(left_to_the_search)}"), 1, """
      No canon is possible in a cycle of 60.
      Division didn't settle it, but a full search did: all entries collide or leave a gap.
      """)
  })
}

test "a repeated rhythm that fails condition T2 is explained by its shortest pattern"
    with scenarios {
  beats = model.played_over(12, [0, 1, 2, 5, 6, 7], 5)
  with_tool(() => {
    expect_output(run_command("--cycle 60 {spaced(beats)}"), 1, """
      Rhythm:      0 1 2 5 6 7 12 13 14 17 18 19 24 25 26 29 30 31 36 37 38 41 42 43 48 49 50 53 54 55 in a cycle of 60
      Polynomial:  1 + x + x^2 + x^5 + x^6 + x^7 + x^12 + x^13 + x^14 + x^17 + x^18 + x^19 + x^24 + x^25 + x^26 + x^29 + x^30 + x^31 + x^36 + x^37 + x^38 + x^41 + x^42 + x^43 + x^48 + x^49 + x^50 + x^53 + x^54 + x^55
      Cyclotomic factors of x^60 - 1, apart from Φ1:
        that divide it:  Φ2 Φ3 Φ5 Φ10 Φ15 Φ20 Φ30 Φ60
        that don't:      Φ4 Φ6 Φ12

      No canon is possible in a cycle of 60.
      The rhythm's polynomial is divisible by Φ2 and Φ3, but not by Φ6.
      With 6 strikes played 5 times over, a canon needs that too (Coven and Meyerowitz's condition T2).
      """)
  })
}

test "a rhythm that division leaves open is ruled out by a full search" with scenarios {
  with_tool(() => {
    expect_output(run_command("--cycle 60 {spaced(left_to_the_search)}"), 1, """
      Rhythm:      0 1 2 3 4 5 6 7 8 9 10 11 12 13 14 17 18 19 20 21 22 23 24 25 26 27 28 29 30 31 in a cycle of 60
      Polynomial:  1 + x + x^2 + x^3 + x^4 + x^5 + x^6 + x^7 + x^8 + x^9 + x^10 + x^11 + x^12 + x^13 + x^14 + x^17 + x^18 + x^19 + x^20 + x^21 + x^22 + x^23 + x^24 + x^25 + x^26 + x^27 + x^28 + x^29 + x^30 + x^31
      Cyclotomic factors of x^60 - 1, apart from Φ1:
        that divide it:  Φ2 Φ3 Φ5 Φ15
        that don't:      Φ4 Φ6 Φ10 Φ12 Φ20 Φ30 Φ60

      No canon is possible in a cycle of 60.
      Division didn't settle it, but a full search did: all entries collide or leave a gap.
      """)
  })
}

test "an impossible rhythm is rejected in time, even if it's played several times over" {
  (period, times, pattern) =
    each<(Int, Int, List<Int>)>((96, 5, [0, 8, 19, 45, 61, 62]), (72, 7, [0, 4, 17, 21, 40, 53]))
  beats = model.played_over(period, pattern, times)
  run = run_timed("--time-limit 2s --cycle {period * times} {spaced(beats)}").result
  expect run.exit_code == 1
  expect run.stdout.contains("\n\nNo canon is possible in a cycle of {period * times}.\n")
}
