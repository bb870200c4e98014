// --nearest, for the offers that follow an impossible rhythm.
import server/scenarios { run_command }
import ../helpers { left_to_the_search }
import ../main { expect_offers, expect_output, expect_refusal, run_timed, spaced, with_tool }

test "offers the nearest rhythms after the verdict" with scenarios {
  with_tool(() => {
    expect_offers(
      "--nearest",
      "--cycle 8 0 3 6",
      """
        Nearest rhythms with a canon, 1 change away:
          x..x..x.  yours
          xx.x..x.  0 1 3 6, enter on 0 4
          x..x.xx.  0 3 5 6, enter on 0 4
          x..x....  0 3, enter on 0 2 4 6
          ...x..x.  3 6, enter on 0 2 4 6
          x.....x.  0 6, enter on 0 1 4 5

        That's all 5 rhythms at that distance.
        """,
    )
    expect_offers(
      "--nearest",
      "--cycle 16 0 3 6 10",
      """
        Nearest rhythms with a canon, 1 change away:
          x..x..x...x.....  yours
          x..x.x....x.....  0 3 5 10, enter on 0 4 8 12
          x..x..x..x......  0 3 6 9, enter on 0 4 8 12
          x...x.x...x.....  0 4 6 10, enter on 0 1 8 9
          ...x..x...x....x  3 6 10 15, enter on 0 2 8 10
          xx.x......x.....  0 1 3 10, enter on 0 4 8 12
          x..x.....xx.....  0 3 9 10, enter on 0 4 8 12
          ...x..xx..x.....  3 6 7 10, enter on 0 2 8 10
          xx.x..x.........  0 1 3 6, enter on 0 4 8 12
          x..x.xx.........  0 3 5 6, enter on 0 4 8 12
          x.....x...x.x...  0 6 10 12, enter on 0 1 8 9
          x..x..x......x..  0 3 6 13, enter on 0 4 8 12
          x..x......x..x..  0 3 10 13, enter on 0 4 8 12

        That's all 12 rhythms at that distance.
        """,
    )
    expect_offers(
      "-n",
      "--cycle 9 0 1 2 3 5",
      """
        Nearest rhythms with a canon, 2 changes away:
          xxxx.x...  yours
          .x.x.x...  1 3 5, enter on 0 3 6
          xx...x...  0 1 5, enter on 0 3 6
          .xxx.....  1 2 3, enter on 0 3 6
          xxx......  0 1 2, enter on 0 3 6

        That's all 4 rhythms at that distance.
        """,
    )
  })
}

test "the verdict and the offers make one answer, with the shorter of two tied offers first"
    with scenarios {
  with_tool(() => {
    expect_output(run_command("--cycle 8 --nearest 0 1 2"), 1, """
      Rhythm:      0 1 2 in a cycle of 8
      Polynomial:  1 + x + x^2
      Cyclotomic factors of x^8 - 1, apart from Φ1:
        that divide it:  none
        that don't:      Φ2 Φ4 Φ8

      No canon is possible in a cycle of 8.
      Each voice strikes 3 beats, and 8 isn't a multiple of 3,
      so any number of voices would collide or leave a gap.

      Nearest rhythms with a canon, 1 change away:
        xxx.....  yours
        xx......  0 1, enter on 0 2 4 6
        xxxx....  0 1 2 3, enter on 0 4
        xxx....x  0 1 2 7, enter on 0 4
        x.x.....  0 2, enter on 0 1 4 5
        .xx.....  1 2, enter on 0 2 4 6

      That's all 5 rhythms at that distance.
      """)
  })
}

test "--nearest has nothing to offer in a cycle of prime length" with scenarios {
  with_tool(() => {
    expect_offers(
      "--nearest",
      "--cycle 7 0 2 4",
      """
        In a cycle of 7, only one strike or every beat makes a canon.
        """,
    )
  })
}

test "offers follow a verdict that took a full search" {
  run = run_timed("-c 60 -n -t 2s {spaced(left_to_the_search)}").result
  expect run.exit_code == 1
  expect run.stdout.ends_with("""
    a full search did: all entries collide or leave a gap.

    Time ran out before a nearby rhythm was found. Try a longer --time-limit.

    """)
}

test "--nearest changes nothing unless the rhythm is declared impossible" with scenarios {
  arguments = each("--cycle 12 0 1 5", "-c 12 0 6 --max 2", "-c 7 0", "-c 8 0 3 6 -t 0s")
  with_tool(() => {
    expect run_command("--nearest {arguments}") == run_command(arguments)
  })
}

test "--nearest is refused in a cycle of more than 1,024 beats" with scenarios {
  with_tool(() => {
    expect_refusal("--cycle 1025 --nearest 0 1", "--nearest needs a cycle of at most 1,024 beats")
    expect_refusal("-c 1026 -n 0 1", "--nearest needs a cycle of at most 1,024 beats")
    expect run_command("-c 1024 -n -m 1 0 1 2").exit_code == 1
    expect run_command("--help").stdout.contains("-n, --nearest")
  })
}
