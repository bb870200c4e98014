// --max, which limits the canons and the offers.
import server/scenarios { run_command }
import ../main {
  expect_ending, expect_offers, expect_output, listed_entries, run_timed, spaced, with_tool,
}
import ../model

test "--max says if it left any canons out" with scenarios {
  with_tool(() => {
    expect_ending(
      run_command("-c 8 0 4 --max 1"),
      0,
      "Stopped after 1 canon, as asked. There are more.",
    )
  })
}

test "--max keeps the first canons, in the order that they were found" with scenarios {
  with_tool(() => {
    expect_output(run_command("--cycle 12 --max 2 9 3"), 0, """
      Rhythm:      3 9 in a cycle of 12
      Polynomial:  x^3 + x^9
      Cyclotomic factors of x^12 - 1, apart from Φ1:
        that divide it:  Φ4 Φ12
        that don't:      Φ2 Φ3 Φ6

      Canon 1: enter on 0 1 4 5 8 9
            0         10
            012345678901
         0  ...x.....x..
         1  ....x.....x.
         4  .x.....x....
         5  ..x.....x...
         8  .....x.....x
         9  x.....x.....

      Canon 2: enter on 0 1 2 4 5 9
            0         10
            012345678901
         0  ...x.....x..
         1  ....x.....x.
         2  .....x.....x
         4  .x.....x....
         5  ..x.....x...
         9  x.....x.....

      Stopped after 2 canons, as asked. There are more.
      """)
  })
}

test "says that a canon is the only one, even if --max asks for no more" with scenarios {
  with_tool(() => {
    expect_output(run_command("--cycle 12 --max 1 0 1 5"), 0, """
      Rhythm:      0 1 5 in a cycle of 12
      Polynomial:  1 + x + x^5
      Cyclotomic factors of x^12 - 1, apart from Φ1:
        that divide it:  Φ3
        that don't:      Φ2 Φ4 Φ6 Φ12

      Canon 1: enter on 0 3 6 9
            0         10
            012345678901
         0  xx...x......
         3  ...xx...x...
         6  ......xx...x
         9  ..x......xx.

      That's the only canon, apart from its rotations.
      """)
  })
}

test "a list that has all that --max asks for is a success, even if time then runs out" {
  run = run_timed("-c 24 0 1 --max 1 -t 25ms").result
  expect_ending(run, 0, "Stopped after 1 canon, as asked. There may be more.")
}

// Each of these has a great many canons, and a great many dead ends that show only late.
const scattered_rhythms: List<(Int, List<Int>, Int)> = [
  (256, [0, 7, 26, 33, 128, 135, 154, 161], 1),
  (256, [0, 7, 26, 33, 128, 135, 154, 161], 5),
  (256, [5, 37, 66, 98, 133, 165, 194, 226], 5),
  (512, [0, 23, 96, 119, 256, 279, 352, 375], 5),
  (1024, [0, 107, 256, 299, 555, 576, 832, 875], 1),
]

test "eight scattered strikes get as many canons as were asked for, within a second" {
  (cycle, beats, most) = each(scattered_rhythms)
  run = run_timed("--cycle {cycle} --max {most} --time-limit 1s {spaced(beats)}").result
  expect_ending(run, 0, "Stopped after {most.with_noun("canon")}, as asked. There are more.")

  listed = listed_entries(run)
  expect listed.size == most and Set.of(listed).size == most
  for entries in listed {
    expect model.is_canon(cycle, beats, entries) and entries == model.first_rotation(cycle, entries)
  }
}

test "--max and the last line count only the canons that fit the named voices" with scenarios {
  with_tool(() => {
    expect_ending(
      run_command("-c 8 -e 1 -e 2 0 4"),
      0,
      "That's all 2 canons, apart from their rotations.",
    )
    expect_ending(
      run_command("-c 8 -e 1 -e 2 -m 1 0 4"),
      0,
      "Stopped after 1 canon, as asked. There are more.",
    )
    expect_ending(
      run_command("-c 8 -e 1 -e 2 -e 3 -m 1 0 4"),
      0,
      "That's the only canon, apart from its rotations.",
    )
  })
}

test "--max limits the offers, and says if it left any out" with scenarios {
  with_tool(() => {
    expect_offers(
      "--nearest",
      "--cycle 16 --max 1 0 3 6 10 12",
      """
        Nearest rhythms with a canon, 1 change away:
          x..x..x...x.x...  yours
          x.....x...x.x...  0 6 10 12, enter on 0 1 8 9

        That's the only rhythm at that distance.
        """,
    )
    expect_offers(
      "--nearest",
      "--cycle 32 --max 5 0 3 6 10 12 18 20 27",
      """
        Nearest rhythms with a canon, 2 changes away:
          x..x..x...x.x.....x.x......x....  yours
          .x.x.....xx.x.....x.x......x....  1 3 9 10 12 18 20 27, enter on 0 4 16 20
          ...x.x....x.xx....x.x......x....  3 5 10 12 13 18 20 27, enter on 0 4 16 20
          .x.x......x.x.....x.x....x.x....  1 3 10 12 18 20 25 27, enter on 0 4 16 20
          ...x.x....x.x.....x.x......x.x..  3 5 10 12 18 20 27 29, enter on 0 4 16 20
          ...x.....xx.x....xx.x......x....  3 9 10 12 17 18 20 27, enter on 0 4 16 20

        Stopped after 5 rhythms, as asked. There are more.
        """,
    )
    expect_ending(
      run_command("-c 8 -n -m 1 0 3 6"),
      1,
      "Stopped after 1 rhythm, as asked. There are more.",
    )
  })
}
