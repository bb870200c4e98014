// --enter, for voices that are already playing.
import server/scenarios { CommandResult, run_command }
import ../helpers { left_to_the_search }
import ../main {
  expect_ending, expect_output, expect_refusal, listed_entries, run_timed, spaced, with_tool,
}
import ../model

test "--enter lists the canons that fit around the named voices" with scenarios {
  with_tool(() => {
    expect_output(run_command("--cycle 16 --enter 7 --enter 2 0 6 10 12"), 0, """
      Rhythm:      0 6 10 12 in a cycle of 16
      Polynomial:  1 + x^6 + x^10 + x^12
      Must enter:  2 7
      Cyclotomic factors of x^16 - 1, apart from Φ1:
        that divide it:  Φ4 Φ8
        that don't:      Φ2 Φ16

      Canon 1: enter on 2 7 10 15
            0         10
            0123456789012345
         2  ..x.....x...x.x.
         7  .x.x...x.....x..
        10  x...x.x...x.....
        15  .....x...x.x...x

      That's the only canon, apart from its rotations.
      """)
    expect_output(run_command("--cycle 12 -e 1 0 1 5"), 0, """
      Rhythm:      0 1 5 in a cycle of 12
      Polynomial:  1 + x + x^5
      Must enter:  1
      Cyclotomic factors of x^12 - 1, apart from Φ1:
        that divide it:  Φ3
        that don't:      Φ2 Φ4 Φ6 Φ12

      Canon 1: enter on 1 4 7 10
            0         10
            012345678901
         1  .xx...x.....
         4  ....xx...x..
         7  x......xx...
        10  ...x......xx

      That's the only canon, apart from its rotations.
      """)
    expect_output(
      run_command("--cycle 72 --max 1 -e 3 -e 4 -e 8 -e 9 -e 15 0 8 16 18 26 34"),
      0,
      """
        Rhythm:      0 8 16 18 26 34 in a cycle of 72
        Polynomial:  1 + x^8 + x^16 + x^18 + x^26 + x^34
        Must enter:  3 4 8 9 15
        Cyclotomic factors of x^72 - 1, apart from Φ1:
          that divide it:  Φ3 Φ4 Φ6 Φ12 Φ24 Φ36
          that don't:      Φ2 Φ8 Φ9 Φ18 Φ72

        Canon 1: enter on 3 4 8 9 15 28 32 39 45 51 52 56
              0         10        20        30        40        50        60        70
              012345678901234567890123456789012345678901234567890123456789012345678901
           3  ...x.......x.......x.x.......x.......x..................................
           4  ....x.......x.......x.x.......x.......x.................................
           8  ........x.......x.......x.x.......x.......x.............................
           9  .........x.......x.......x.x.......x.......x............................
          15  ...............x.......x.......x.x.......x.......x......................
          28  ............................x.......x.......x.x.......x.......x.........
          32  ................................x.......x.......x.x.......x.......x.....
          39  .x.....................................x.......x.......x.x.......x......
          45  .......x.....................................x.......x.......x.x.......x
          51  .....x.......x.....................................x.......x.......x.x..
          52  ......x.......x.....................................x.......x.......x.x.
          56  x.x.......x.......x.....................................x.......x.......

        That's the only canon, apart from its rotations.
        """,
    )
  })
}

test "--enter shows each canon in its earliest rotation that fits" with scenarios {
  with_tool(() => {
    expect_output(run_command("--cycle 8 --enter 2 --enter 1 0 4"), 0, """
      Rhythm:      0 4 in a cycle of 8
      Polynomial:  1 + x^4
      Must enter:  1 2
      Cyclotomic factors of x^8 - 1, apart from Φ1:
        that divide it:  Φ8
        that don't:      Φ2 Φ4

      Canon 1: enter on 0 1 2 3
           01234567
        0  x...x...
        1  .x...x..
        2  ..x...x.
        3  ...x...x

      Canon 2: enter on 1 2 4 7
           01234567
        1  .x...x..
        2  ..x...x.
        4  x...x...
        7  ...x...x

      That's all 2 canons, apart from their rotations.
      """)
  })
}

test "a lone named voice gets its canon" with scenarios {
  with_tool(() => {
    expect_output(run_command("--cycle 4 --enter 3 0 2"), 0, """
      Rhythm:      0 2 in a cycle of 4
      Polynomial:  1 + x^2
      Must enter:  3
      Cyclotomic factors of x^4 - 1, apart from Φ1:
        that divide it:  Φ4
        that don't:      Φ2

      Canon 1: enter on 0 3
           0123
        0  x.x.
        3  .x.x

      That's the only canon, apart from its rotations.
      """)
  })
}

test "--enter 0 adds its line to the heading, and changes nothing else" with scenarios {
  arguments = each("-c 1 0", "-c 12 0 6", "-c 12 0 6 -m 2", "-c 8 0 3 6", "-c 72 0 8 16 18 26 34")
  with_tool(() => {
    plain = run_command(arguments)
    stdout = plain.stdout.replace("\nCyclotomic", "\nMust enter:  0\nCyclotomic")
    expect run_command("--enter 0 {arguments}") == CommandResult { ..plain, stdout }
  })
}

test "--enter says if no canon has its entries" with scenarios {
  with_tool(() => {
    expect_output(run_command("--cycle 12 --enter 0 --enter 2 0 1 5"), 1, """
      Rhythm:      0 1 5 in a cycle of 12
      Polynomial:  1 + x + x^5
      Must enter:  0 2
      Cyclotomic factors of x^12 - 1, apart from Φ1:
        that divide it:  Φ3
        that don't:      Φ2 Φ4 Φ6 Φ12

      No canon has these entries: 0 2.
      """)
    expect_output(run_command("--cycle 256 --enter 131 --enter 3 0 128"), 1, """
      Rhythm:      0 128 in a cycle of 256
      Polynomial:  1 + x^128
      Must enter:  3 131
      Cyclotomic factors of x^256 - 1, apart from Φ1:
        that divide it:  Φ256
        that don't:      Φ2 Φ4 Φ8 Φ16 Φ32 Φ64 Φ128

      No canon has these entries: 3 131.
      """)
  })
}

test "--enter leaves a verdict from the factors as it is" with scenarios {
  with_tool(() => {
    expect_output(run_command("--cycle 12 --enter 4 0 1 3"), 1, """
      Rhythm:      0 1 3 in a cycle of 12
      Polynomial:  1 + x + x^3
      Must enter:  4
      Cyclotomic factors of x^12 - 1, apart from Φ1:
        that divide it:  none
        that don't:      Φ2 Φ3 Φ4 Φ6 Φ12

      No canon is possible in a cycle of 12.
      The rhythm's polynomial isn't divisible by Φ3, so the entries' has to be.
      That takes a multiple of 3 voices, but the cycle has room for exactly 4.
      """)
  })
}

test "with --enter, a full search rules out the entries, and not the rhythm" with scenarios {
  with_tool(() => {
    expect_output(run_command("--cycle 60 --enter 9 {spaced(left_to_the_search)}"), 1, """
      Rhythm:      0 1 2 3 4 5 6 7 8 9 10 11 12 13 14 17 18 19 20 21 22 23 24 25 26 27 28 29 30 31 in a cycle of 60
      Polynomial:  1 + x + x^2 + x^3 + x^4 + x^5 + x^6 + x^7 + x^8 + x^9 + x^10 + x^11 + x^12 + x^13 + x^14 + x^17 + x^18 + x^19 + x^20 + x^21 + x^22 + x^23 + x^24 + x^25 + x^26 + x^27 + x^28 + x^29 + x^30 + x^31
      Must enter:  9
      Cyclotomic factors of x^60 - 1, apart from Φ1:
        that divide it:  Φ2 Φ3 Φ5 Φ15
        that don't:      Φ4 Φ6 Φ10 Φ12 Φ20 Φ30 Φ60

      No canon has these entries: 9.
      """)
  })
}

test "voices that don't collide, but that no canon has, are ruled out in time" {
  expect_output(run_timed("-t 2s -c 128 -e 0 -e 59 0 1 64 65").result, 1, """
    Rhythm:      0 1 64 65 in a cycle of 128
    Polynomial:  1 + x + x^64 + x^65
    Must enter:  0 59
    Cyclotomic factors of x^128 - 1, apart from Φ1:
      that divide it:  Φ2 Φ128
      that don't:      Φ4 Φ8 Φ16 Φ32 Φ64

    No canon has these entries: 0 59.
    """)
  expect_output(run_timed("-t 2s -c 256 -e 180 -e 161 30 35 78 83 158 163 206 211").result, 1, """
    Rhythm:      30 35 78 83 158 163 206 211 in a cycle of 256
    Polynomial:  x^30 + x^35 + x^78 + x^83 + x^158 + x^163 + x^206 + x^211
    Must enter:  161 180
    Cyclotomic factors of x^256 - 1, apart from Φ1:
      that divide it:  Φ2 Φ32 Φ256
      that don't:      Φ4 Φ8 Φ16 Φ64 Φ128

    No canon has these entries: 161 180.
    """)
}

test "voices that a canon has get one in time, and --max 1 doesn't wait long for the next" {
  (cycle, named, beats) = each<(Int, List<Int>, List<Int>)>(
    (512, [124, 158], [22, 54, 219, 251, 278, 310, 475, 507]),
    (1024, [282, 85, 278], [231, 253, 487, 573, 679, 829, 935, 1021]),
  )
  entering = named.map(beat => "--enter {beat}").join(" ")
  run = run_timed("-t 2s --cycle {cycle} --max 1 {entering} {spaced(beats)}").result
  expect_ending(run, 0, "Stopped after 1 canon, as asked. There are more.")

  entries = listed_entries(run)[0]
  expect model.is_canon(cycle, beats, entries) and named.all(beat => entries.has(beat))
}

test "--enter is refused outside the cycle, twice on one beat, or with --nearest" with scenarios {
  with_tool(() => {
    outside = "is outside the cycle, which runs from 0 to 11"
    expect_refusal("--cycle 12 --enter 12 0 1 5", "--enter: beat 12 {outside}")
    expect_refusal("-c 12 -e 3 -e -1 0 1 5", "--enter: beat -1 {outside}")
    expect_refusal("-c 12 -e 3 -e 0 -e 3 0 1 5", "--enter: beat 3 is given twice")
    expect_refusal("--cycle 8 --nearest --enter 0 0 3 6", "--enter can't be used with --nearest")
    expect_refusal("-c 2048 -n -e 0 0 3 6", "--enter can't be used with --nearest")
    expect run_command("--help").stdout.contains("-e, --enter BEAT")
  })
}

test "--help says where several voices are answered within a second" with scenarios {
  with_tool(() => {
    help = run_command("--help").stdout.words().list().join(" ")
    expect help.contains("a second, unless the cycle's length is a power of two, up to 1,024")
  })
}
