// The factors and canons that are printed for a rhythm, with no options.
import server/scenarios { run_command }
import ../main { expect_ending, expect_output, spaced, text_after, with_tool }
import ../model

test "prints each canon as a grid" with scenarios {
  with_tool(() => {
    expect_output(run_command("--cycle 8 4 0"), 0, """
      Rhythm:      0 4 in a cycle of 8
      Polynomial:  1 + x^4
      Cyclotomic factors of x^8 - 1, apart from Φ1:
        that divide it:  Φ8
        that don't:      Φ2 Φ4

      Canon 1: enter on 0 1 2 3
           01234567
        0  x...x...
        1  .x...x..
        2  ..x...x.
        3  ...x...x

      Canon 2: enter on 0 1 3 6
           01234567
        0  x...x...
        1  .x...x..
        3  ...x...x
        6  ..x...x.

      That's all 2 canons, apart from their rotations.
      """)
  })
}

test "prints the only canon of a rhythm with scattered strikes" with scenarios {
  with_tool(() => {
    expect_output(run_command("--cycle 32 0 1 7 26"), 0, """
      Rhythm:      0 1 7 26 in a cycle of 32
      Polynomial:  1 + x + x^7 + x^26
      Cyclotomic factors of x^32 - 1, apart from Φ1:
        that divide it:  Φ2 Φ4
        that don't:      Φ8 Φ16 Φ32

      Canon 1: enter on 0 4 8 12 16 20 24 28
            0         10        20        30
            01234567890123456789012345678901
         0  xx.....x..................x.....
         4  ....xx.....x..................x.
         8  ..x.....xx.....x................
        12  ......x.....xx.....x............
        16  ..........x.....xx.....x........
        20  ..............x.....xx.....x....
        24  ..................x.....xx.....x
        28  ...x..................x.....xx..

      That's the only canon, apart from its rotations.
      """)
  })
}

test "a rhythm that repeats gets its canon" with scenarios {
  with_tool(() => {
    expect_output(run_command("--cycle 12 0 1 2 6 7 8"), 0, """
      Rhythm:      0 1 2 6 7 8 in a cycle of 12
      Polynomial:  1 + x + x^2 + x^6 + x^7 + x^8
      Cyclotomic factors of x^12 - 1, apart from Φ1:
        that divide it:  Φ3 Φ4 Φ12
        that don't:      Φ2 Φ6

      Canon 1: enter on 0 3
            0         10
            012345678901
         0  xxx...xxx...
         3  ...xxx...xxx

      That's the only canon, apart from its rotations.
      """)
  })
}

test "a cycle of one beat has one canon" with scenarios {
  with_tool(() => {
    expect_ending(run_command("-c 1 0"), 0, "That's the only canon, apart from its rotations.")
  })
}

// Compares the printed factors, the printed entries and the exit code with the model's.
fn expect_as_modeled(cycle: Int, beats: [Int]) {
  run = run_command("-c {cycle} {spaced(beats)}")
  for (label, divides) in [("  that divide it:  ", true), ("  that don't:      ", false)] {
    names = List
      .filled_by(cycle - 1, i => i + 2)
      .filter(order => cycle % order == 0 and model.has_factor(cycle, beats, order) == divides)
      .map(order => "Φ{order}")
    expect text_after(label, run.stdout)
      == [if names.is_empty() { "none" } else { names.join(" ") }]
  }

  canons = model.canons(cycle, beats)
  expect text_after("enter on ", run.stdout).sorted()
    == canons.map(entries => spaced(entries)).sorted()
  expect run.exit_code == if canons.is_empty() { 1 } else { 0 }
  expect run.stdout.contains("No canon is possible") == canons.is_empty()
}

test "prints the model's factors and canons, for every rhythm in a short cycle" with scenarios {
  cycle = each(1..=8)
  with_tool(
    () => for pattern in 1..(1 << cycle) { expect_as_modeled(cycle, model.beats_of(pattern)) }
  )
}

test "prints the model's factors and canons, in cycles with many factors" with scenarios {
  cycle = each(36, 49, 60, 72, 105)
  with_tool(() => {
    for strikes in [1, 6, 7, 12, 15] {
      expect_as_modeled(cycle, List.filled_by(strikes, beat => beat))
    }

    expect_as_modeled(cycle, [0, 8, 16, 18, 26, 34])
    expect_as_modeled(cycle, [5, 6, 12, 18, 24, 25])
  })
}
