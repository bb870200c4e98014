// These tests run the real main on a simulated machine.
import clock { FakeClock }
import system { FakeEnv, FakeStdout, Stdout }
import server/scenarios { CommandResult, run_command }
import ./model

fn with_tool(scene: fn()) { scenarios.run(main, autostart: false, scene) }

fn expect_refusal(arguments: Str, message: Str) {
  run = run_command(arguments)
  expect run.exit_code == 2 and run.stdout == ""
  expect run.stderr == "interlock: {message} (see --help)\n"
}

fn expect_ending(arguments: Str, exit_code: u8, ending: Str) {
  run = run_command(arguments)
  expect run.exit_code == exit_code and run.stderr == ""
  expect run.stdout.split_text("\n\n").last() == "{ending}\n"
}

test "prints each canon as a grid" with scenarios {
  expected = """
    Rhythm:      0 4 in a cycle of 8
    Polynomial:  1 + x^4
    Cyclotomic factors of x^8 - 1, apart from Φ1:
      that divide it:  Φ8
      that don't:      Φ2 Φ4

    Canon 1: enter on 0 1 2 3
         01234567
      0  x...x...
      1  .x...x..
      2  ..x...x.
      3  ...x...x

    Canon 2: enter on 0 1 3 6
         01234567
      0  x...x...
      1  .x...x..
      3  ...x...x
      6  ..x...x.

    That's all 2 canons, apart from their rotations.
    """
  with_tool(() => {
    expect run_command("--cycle 8 4 0") == CommandResult { stdout: "{expected}\n" }
  })
}

test "prints the only canon of a rhythm with scattered strikes" with scenarios {
  expected = """
    Rhythm:      0 1 7 26 in a cycle of 32
    Polynomial:  1 + x + x^7 + x^26
    Cyclotomic factors of x^32 - 1, apart from Φ1:
      that divide it:  Φ2 Φ4
      that don't:      Φ8 Φ16 Φ32

    Canon 1: enter on 0 4 8 12 16 20 24 28
          0         10        20        30
          01234567890123456789012345678901
       0  xx.....x..................x.....
       4  ....xx.....x..................x.
       8  ..x.....xx.....x................
      12  ......x.....xx.....x............
      16  ..........x.....xx.....x........
      20  ..............x.....xx.....x....
      24  ..................x.....xx.....x
      28  ...x..................x.....xx..

    That's the only canon, apart from its rotations.
    """
  with_tool(() => {
    expect run_command("--cycle 32 0 1 7 26") == CommandResult { stdout: "{expected}\n" }
  })
}

test "says that a canon is the only one, even if --max asks for no more" with scenarios {
  expected = """
    Rhythm:      0 1 5 in a cycle of 12
    Polynomial:  1 + x + x^5
    Cyclotomic factors of x^12 - 1, apart from Φ1:
      that divide it:  Φ3
      that don't:      Φ2 Φ4 Φ6 Φ12

    Canon 1: enter on 0 3 6 9
          0         10
          012345678901
       0  xx...x......
       3  ...xx...x...
       6  ......xx...x
       9  ..x......xx.

    That's the only canon, apart from its rotations.
    """
  with_tool(() => {
    expect run_command("--cycle 12 --max 1 0 1 5") == CommandResult { stdout: "{expected}\n" }
  })
}

test "rejects a rhythm in sixteen bars by its factors" with scenarios {
  expected = """
    Rhythm:      0 7 26 34 128 135 154 162 in a cycle of 256
    Polynomial:  1 + x^7 + x^26 + x^34 + x^128 + x^135 + x^154 + x^162
    Cyclotomic factors of x^256 - 1, apart from Φ1:
      that divide it:  Φ256
      that don't:      Φ2 Φ4 Φ8 Φ16 Φ32 Φ64 Φ128

    No canon is possible in a cycle of 256.
    The rhythm's polynomial isn't divisible by Φ2 or Φ4 or Φ8 or Φ16 or Φ32 or Φ64 or Φ128, so the entries' has to be.
    That takes a multiple of 128 voices, but the cycle has room for exactly 32.
    """
  with_tool(() => {
    expect run_command("--cycle 256 0 7 26 34 128 135 154 162")
      == CommandResult { exit_code: 1, stdout: "{expected}\n" }
  })
}

// Compares the printed factors, the printed entries and the exit code with the model's.
fn expect_as_modeled(cycle: Int, beats: [Int]) {
  run = run_command("-c {cycle} {spaced(beats)}")
  for (label, divides) in [("  that divide it:  ", true), ("  that don't:      ", false)] {
    pieces = List
      .filled_by(cycle - 1, i => i + 2)
      .filter(order => cycle % order == 0 and model.has_factor(cycle, beats, order) == divides)
      .map(order => "Φ{order}")
    expect text_after(label, run.stdout)
      == [if pieces.is_empty() { "none" } else { pieces.join(" ") }]
  }

  canons = model.canons(cycle, beats)
  expect text_after("enter on ", run.stdout).sorted()
    == canons.map(starts => spaced(starts)).sorted()
  expect run.exit_code == if canons.is_empty() { 1 } else { 0 }
  expect run.stdout.contains("No canon is possible") == canons.is_empty()
}

fn spaced(numbers: [Int]) -> Text { numbers.map(number => "{number}").join(" ") }

// Returns the rest of each line that has the label.
fn text_after(label: Str, output: Str) -> List<Text> {
  output.lines().filter_map(line => line.cut_text(label).1.map(rest => "{rest}"))
}

test "prints the model's factors and canons, for every rhythm in a short cycle" with scenarios {
  cycle = each(1..=8)
  with_tool(
    () => for pattern in 1..(1 << cycle) { expect_as_modeled(cycle, model.beats_of(pattern)) }
  )
}

test "and for some in cycles with many factors" with scenarios {
  cycle = each(36, 49, 60, 72, 105)
  with_tool(() => {
    for strikes in [1, 6, 7, 12, 15] {
      expect_as_modeled(cycle, List.filled_by(strikes, beat => beat))
    }

    expect_as_modeled(cycle, [0, 8, 16, 18, 26, 34])
    expect_as_modeled(cycle, [5, 6, 12, 18, 24, 25])
  })
}

test "explains each obstacle" with scenarios {
  with_tool(() => {
    expect_ending("-c 8 0 3 6", 1, """
      No canon is possible in a cycle of 8.
      Each voice strikes 3 beats, and 8 isn't a multiple of 3,
      so any number of voices would collide or leave a gap.
      """)
    expect_ending("-c 8 0 1 2 5", 1, """
      No canon is possible in a cycle of 8.
      The rhythm's polynomial isn't divisible by Φ4 or Φ8, so the entries' has to be.
      That takes a multiple of 4 voices, but the cycle has room for exactly 2.
      """)
    expect_ending("-c 12 0 1 2 5 6 7", 1, """
      No canon is possible in a cycle of 12.
      The rhythm's polynomial is divisible by Φ2 and Φ3, but not by Φ6.
      With 6 strikes, a canon needs that too (Coven and Meyerowitz's condition T2).
      """)
    expect_ending("-c 60 {spaced(model.played_over(12, [0, 1, 2, 5, 6, 7], 5))}", 1, """
      No canon is possible in a cycle of 60.
      The rhythm's polynomial is divisible by Φ2 and Φ3, but not by Φ6.
      With 6 strikes played 5 times over, a canon needs that too (Coven and Meyerowitz's condition T2).
      """)

    two_runs = List.filled_by(15, beat => "{beat} {beat + 17}").join(" ")
    expect_ending("-c 60 {two_runs}", 1, """
      No canon is possible in a cycle of 60.
      Division didn't settle it, but a full search did: all entries collide or leave a gap.
      """)
  })
}

test "says why the list ends" with scenarios {
  with_tool(() => {
    expect_ending("-c 1 0", 0, "That's the only canon, apart from its rotations.")
    expect_ending("-c 8 0 4 --max 1", 0, "Stopped after 1 canon, as asked. There are more.")
    expect_ending(
      "-c 8 0 4 --time-limit 0s",
      3,
      "Time ran out before a canon was found. There may be one: try a longer --time-limit.",
    )
  })
}

test "refuses what isn't a rhythm" with scenarios {
  with_tool(() => {
    expect_refusal("0 1", "--cycle is needed")
    expect_refusal("-c 8", "a rhythm needs at least one beat")
    expect_refusal("-c 8 1 8", "beat 8 is outside the cycle, which runs from 0 to 7")
    expect_refusal("-c 8 -1", "beat -1 is outside the cycle, which runs from 0 to 7")
    expect_refusal("-c 8 2 2", "beat 2 is given twice")
    expect_refusal("-c 0 0", "--cycle must be 1 to 281474976710656")
  })
}

fn command_line(words: Str) -> FakeEnv {
  FakeEnv { arguments: words.words().map(word => "{word}"), trusts_arguments: true }
}

// Returns how long a search that can't finish goes on, if the clock moves 10 ms at each reading.
fn time_taken(options: Str) -> Duration {
  env = command_line("-c 4000 0 1 {options}")
  with Env = env, Clock = FakeClock { step: 10 }, Stdout = FakeStdout.new() {
    before = Clock.monotonic()
    expect main() == 3

    // This leaves out the test's own two readings.
    Clock.monotonic() - before - 20ms
  }
}

test "the search stops as soon as the clock reaches the limit" {
  expect time_taken("--time-limit 500ms") == 500ms
  expect time_taken("-t 501ms") == 510ms
  expect time_taken("-t 15s") == 15s
}

test "the limit is ten seconds by default" { expect time_taken("") == 10s }

// Between them, these reach every kind of verdict, and of answer to --nearest.
const runs_of_each_kind: List<Text> = [
  "-c 12 0 6",
  "-c 12 0 6 --max 2",
  "-c 24 0 1 --max 1 -t 25ms",
  "-c 12 0 1 3",
  "-c 60 {List.filled_by(15, beat => "{beat} {beat + 17}").join(" ")}",
  "-c 12 0 6 -t 0s",
  "-c 64 0 32 -t 50ms",
  "-c 12 -e 1 -e 2 0 6",
  "-c 12 -e 0 -e 2 0 1 5",
  "-c 8 -n 0 3 6",
  "-c 7 -n 0 2 4",
  "-c 16 -n 0 3 6 10 -t 20ms",
]

// Output to a disk that's full after so many lines. As with a real file, only a flush can tell.
type SmallDisk { lines_left: Int }

SmallDisk is Console {
  fn print(edit self, _text: Str) { @lines_left -= 1 }
  forward line
}

SmallDisk is Stdout {
  fn flush(self) -> Stdout.flush {
    if @lines_left < 0 { :failed(:full) } else { :done }
  }

  forward write, write_unbuffered
}

test "wherever the disk fills, the command stops and says so" {
  arguments = each(runs_of_each_kind)
  var room = 0
  loop {
    with Env = command_line(arguments),
        Clock = FakeClock { step: 1 },
        Stdout, Console = SmallDisk { lines_left: room } {
      code = main()
      expect (code == 101) == (Console.lines_left < 0)
      if code != 101 { return }
    }

    room += 1
  }
}

test "a list that has all that --max asks for is a success, even if time then runs out" {
  with Env = command_line("-c 24 0 1 --max 1 -t 25ms"),
      Clock = FakeClock { step: 1 },
      Stdout, Console = FakeStdout.new() {
    expect main() == 0
    expect Stdout.out.ends_with("Stopped after 1 canon, as asked. There may be more.\n")
  }
}

// Each of these has a great many canons, and a great many dead ends that show only late.
const scattered_rhythms: List<(Int, List<Int>, Int)> = [
  (256, [0, 7, 26, 33, 128, 135, 154, 161], 1),
  (256, [0, 7, 26, 33, 128, 135, 154, 161], 5),
  (256, [5, 37, 66, 98, 133, 165, 194, 226], 5),
  (512, [0, 23, 96, 119, 256, 279, 352, 375], 5),
  (1024, [0, 107, 256, 299, 555, 576, 832, 875], 1),
]

test "eight scattered strikes get as many canons as were asked for, within a second" {
  (cycle, beats, most) = each(scattered_rhythms)
  with Env = command_line("--cycle {cycle} --max {most} --time-limit 1s {spaced(beats)}"),
      Clock = FakeClock { step: 1 },
      Stdout, Console = FakeStdout.new() {
    expect main() == 0
    output = Stdout.out.utf8_lossy()
    expect output.ends_with("as asked. There are more.\n")

    listed = text_after("enter on ", output)
    expect listed.size == most and Set.of(listed).size == most
    for line in listed {
      starts = line.words().map(word => word.to_int() else panic("an entry is a number"))
      expect model.is_canon(cycle, beats, starts) and starts == model.first_rotation(cycle, starts)
    }
  }
}

// Checks that the output is what it would be without the option, a blank line and then the offers.
fn expect_offers(option: Str, arguments: Str, offers: Str) {
  verdict = run_command(arguments)
  expect verdict.exit_code == 1
  expect run_command("{option} {arguments}")
    == CommandResult { exit_code: 1, stdout: "{verdict.stdout}\n{offers}\n" }
}

test "offers the nearest rhythms after the verdict" with scenarios {
  with_tool(() => {
    expect_offers(
      "--nearest",
      "--cycle 8 0 3 6",
      """
        Nearest rhythms with a canon, 1 change away:
          x..x..x.  yours
          xx.x..x.  0 1 3 6, enter on 0 4
          x..x.xx.  0 3 5 6, enter on 0 4
          x..x....  0 3, enter on 0 2 4 6
          ...x..x.  3 6, enter on 0 2 4 6
          x.....x.  0 6, enter on 0 1 4 5

        That's all 5 rhythms at that distance.
        """,
    )
    expect_offers(
      "--nearest",
      "--cycle 16 0 3 6 10",
      """
        Nearest rhythms with a canon, 1 change away:
          x..x..x...x.....  yours
          x..x.x....x.....  0 3 5 10, enter on 0 4 8 12
          x..x..x..x......  0 3 6 9, enter on 0 4 8 12
          x...x.x...x.....  0 4 6 10, enter on 0 1 8 9
          ...x..x...x....x  3 6 10 15, enter on 0 2 8 10
          xx.x......x.....  0 1 3 10, enter on 0 4 8 12
          x..x.....xx.....  0 3 9 10, enter on 0 4 8 12
          ...x..xx..x.....  3 6 7 10, enter on 0 2 8 10
          xx.x..x.........  0 1 3 6, enter on 0 4 8 12
          x..x.xx.........  0 3 5 6, enter on 0 4 8 12
          x.....x...x.x...  0 6 10 12, enter on 0 1 8 9
          x..x..x......x..  0 3 6 13, enter on 0 4 8 12
          x..x......x..x..  0 3 10 13, enter on 0 4 8 12

        That's all 12 rhythms at that distance.
        """,
    )
    expect_offers(
      "-n",
      "--cycle 9 0 1 2 3 5",
      """
        Nearest rhythms with a canon, 2 changes away:
          xxxx.x...  yours
          .x.x.x...  1 3 5, enter on 0 3 6
          xx...x...  0 1 5, enter on 0 3 6
          .xxx.....  1 2 3, enter on 0 3 6
          xxx......  0 1 2, enter on 0 3 6

        That's all 4 rhythms at that distance.
        """,
    )
  })
}

test "--max limits the offers, and says if it left any out" with scenarios {
  with_tool(() => {
    expect_offers(
      "--nearest",
      "--cycle 16 --max 1 0 3 6 10 12",
      """
        Nearest rhythms with a canon, 1 change away:
          x..x..x...x.x...  yours
          x.....x...x.x...  0 6 10 12, enter on 0 1 8 9

        That's the only rhythm at that distance.
        """,
    )
    expect_offers(
      "--nearest",
      "--cycle 32 --max 5 0 3 6 10 12 18 20 27",
      """
        Nearest rhythms with a canon, 2 changes away:
          x..x..x...x.x.....x.x......x....  yours
          .x.x.....xx.x.....x.x......x....  1 3 9 10 12 18 20 27, enter on 0 4 16 20
          ...x.x....x.xx....x.x......x....  3 5 10 12 13 18 20 27, enter on 0 4 16 20
          .x.x......x.x.....x.x....x.x....  1 3 10 12 18 20 25 27, enter on 0 4 16 20
          ...x.x....x.x.....x.x......x.x..  3 5 10 12 18 20 27 29, enter on 0 4 16 20
          ...x.....xx.x....xx.x......x....  3 9 10 12 17 18 20 27, enter on 0 4 16 20

        Stopped after 5 rhythms, as asked. There are more.
        """,
    )
    expect_ending("-c 8 -n -m 1 0 3 6", 1, "Stopped after 1 rhythm, as asked. There are more.")
  })
}

test "has nothing to offer in a cycle of prime length" with scenarios {
  with_tool(() => {
    expect_offers(
      "--nearest",
      "--cycle 7 0 2 4",
      """
        In a cycle of 7, only one strike or every beat makes a canon.
        """,
    )
  })
}

test "offers follow a verdict that took a full search" {
  beats = List.filled_by(15, beat => "{beat} {beat + 17}").join(" ")
  with Env = command_line("-c 60 -n -t 2s {beats}"),
      Clock = FakeClock { step: 1 },
      Stdout, Console = FakeStdout.new() {
    expect main() == 1
    expect Stdout.out.ends_with("""
      a full search did: all entries collide or leave a gap.

      Time ran out before a nearby rhythm was found. Try a longer --time-limit.

      """)
  }
}

test "--nearest changes nothing unless the rhythm is declared impossible" with scenarios {
  arguments = each("--cycle 12 0 1 5", "-c 12 0 6 --max 2", "-c 7 0", "-c 8 0 3 6 -t 0s")
  with_tool(() => {
    expect run_command("--nearest {arguments}") == run_command(arguments)
  })
}

test "--nearest is refused in a cycle of more than 1,024 beats" with scenarios {
  with_tool(() => {
    expect_refusal("--cycle 1025 --nearest 0 1", "--nearest needs a cycle of at most 1,024 beats")
    expect_refusal("-c 1026 -n 0 1", "--nearest needs a cycle of at most 1,024 beats")
    expect run_command("-c 1024 -n -m 1 0 1 2").exit_code == 1
    expect run_command("--help").stdout.contains("-n, --nearest")
  })
}

test "one time limit covers the verdict and the offers, and the exit code stays 1" {
  (arguments, ending) = each(
    ("-c 1024 -t 50ms 0 1 3 7 12", "Time ran out before a nearby rhythm was found. Try"),
    ("-c 1024 -t 5s -m 1 0 1 2", "Time ran out after 1 rhythm. There may be more: try"),
    ("-c 1024 -t 5s -m 2 0 1 2", "Time ran out after 2 rhythms. There may be more: try"),
  )
  with Env = command_line("-n {arguments}"),
      Clock = FakeClock { step: 1 },
      Stdout, Console = FakeStdout.new() {
    before = Clock.monotonic()
    expect main() == 1

    // This leaves out the test's own two readings.
    expect arguments.contains("-t {Clock.monotonic() - before - 2ms} ")
    expect Stdout.out.ends_with("\n\n{ending} a longer --time-limit.\n")
  }
}

fn expect_output(arguments: Str, exit_code: u8, output: Str) {
  expect run_command(arguments) == CommandResult { exit_code, stdout: "{output}\n" }
}

test "--enter lists the canons that fit around the named voices" with scenarios {
  with_tool(() => {
    expect_output("--cycle 16 --enter 7 --enter 2 0 6 10 12", 0, """
      Rhythm:      0 6 10 12 in a cycle of 16
      Polynomial:  1 + x^6 + x^10 + x^12
      Must enter:  2 7
      Cyclotomic factors of x^16 - 1, apart from Φ1:
        that divide it:  Φ4 Φ8
        that don't:      Φ2 Φ16

      Canon 1: enter on 2 7 10 15
            0         10
            0123456789012345
         2  ..x.....x...x.x.
         7  .x.x...x.....x..
        10  x...x.x...x.....
        15  .....x...x.x...x

      That's the only canon, apart from its rotations.
      """)
    expect_output("--cycle 12 -e 1 0 1 5", 0, """
      Rhythm:      0 1 5 in a cycle of 12
      Polynomial:  1 + x + x^5
      Must enter:  1
      Cyclotomic factors of x^12 - 1, apart from Φ1:
        that divide it:  Φ3
        that don't:      Φ2 Φ4 Φ6 Φ12

      Canon 1: enter on 1 4 7 10
            0         10
            012345678901
         1  .xx...x.....
         4  ....xx...x..
         7  x......xx...
        10  ...x......xx

      That's the only canon, apart from its rotations.
      """)
    expect_output("--cycle 72 --max 1 -e 3 -e 4 -e 8 -e 9 -e 15 0 8 16 18 26 34", 0, """
      Rhythm:      0 8 16 18 26 34 in a cycle of 72
      Polynomial:  1 + x^8 + x^16 + x^18 + x^26 + x^34
      Must enter:  3 4 8 9 15
      Cyclotomic factors of x^72 - 1, apart from Φ1:
        that divide it:  Φ3 Φ4 Φ6 Φ12 Φ24 Φ36
        that don't:      Φ2 Φ8 Φ9 Φ18 Φ72

      Canon 1: enter on 3 4 8 9 15 28 32 39 45 51 52 56
            0         10        20        30        40        50        60        70
            012345678901234567890123456789012345678901234567890123456789012345678901
         3  ...x.......x.......x.x.......x.......x..................................
         4  ....x.......x.......x.x.......x.......x.................................
         8  ........x.......x.......x.x.......x.......x.............................
         9  .........x.......x.......x.x.......x.......x............................
        15  ...............x.......x.......x.x.......x.......x......................
        28  ............................x.......x.......x.x.......x.......x.........
        32  ................................x.......x.......x.x.......x.......x.....
        39  .x.....................................x.......x.......x.x.......x......
        45  .......x.....................................x.......x.......x.x.......x
        51  .....x.......x.....................................x.......x.......x.x..
        52  ......x.......x.....................................x.......x.......x.x.
        56  x.x.......x.......x.....................................x.......x.......

      That's the only canon, apart from its rotations.
      """)
  })
}

test "--enter says if no canon has its entries" with scenarios {
  with_tool(() => {
    expect_output("--cycle 12 --enter 0 --enter 2 0 1 5", 1, """
      Rhythm:      0 1 5 in a cycle of 12
      Polynomial:  1 + x + x^5
      Must enter:  0 2
      Cyclotomic factors of x^12 - 1, apart from Φ1:
        that divide it:  Φ3
        that don't:      Φ2 Φ4 Φ6 Φ12

      No canon has these entries: 0 2.
      """)
    expect_output("--cycle 256 --enter 131 --enter 3 0 128", 1, """
      Rhythm:      0 128 in a cycle of 256
      Polynomial:  1 + x^128
      Must enter:  3 131
      Cyclotomic factors of x^256 - 1, apart from Φ1:
        that divide it:  Φ256
        that don't:      Φ2 Φ4 Φ8 Φ16 Φ32 Φ64 Φ128

      No canon has these entries: 3 131.
      """)
  })
}

test "--enter leaves a verdict from the factors as it is" with scenarios {
  with_tool(() => {
    expect_output("--cycle 12 --enter 4 0 1 3", 1, """
      Rhythm:      0 1 3 in a cycle of 12
      Polynomial:  1 + x + x^3
      Must enter:  4
      Cyclotomic factors of x^12 - 1, apart from Φ1:
        that divide it:  none
        that don't:      Φ2 Φ3 Φ4 Φ6 Φ12

      No canon is possible in a cycle of 12.
      The rhythm's polynomial isn't divisible by Φ3, so the entries' has to be.
      That takes a multiple of 3 voices, but the cycle has room for exactly 4.
      """)
  })
}

test "--max and the last line count only the canons that fit" with scenarios {
  with_tool(() => {
    expect_ending("-c 8 -e 1 -e 2 0 4", 0, "That's all 2 canons, apart from their rotations.")
    expect_ending("-c 8 -e 1 -e 2 -m 1 0 4", 0, "Stopped after 1 canon, as asked. There are more.")
    expect_ending(
      "-c 8 -e 1 -e 2 -e 3 -m 1 0 4",
      0,
      "That's the only canon, apart from its rotations.",
    )
    expect_ending(
      "-c 12 -e 0 -e 2 -t 0s 0 1 5",
      3,
      "Time ran out before a canon was found. There may be one: try a longer --time-limit.",
    )
  })
}

test "--enter 0 adds its line to the heading, and changes nothing else" with scenarios {
  arguments = each("-c 1 0", "-c 12 0 6", "-c 12 0 6 -m 2", "-c 8 0 3 6", "-c 72 0 8 16 18 26 34")
  with_tool(() => {
    plain = run_command(arguments)
    stdout = plain.stdout.replace("\nCyclotomic", "\nMust enter:  0\nCyclotomic")
    expect run_command("--enter 0 {arguments}") == CommandResult { ..plain, stdout }
  })
}

test "--enter is refused outside the cycle, twice on one beat, or with --nearest" with scenarios {
  with_tool(() => {
    outside = "is outside the cycle, which runs from 0 to 11"
    expect_refusal("--cycle 12 --enter 12 0 1 5", "--enter: beat 12 {outside}")
    expect_refusal("-c 12 -e 3 -e -1 0 1 5", "--enter: beat -1 {outside}")
    expect_refusal("-c 12 -e 3 -e 0 -e 3 0 1 5", "--enter: beat 3 is given twice")
    expect_refusal("--cycle 8 --nearest --enter 0 0 3 6", "--enter can't be used with --nearest")
    expect_refusal("-c 2048 -n -e 0 0 3 6", "--enter can't be used with --nearest")
    expect run_command("--help").stdout.contains("-e, --enter BEAT")
  })
}

test "--help says where several voices are answered within a second" with scenarios {
  with_tool(() => {
    help = run_command("--help").stdout.words().list().join(" ")
    expect help.contains("a second, unless the cycle's length is a power of two, up to 1,024")
  })
}

// The clock moves a millisecond at each reading, so a search that's stuck runs out of time.
fn run_for_two_seconds(arguments: Str) -> (u8, Text) {
  with Env = command_line("--time-limit 2s {arguments}"),
      Clock = FakeClock { step: 1 },
      Stdout, Console = FakeStdout.new() {
    code = main()
    (code, Stdout.out.utf8_lossy())
  }
}

fn expect_output_in_time(arguments: Str, exit_code: u8, output: Str) {
  expect run_for_two_seconds(arguments) == (exit_code, "{output}\n")
}

test "voices that don't collide, but that no canon has, are ruled out in time" {
  expect_output_in_time("--cycle 128 --enter 0 --enter 59 0 1 64 65", 1, """
    Rhythm:      0 1 64 65 in a cycle of 128
    Polynomial:  1 + x + x^64 + x^65
    Must enter:  0 59
    Cyclotomic factors of x^128 - 1, apart from Φ1:
      that divide it:  Φ2 Φ128
      that don't:      Φ4 Φ8 Φ16 Φ32 Φ64

    No canon has these entries: 0 59.
    """)
  expect_output_in_time("--cycle 256 --enter 180 --enter 161 30 35 78 83 158 163 206 211", 1, """
    Rhythm:      30 35 78 83 158 163 206 211 in a cycle of 256
    Polynomial:  x^30 + x^35 + x^78 + x^83 + x^158 + x^163 + x^206 + x^211
    Must enter:  161 180
    Cyclotomic factors of x^256 - 1, apart from Φ1:
      that divide it:  Φ2 Φ32 Φ256
      that don't:      Φ4 Φ8 Φ16 Φ64 Φ128

    No canon has these entries: 161 180.
    """)
}

test "voices that a canon has get one in time, and --max 1 doesn't wait long for the next" {
  (cycle, named, beats) = each<(Int, List<Int>, List<Int>)>(
    (512, [124, 158], [22, 54, 219, 251, 278, 310, 475, 507]),
    (1024, [282, 85, 278], [231, 253, 487, 573, 679, 829, 935, 1021]),
  )
  entering = named.map(beat => "--enter {beat}").join(" ")
  (code, output) = run_for_two_seconds("--cycle {cycle} --max 1 {entering} {spaced(beats)}")
  expect code == 0 and output.ends_with("Stopped after 1 canon, as asked. There are more.\n")

  line = text_after("enter on ", output)[0]
  starts = line.words().map(word => word.to_int() else panic("an entry is a number"))
  expect model.is_canon(cycle, beats, starts) and named.all(beat => starts.has(beat))
}

test "an impossible rhythm is rejected in time, even if it's played several times over" {
  (period, times, pattern) =
    each<(Int, Int, List<Int>)>((96, 5, [0, 8, 19, 45, 61, 62]), (72, 7, [0, 4, 17, 21, 40, 53]))
  beats = model.played_over(period, pattern, times)
  (code, output) = run_for_two_seconds("--cycle {period * times} {spaced(beats)}")
  expect code == 1 and output.contains("\n\nNo canon is possible in a cycle of {period * times}.\n")
}

test "a rhythm that repeats, and a lone named voice, still get their canons" with scenarios {
  with_tool(() => {
    expect_output("--cycle 12 0 1 2 6 7 8", 0, """
      Rhythm:      0 1 2 6 7 8 in a cycle of 12
      Polynomial:  1 + x + x^2 + x^6 + x^7 + x^8
      Cyclotomic factors of x^12 - 1, apart from Φ1:
        that divide it:  Φ3 Φ4 Φ12
        that don't:      Φ2 Φ6

      Canon 1: enter on 0 3
            0         10
            012345678901
         0  xxx...xxx...
         3  ...xxx...xxx

      That's the only canon, apart from its rotations.
      """)
    expect_output("--cycle 4 --enter 3 0 2", 0, """
      Rhythm:      0 2 in a cycle of 4
      Polynomial:  1 + x^2
      Must enter:  3
      Cyclotomic factors of x^4 - 1, apart from Φ1:
        that divide it:  Φ4
        that don't:      Φ2

      Canon 1: enter on 0 3
           0123
        0  x.x.
        3  .x.x

      That's the only canon, apart from its rotations.
      """)
  })
}
