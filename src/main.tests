// The ways to run the real main, and to check what it did. The tests are in command/, with a file
// for each topic.
import clock { FakeClock }
import system { FakeEnv, Stdout }
import server/scenarios { CommandResult, run_command }

// Runs a scene on a simulated machine, where `run_command` starts main. Work takes no time there.
pub fn with_tool(scene: fn()) { scenarios.run(main, autostart: false, scene) }

// Output to a disk that's full after so many lines. As with a real file, only a flush can tell.
type FakeOutput { lines_left: Int, text: Text = "" }

FakeOutput is Console {
  fn print(edit self, line: Str) {
    @lines_left -= 1
    @text.add("{line}\n")
  }

  forward line
}

FakeOutput is Stdout {
  fn flush(self) -> Stdout.flush {
    if @lines_left < 0 { :failed(:full) } else { :done }
  }

  forward write, write_unbuffered
}

// Standard error isn't kept.
pub data TimedRun { result: CommandResult, time_taken: Duration, has_overflowed: Bool }

// Runs main on a clock that moves a tick at each reading, so a search that's stuck runs out of
// time. The output has room for so many lines.
pub fn run_timed(arguments: Str, tick: Duration = 1ms, room: Int = Int.max_value()) -> TimedRun {
  words = arguments.words().map(word => "{word}")
  with Env = FakeEnv { arguments: words, trusts_arguments: true },
      Clock = FakeClock { step: tick.ms() },
      Stdout, Console = FakeOutput { lines_left: room } {
    before = Clock.monotonic()
    exit_code = main()
    TimedRun {
      result: CommandResult { exit_code, stdout: Console.text },
      // This leaves out the two readings here.
      time_taken: Clock.monotonic() - before - tick * 2,
      has_overflowed: Console.lines_left < 0,
    }
  }
}

pub fn expect_output(run: CommandResult, exit_code: u8, output: Str) {
  expect run == CommandResult { exit_code, stdout: "{output}\n" }
}

// The ending is all that follows the last blank line.
pub fn expect_ending(run: CommandResult, exit_code: u8, ending: Str) {
  expect run.exit_code == exit_code and run.stderr == ""
  expect run.stdout.split_text("\n\n").last() == "{ending}\n"
}

// Checks that the output is what it would be without the option, a blank line and then the offers.
pub fn expect_offers(option: Str, arguments: Str, offers: Str) {
  verdict = run_command(arguments)
  expect verdict.exit_code == 1
  expect_output(run_command("{option} {arguments}"), 1, "{verdict.stdout}\n{offers}")
}

pub fn expect_refusal(arguments: Str, message: Str) {
  expect run_command(arguments)
    == CommandResult { exit_code: 2, stderr: "interlock: {message} (see --help)\n" }
}

pub fn spaced(numbers: [Int]) -> Text { numbers.map(number => "{number}").join(" ") }

// Returns the rest of each line that has the label.
pub fn text_after(label: Str, output: Str) -> List<Text> {
  output.lines().filter_map(line => line.cut_text(label).1.map(rest => "{rest}"))
}

// Returns the entries of each canon that was printed.
pub fn listed_entries(run: CommandResult) -> List<List<Int>> {
  text_after("enter on ", run.stdout)
    .map(line => line.words().map(word => word.to_int() else panic("an entry is a number")))
}
