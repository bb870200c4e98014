import cli
import ./report
import ./rhythm { Cycle, Rhythm }

// Finds the entries at which copies of a rhythm strike every beat of a cycle exactly once.
data Options {
  beats: List<Int>,  // the beats that the rhythm strikes, counted from 0
  cycle: Cycle,      // how many beats the cycle has
}

Options is cli.Cli { beats as "BEAT", cycle as "-c --cycle LENGTH" }

fn main() -> u8 {
  options = cli.read<Options>("interlock") catch e { return cli.report(e) }
  rhythm = Rhythm(options.cycle, options.beats) catch mistake {
    return cli.report(cli.invalid("interlock", "{mistake}"))
  }

  Console.print(report.heading(rhythm))
  0
}
