import cli
import io
import ./canon { has_no_canon, is_canon, no_canon_fits }
import ./entries { has_entries }
import ./nearest { find_nearest }
import ./report
import ./rhythm { Cycle, Rhythm, are_rising, sorted_beats }
import ./solver { ListLimit, Findings, OutputLost, Verdict, solve }
import ./timer { Timer }

// Finds the entries at which copies of a rhythm strike every beat of a cycle exactly once.
data Options {
  beats: List<Int>,  // the beats that the rhythm strikes, counted from 0
  cycle: Cycle,      // how many beats the cycle has
  // list just the canons in which a voice enters on this beat, such as one that's already playing;
  // with more than one, a first canon or the verdict may take over a second, unless the cycle's
  // length is a power of two, up to 1,024
  named_entries: List<Int>,
  max_listed: ListLimit?,  // stop after this many canons, or nearest rhythms
  // if no canon is possible, offer the nearest rhythms that have one, by dropping, adding or moving
  // the fewest strikes (in cycles of up to 1,024 beats)
  offers_nearest: Bool,
  time_limit: Duration = 10s,  // stop searching after this long, such as 500ms or 2m
}
  where not offers_nearest or named_entries.is_empty(), "--enter can't be used with --nearest",
    not offers_nearest or cycle <= 1024, "--nearest needs a cycle of at most 1,024 beats"

Options is cli.Cli {
  beats as "BEAT",
  cycle as "-c --cycle LENGTH",
  named_entries as "-e --enter BEAT",
  max_listed as "-m --max COUNT",
  offers_nearest as "-n --nearest",
  time_limit as "-t --time-limit TIME"
}

type Deadline { started: MonotonicTime, limit: Duration }

Deadline is Timer {
  fn is_up(self) -> Bool { Clock.monotonic() - @started >= @limit }
}

// The next result may be a long way off, and a reader shouldn't have to wait for it.
fn flush() {
  if Stdout.flush() is :failed(reason) { fail OutputLost { reason } }
}

type Printer { rhythm: Rhythm }

Printer is Findings {
  fn factors(self, dividing: [Int], others: [Int]) {
    Console.print(report.factors(@rhythm, dividing, others))
    flush()
  }

  fn canon(self, number: Int, marks: [u8]) {
    claim report.print_grid(@rhythm, number, marks) called and report.print_grid.calls.size == 1

    Console.print("")
    report.print_grid(@rhythm, number, marks)
    flush()
  }
}

fn exit_code(verdict: Verdict) -> u8 {
  match verdict {
    :all_listed(_) | :enough(_) | :enough_maybe_all(_) => 0
    :obstructed(_) | :nothing_fits | :entries_ruled_out(_) => 1
    :out_of_time(_) => 3
  }
}

fn solve_and_print(rhythm: Rhythm, named: [Int], options: Options) -> Verdict {
  proved require are_rising(rhythm.cycle, named)

  Console.print(report.heading(rhythm, named))
  flush()

  deadline = Deadline { started: Clock.monotonic(), limit: options.time_limit }
  verdict = with Timer = deadline, Findings = Printer { rhythm } {
    solve(rhythm, named, options.max_listed)
  }

  Console.print("\n{report.conclusion(rhythm, verdict)}")
  flush()

  if options.offers_nearest and verdict is :obstructed(_) | :nothing_fits {
    found = with Timer = deadline { find_nearest(rhythm, options.max_listed) }
    Console.print("")
    report.print_nearest(rhythm, found)
    flush()
  }

  verdict
}

spec fn is_nearest_asked_for() -> Bool {
  any cli.read<Options>(_, _, _, _, _) returned asked { asked.offers_nearest }
}

spec fn are_entries_valid() -> Bool {
  any cli.read<Options>(_, _, _, _, _) returned asked {
    asked.named_entries.all_distinct(beat => beat)
      and every beat in asked.named_entries { 0 <= beat < asked.cycle }
  }
}

fn main() -> u8 {
  // Any valid rhythm with valid entries is solved, just as it was given.
  claim cli.read called
  claim after cli.read<Options>(_, _, _, _, _) returned asked {
    Rhythm.new(asked.cycle, asked.beats) called
  }

  claim after Rhythm.new(_, _) returned _ {
    not are_entries_valid()
      or Stdout.flush() returned :failed(_)
      or (solve called and report.conclusion called)
  }

  claim before solve(given, kept, most) {
    any cli.read<Options>(_, _, _, _, _) returned asked {
      given.cycle == asked.cycle
        and given.beats == asked.beats.sorted()
        and kept == asked.named_entries.sorted()
        and most == asked.max_listed
    }
  }

  // Every grid is a canon of that rhythm.
  claim before report.print_grid(drawn, _, marks) {
    Rhythm.new(_, _) returned drawn and is_canon(drawn, marks)
  }

  // It has a voice entering on each beat that was named.
  claim before report.print_grid(_, _, marks) {
    any cli.read<Options>(_, _, _, _, _) returned asked { has_entries(marks, asked.named_entries) }
  }

  // The exit code and the last words follow the verdict.
  claim if result != 101 {
    (result == 1)
        == (solve returned :obstructed(_)
          or solve returned :nothing_fits
          or solve returned :entries_ruled_out(_))
      and (result == 3) == (solve returned :out_of_time(_))
  }

  claim if result == 1 {
    any solve(given, kept, _) returned said {
      if said is :entries_ruled_out(_) { no_canon_fits(given, kept) } else { has_no_canon(given) }
    }
  }

  claim before report.conclusion(shown, said) { solve(shown, _, _) returned said }
  claim after report.conclusion(_, _) returned words {
    find_nearest called or (last Console.print(line) returned _ and line == "\n{words}")
  }

  // Offers are looked for just when they're asked for and the rhythm is impossible, and only once
  // that verdict has been printed. What's found is what's shown.
  claim before find_nearest(given, most) {
    is_nearest_asked_for()
      and (solve(given, _, most) returned :obstructed(_)
        or solve(given, _, most) returned :nothing_fits)
      and any report.conclusion(_, _) returned words {
        last Console.print(line) returned _ and line == "\n{words}"
      }
  }

  claim result != 1 or not is_nearest_asked_for() or report.print_nearest called
  claim before report.print_nearest(mine, shown) { find_nearest(mine, _) returned shown }

  // Lost output is never passed off as a verdict, and the search doesn't go on after it.
  claim (result == 101) == (Stdout.flush() returned :failed(_))
  claim before Timer.is_up() { not (Stdout.flush() returned :failed(_)) }

  // Nothing that's been printed is held back while the work goes on.
  claim before Timer.is_up() {
    after Console.print(_) returned _ { Stdout.flush called }
  }

  options = cli.read<Options>("interlock") catch e { return cli.report(e) }
  rhythm = Rhythm(options.cycle, options.beats) catch mistake {
    return cli.report(cli.invalid("interlock", "{mistake}"))
  }

  named = sorted_beats(options.cycle, options.named_entries) catch mistake {
    return cli.report(cli.invalid("interlock", "--enter: {mistake}"))
  }

  verdict = solve_and_print(rhythm, named, options) catch lost {
    return io.report(101, "interlock: output was lost: {lost.reason}")
  }

  exit_code(verdict)
}
