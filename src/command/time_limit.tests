// --time-limit, on a fake clock. test/time_limit.sh tries the real one.
import server/scenarios { run_command }
import ../main { expect_ending, expect_output, run_timed, with_tool }

// Returns how long a search that can't finish goes on, if the clock moves 10 ms at each reading.
fn time_taken(options: Str) -> Duration {
  run = run_timed("-c 4000 0 1 {options}", tick: 10ms)
  expect run.result.exit_code == 3
  run.time_taken
}

test "the search stops as soon as the clock reaches the limit" {
  expect time_taken("--time-limit 500ms") == 500ms
  expect time_taken("-t 501ms") == 510ms
  expect time_taken("-t 15s") == 15s
}

test "the time limit is ten seconds by default" { expect time_taken("") == 10s }

test "with no time at all, there's no verdict, even on the named voices" with scenarios {
  arguments = each("-c 8 0 4 --time-limit 0s", "-c 12 -e 0 -e 2 -t 0s 0 1 5")
  with_tool(() => {
    expect_ending(run_command(arguments), 3, """
      Time ran out before a canon was found. There may be one: try a longer --time-limit.
      """)
  })
}

test "with no time at all, the rhythm is shown but not its factors" with scenarios {
  with_tool(() => {
    expect_output(run_command("--cycle 8 --time-limit 0s 0 4"), 3, """
      Rhythm:      0 4 in a cycle of 8
      Polynomial:  1 + x^4

      Time ran out before a canon was found. There may be one: try a longer --time-limit.
      """)
  })
}

test "one time limit covers the verdict and the offers, and the exit code stays 1" {
  (arguments, ending) = each(
    ("-c 1024 -t 50ms 0 1 3 7 12", "Time ran out before a nearby rhythm was found. Try"),
    ("-c 1024 -t 5s -m 1 0 1 2", "Time ran out after 1 rhythm. There may be more: try"),
    ("-c 1024 -t 5s -m 2 0 1 2", "Time ran out after 2 rhythms. There may be more: try"),
  )
  run = run_timed("-n {arguments}")
  expect arguments.contains("-t {run.time_taken} ")
  expect_ending(run.result, 1, "{ending} a longer --time-limit.")
}
