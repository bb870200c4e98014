// These tests run the real main on a simulated machine.
import server/scenarios { CommandResult, run_command }

fn with_tool(scene: fn()) { scenarios.run(main, autostart: false, scene) }

fn expect_refusal(arguments: Str, message: Str) {
  run = run_command(arguments)
  expect run.exit_code == 2 and run.stdout == ""
  expect run.stderr == "interlock: {message} (see --help)\n"
}

test "shows the rhythm as a polynomial" with scenarios {
  with_tool(() => {
    expect run_command("--cycle 12 5 0 1")
      == CommandResult { stdout: "Rhythm:      0 1 5 in a cycle of 12\nPolynomial:  1 + x + x^5\n" }
  })
}

test "refuses what isn't a rhythm" with scenarios {
  with_tool(() => {
    expect_refusal("0 1", "--cycle is needed")
    expect_refusal("-c 8", "a rhythm needs at least one beat")
    expect_refusal("-c 8 1 8", "beat 8 is outside the cycle, which runs from 0 to 7")
    expect_refusal("-c 8 -1", "beat -1 is outside the cycle, which runs from 0 to 7")
    expect_refusal("-c 8 2 2", "beat 2 is given twice")
    expect_refusal("-c 0 0", "--cycle must be 1 to 281474976710656")
  })
}
