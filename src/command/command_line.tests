// A command line that gives no rhythm. An option's own mistakes are tested with that option.
import server/scenarios
import ../main { expect_refusal, with_tool }

test "refuses what isn't a rhythm" with scenarios {
  with_tool(() => {
    expect_refusal("0 1", "--cycle is needed")
    expect_refusal("-c 8", "a rhythm needs at least one beat")
    expect_refusal("-c 8 1 8", "beat 8 is outside the cycle, which runs from 0 to 7")
    expect_refusal("-c 8 -1", "beat -1 is outside the cycle, which runs from 0 to 7")
    expect_refusal("-c 8 2 2", "beat 2 is given twice")
    expect_refusal("--cycle 8 2 5 2", "beat 2 is given twice")
    expect_refusal("-c 0 0", "--cycle must be 1 to 281474976710656")
  })
}
