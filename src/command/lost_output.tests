// Output that can't be written.
import ../helpers { left_to_the_search }
import ../main { run_timed, spaced }

// Between them, these reach every kind of verdict, and of answer to --nearest.
const runs_of_each_kind: List<Text> = [
  "-c 12 0 6",
  "-c 12 0 6 --max 2",
  "-c 24 0 1 --max 1 -t 25ms",
  "-c 12 0 1 3",
  "-c 60 {spaced(left_to_the_search)}",
  "-c 12 0 6 -t 0s",
  "-c 64 0 32 -t 50ms",
  "-c 12 -e 1 -e 2 0 6",
  "-c 12 -e 0 -e 2 0 1 5",
  "-c 8 -n 0 3 6",
  "-c 7 -n 0 2 4",
  "-c 16 -n 0 3 6 10 -t 20ms",
]

test "wherever the disk fills, the command stops and says so" {
  arguments = each(runs_of_each_kind)
  var room = 0
  loop {
    run = run_timed(arguments, room: room)
    expect (run.result.exit_code == 101) == run.has_overflowed
    if not run.has_overflowed { return }
    room += 1
  }
}
