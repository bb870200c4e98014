#!/bin/sh
# Tests the output and exit codes of the built program, $PROGRAM. It runs in an empty folder.
set -eu

# Runs a command, saves what it prints in the files out and err, and checks its exit code.
expect_exit() {
  expected_code=$1
  shift
  code=0
  "$@" > out 2> err || code=$?
  if [ "$code" != "$expected_code" ]; then
    echo "$*: expected exit code $expected_code, but got $code: $(cat err)"
    exit 1
  fi
}

expect_text() {
  grep -qF -- "$2" "$1" || { echo "expected '$2' in $1, but got: $(cat "$1")"; exit 1; }
}

expect_exit 0 "$PROGRAM" --cycle 72 0 8 16 18 26 34
expect_text out "That's all 36 canons"

expect_exit 1 "$PROGRAM" --cycle 12 0 1 3
expect_text out 'No canon is possible'

# The arguments are a cycle and an impossible rhythm, which is played over in up to 1,024 beats.
expect_repeats_rejected() {
  period=$1
  shift
  for cycle in $(seq "$period" "$period" 1024); do
    expect_exit 1 timeout 1 "$PROGRAM" --cycle "$cycle" \
      $(for beat in "$@"; do seq "$beat" "$period" $((cycle - 1)); done)
    expect_text out "No canon is possible in a cycle of $cycle."
  done
}

expect_repeats_rejected 96 0 8 19 45 61 62
expect_repeats_rejected 72 0 4 17 21 40 53
expect_repeats_rejected 12 0 1 2 5 6 7

expect_exit 2 "$PROGRAM" --cycle 12 0 12
expect_text err 'outside the cycle'

expect_exit 0 "$PROGRAM" --help
expect_text out usage

# The real clock stops a list of millions, a search for half a million voices, and the division by
# 17,279 factors.
expect_exit 3 "$PROGRAM" --time-limit 20ms --cycle 64 0 32
expect_text out 'Time ran out'

expect_exit 3 "$PROGRAM" --time-limit 100ms --cycle 1000000 0 1
expect_text out 'There may be one'

expect_exit 3 "$PROGRAM" --time-limit 100ms --cycle 260858031033600 $(seq 0 999)
expect_text out 'There may be one'

# Checks that a limit of two seconds stops the search no sooner, and not much later.
expect_prompt_stop() {
  started=$(date +%s)
  expect_exit 3 "$PROGRAM" --time-limit 2s "$@"
  seconds=$(($(date +%s) - started))
  if [ "$seconds" -lt 2 ] || [ "$seconds" -gt 4 ]; then
    echo "$1 $2: took $seconds seconds under a limit of 2"
    exit 1
  fi
}

# The first has 2.5 billion pairs of strikes. In the second, one voice blocks millions of entries,
# each of which would have filled 2,000 beats.
expect_prompt_stop --cycle 100000 $(seq 0 49999)
expect_prompt_stop --cycle 4006000 $(seq 0 1999 | awk '{ print $1 + 2000 * ($1 * $1 % 2003) }')

# A canon of 5,000 voices, and the cycle that's slowest to factor.
expect_exit 0 "$PROGRAM" --time-limit 1m --cycle 10000 0 1
expect_text out "That's the only canon"

expect_exit 1 "$PROGRAM" --cycle 281474976710597 0 1
expect_text out "isn't a multiple of 2"

# A cycle that's too long for any machine's memory gets no verdict.
expect_exit 102 "$PROGRAM" --cycle 281474976710656 0 1
expect_text err 'ran out of memory'
if grep -qi 'canon' out; then echo "expected no verdict, but got: $(cat out)"; exit 1; fi

# A full disk is reported, whatever the verdict would have been.
to_full_disk() { "$PROGRAM" "$@" > /dev/full; }

expect_exit 101 to_full_disk --time-limit 2s --cycle 64 0 32
expect_text err 'output was lost'

expect_exit 101 to_full_disk --cycle 12 0 1 3
expect_text err 'output was lost'

# A search that's interrupted has already shown the rhythm and its factors.
expect_exit 124 timeout 2 "$PROGRAM" --cycle 1000000 0 1
expect_text out 'Polynomial:  1 + x'
expect_text out 'that divide it:  Φ2'

# The one canon that was asked for is listed, and a slow reader uses up the time.
{
  code=0
  "$PROGRAM" --max 1 --time-limit 2s --cycle 1000 0 500 || code=$?
  echo "exit code $code"
} | { sleep 4; tail -n 2; } > out
expect_text out 'Stopped after 1 canon, as asked. There may be more.'
expect_text out 'exit code 0'
