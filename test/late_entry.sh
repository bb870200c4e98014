#!/bin/sh
# Tests that the built program, $PROGRAM, stops on time in a long cycle, whichever beats are named.
set -eu

# The arguments are a name for the run, the seconds allowed, the exit code, and then the program's
# own. The grids come to gigabytes, so they aren't kept.
expect_stop() {
  name=$1 seconds=$2 expected_code=$3
  shift 3
  code=0
  timeout "$seconds" "$PROGRAM" "$@" > /dev/null || code=$?
  if [ "$code" != "$expected_code" ]; then
    echo "$name: expected exit code $expected_code within $seconds s, but got $code"
    exit 1
  fi
}

expect_stop 'a million beats' 15 3 --cycle 1018081 --enter 1000000 $(seq 0 1009 1018080)

# Each of these finds a canon well before its limit. Its voices enter side by side, anywhere in the
# cycle, so that a long rest comes before or after them. With all of them named, the list ends.
voices=641
cycle=$((voices * voices))
beats=$(seq 0 $voices $((cycle - 1)))
for first in 0 $((cycle / 3)) $((cycle * 2 / 3)) $((cycle - voices)); do
  for count in 1 100; do
    expect_stop "$count from beat $first" 5 3 --cycle $cycle --time-limit 2s \
      $(seq -f '--enter=%.0f' $first $((first + count - 1))) $beats
  done

  expect_stop "all from beat $first" 5 0 --cycle $cycle --time-limit 1m \
    $(seq -f '--enter=%.0f' $first $((first + voices - 1))) $beats
done
