#!/bin/sh
# Tests that the built program, $PROGRAM, stops on time in a long cycle, whichever beats are named.
set -eu

# The arguments are a name for the run, the seconds allowed, the exit code, and then the program's
# own. The grids come to gigabytes, so they aren't kept.
expect_stop() {
  name=$1 seconds=$2 expected_code=$3
  shift 3
  code=0
  timeout "$seconds" "$PROGRAM" "$@" > /dev/null || code=$?
  if [ "$code" != "$expected_code" ]; then
    echo "$name: expected exit code $expected_code within $seconds s, but got $code"
    exit 1
  fi
}

expect_stop 'a million beats' 15 3 --cycle 1018081 --enter 1000000 $(seq 0 1009 1018080)
