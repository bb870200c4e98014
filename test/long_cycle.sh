#!/bin/sh
# Tests that the built program, $PROGRAM, stops on time in a cycle of a billion beats.
set -eu

# The search reserves lists of 8 GB, though it barely touches them.
if ! awk '/^MemTotal/ { exit !($2 > 12000000) }' /proc/meminfo; then
  echo 'it needs Linux, with 12 GB of memory' > "$SKIP_FILE"
  exit 0
fi

expect_prompt_stop() {
  code=0
  timeout 2 "$PROGRAM" --time-limit 200ms "$@" > out || code=$?
  if [ "$code" != 3 ]; then
    echo "$1 $2, with $(($# - 2)) strikes: expected exit code 3 within two seconds, but got $code"
    exit 1
  fi
}

# Few strikes or many, side by side or spread around the cycle. Each of these has a canon.
cycle=1000000000
for strikes in 1 2 100 10000; do
  for spacing in 1 $((cycle / strikes)); do
    expect_prompt_stop --cycle $cycle $(seq 0 $spacing $((spacing * strikes - 1)))
  done
done
