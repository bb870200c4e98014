#!/bin/sh
# Tests that the built program, $PROGRAM, stops on time in a cycle of a billion beats.
set -eu

# The search reserves lists of 8 GB, though it barely touches them.
if ! awk '/^MemTotal/ { exit !($2 > 12000000) }' /proc/meminfo; then
  echo 'it needs Linux, with 12 GB of memory' > "$SKIP_FILE"
  exit 0
fi

expect_prompt_stop() {
  code=0
  timeout 2 "$PROGRAM" --time-limit 200ms "$@" > out || code=$?
  if [ "$code" != 3 ]; then
    echo "$1 $2, with $(($# - 2)) strikes: expected exit code 3 within two seconds, but got $code"
    exit 1
  fi
}

expect_prompt_stop --cycle 1000000000 0 1
