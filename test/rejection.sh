#!/bin/sh
# An impossible rhythm's repeats, and named voices that no canon has, are rejected promptly.
. "$(dirname "$0")/runner.sh"

# The arguments are a cycle and an impossible rhythm, which is played over in up to 1,024 beats.
expect_repeats_rejected() {
  period=$1
  shift
  for cycle in $(seq "$period" "$period" 1024); do
    expect_exit 1 1 --cycle "$cycle" \
      $(for beat in "$@"; do seq "$beat" "$period" $((cycle - 1)); done) > out
    expect_text out "No canon is possible in a cycle of $cycle."
  done
}

expect_repeats_rejected 96 0 8 19 45 61 62
expect_repeats_rejected 72 0 4 17 21 40 53
expect_repeats_rejected 12 0 1 2 5 6 7

# Voices that collide need no search, even one that would run out of memory or of time.
expect_ending 1 2 'No canon has these entries: 0 281474976710655\.$' \
  --cycle 281474976710656 --enter 281474976710655 --enter 0 0 1
expect_ending 1 2 'No canon has these entries: 7 8\.$' --cycle 100000 -e 7 -e 8 $(seq 0 49999)
expect_ending 1 2 'No canon has these entries: 0 2 4 ' \
  --cycle 1000000000 $(entering 0 2 40000) --enter 40001 0 1

# In a power of two, voices that don't collide are ruled out within a second, few or many.
expect_ending 1 1 'No canon has these entries: 0 59\.$' --cycle 128 -e 0 -e 59 0 1 64 65
expect_ending 1 1 'No canon has these entries: 0 341\.$' --cycle 1024 -e 0 -e 341 0 1 512 513
expect_ending 1 1 'No canon has these entries: 0 2 4 ' \
  --cycle 1024 $(entering 0 2 200) -e 341 0 1 512 513
