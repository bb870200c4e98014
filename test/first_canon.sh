#!/bin/sh
# Tests that the built program, $PROGRAM, shows a first canon within a second on the real clock.
set -eu

# Reads the first grid's rows, and succeeds if each of its columns has just one strike.
first_grid_is_a_canon() {
  awk -v cycle="$1" '
    /^Canon 1:/ { voices = NF - 4 }
    voices && /^ +[0-9]+  [x.]+$/ {
      for (beat = 1; beat <= cycle; beat++) strikes[beat] += substr($2, beat, 1) == "x"
      if (++rows == voices) exit
    }
    END { for (beat = 1; beat <= cycle; beat++) if (strikes[beat] != 1) exit 1 }
  '
}

# The arguments are a cycle and its struck beats. No first grid goes past line 1,100.
expect_prompt_canon() {
  for option in --max=1 --time-limit=10s --enter=203; do
    timeout 1 "$PROGRAM" $option --cycle "$@" | head -n 1100 > out
    if ! first_grid_is_a_canon "$1" < out; then
      echo "$option --cycle $*: expected a canon within a second"
      exit 1
    fi
  done
}

# The most voices, the most strikes and all between, side by side or spread around the cycle.
for strikes in 1 2 4 8 16 32 64 128 256 512 1024; do
  for spacing in 1 $((1024 / strikes)); do
    expect_prompt_canon 1024 $(seq 0 $spacing $((spacing * strikes - 1)))
  done
done

expect_prompt_canon 256 0 7 26 33 128 135 154 161
expect_prompt_canon 256 5 37 66 98 133 165 194 226
expect_prompt_canon 512 0 23 96 119 256 279 352 375
expect_prompt_canon 1024 0 107 256 299 555 576 832 875
