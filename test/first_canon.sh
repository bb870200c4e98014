#!/bin/sh
# In up to 1,024 beats, a first canon is shown within a second.
. "$(dirname "$0")/runner.sh"

# Reads the first grid's rows, and succeeds if each of its columns has just one strike.
first_grid_is_a_canon() {
  awk -v cycle="$1" '
    /^Canon 1:/ { voices = NF - 4 }
    voices && /^ +[0-9]+  [x.]+$/ {
      for (beat = 1; beat <= cycle; beat++) strikes[beat] += substr($2, beat, 1) == "x"
      if (++rows == voices) exit
    }
    END { for (beat = 1; beat <= cycle; beat++) if (strikes[beat] != 1) exit 1 }
  '
}

# The arguments are a cycle and its struck beats. No first grid goes past line 1,100.
expect_prompt_canon() {
  for option in --max=1 --time-limit=10s --enter=203; do
    run 1 $option --cycle "$@" | head -n 1100 > out
    first_grid_is_a_canon "$1" < out || fail 'expected a canon within a second'
  done
}

# The most voices, the most strikes and all between, side by side or spread around the cycle.
for strikes in 1 2 4 8 16 32 64 128 256 512 1024; do
  for spacing in 1 $((1024 / strikes)); do
    expect_prompt_canon 1024 $(spaced $strikes $spacing)
  done
done

expect_prompt_canon 256 0 7 26 33 128 135 154 161
expect_prompt_canon 256 5 37 66 98 133 165 194 226
expect_prompt_canon 512 0 23 96 119 256 279 352 375
expect_prompt_canon 1024 0 107 256 299 555 576 832 875

# In a power of two, that holds for several named voices too, few or many.
expect_ending 0 1 'Stopped after 1 canon, as asked. There are more' \
  --cycle 512 --max 1 -e 124 -e 158 22 54 219 251 278 310 475 507
expect_ending 0 1 "That's the only canon" --cycle 1024 $(entering 0 1023) 0
expect_ending 0 1 "That's the only canon" --cycle 1024 -e 5 -e 517 $(seq 0 511)
