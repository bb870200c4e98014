#!/bin/sh
# A run that finishes gives its answer and its exit code, for small inputs and for the largest.
. "$(dirname "$0")/runner.sh"

expect_ending 0 $untimed "That's all 36 canons" --cycle 72 0 8 16 18 26 34

expect_exit 1 $untimed --cycle 12 0 1 3 > out
expect_text out 'No canon is possible'

expect_exit 2 $untimed --cycle 12 0 12 > out
expect_text err 'outside the cycle'

expect_exit 0 $untimed --help > out
expect_text out usage

# A canon of 5,000 voices, and one of 2,000 that are all named.
expect_ending 0 $untimed "That's the only canon" --time-limit 1m --cycle 10000 0 1
expect_ending 0 4 "That's the only canon" --cycle 4000 $(entering 1 2 3999) 0 1

# The cycle that's slowest to factor.
expect_exit 1 $untimed --cycle 281474976710597 0 1 > out
expect_text out "isn't a multiple of 2"

# A cycle that's too long for any machine's memory gets no verdict.
expect_exit 102 $untimed --cycle 281474976710656 0 1 > out
expect_text err 'ran out of memory'
if grep -qi 'canon' out; then fail "expected no verdict, but got: $(cat out)"; fi
