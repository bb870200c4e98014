#!/bin/sh
# What's found is sent out at once, and output that's lost is reported.
. "$(dirname "$0")/runner.sh"

# A search that's interrupted has already shown the rhythm and its factors.
expect_exit 124 2 --cycle 1000000 0 1 > out
expect_text out 'Polynomial:  1 + x'
expect_text out 'that divide it:  Φ2'

# A search for offers that's interrupted has already shown the verdict, even in a pipe.
expect_exit 124 1 --nearest --cycle 961 0 1 | cat > out
expect_text out 'would collide or leave a gap'

# A full disk is reported, whatever the verdict would have been.
expect_exit 101 $untimed --time-limit 2s --cycle 64 0 32 > /dev/full
expect_text err 'output was lost'

expect_exit 101 $untimed --cycle 12 0 1 3 > /dev/full
expect_text err 'output was lost'
