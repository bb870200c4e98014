#!/bin/sh
# The offers for up to eight strikes in up to 32 beats are settled within two seconds.
. "$(dirname "$0")/runner.sh"

# The arguments are the number of offers, a cycle and its struck beats.
expect_all() {
  count=$1
  shift
  expect_ending 1 2 "That's all $count rhythms" --nearest --cycle "$@"
  expect_offers_are_canons
}

# Of all rhythms with up to eight strikes in its cycle, each of these is the farthest from a canon.
# The first leaves the most rhythms to try, which is 1.8 million. A separate program found them by
# brute force, and counted their offers.
expect_all 4,860 30 0 2 7 8 12 13 18 20
expect_all 3,902 27 0 1 3 4 9 10 12 13
expect_all 4,734 28 0 3 4 7 10 11 14 18
expect_all 1,616 24 0 3 6 8 9 11 14 17
expect_all 528 22 0 1 2 3 4 11 12 13
expect_all 586 32 0 1 2 4 5 9 10 16
