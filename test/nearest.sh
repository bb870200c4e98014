#!/bin/sh
# Tests that the built program, $PROGRAM, settles its offers or stops on time, on the real clock.
set -eu

# Succeeds if there's an offer, and each one's marks and entries strike every beat just once.
offers_are_canons() {
  awk '
    /, enter on / {
      offers++
      cycle = length($1)
      split("", strikes)
      for (beat = 0; beat < cycle; beat++) {
        if (substr($1, beat + 1, 1) != "x") continue
        for (i = NF; $i != "on"; i--) strikes[($i + beat) % cycle]++
      }
      for (beat = 0; beat < cycle; beat++) if (strikes[beat] != 1) wrong++
    }
    END { exit wrong || !offers }
  ' out
}

# The arguments are the seconds allowed, a pattern for the last line, and then the program's own.
expect_ending() {
  seconds=$1 ending=$2
  shift 2
  code=0
  timeout "$seconds" "$PROGRAM" --nearest "$@" > out || code=$?
  if [ "$code" != 1 ] || ! tail -n 1 out | grep -q "^$ending"; then
    echo "$*: expected '$ending' within $seconds s, but got exit code $code and: $(tail -n 1 out)"
    exit 1
  fi
}

expect_all() {
  count=$1
  shift
  expect_ending 2 "That's all $count rhythms" --cycle "$@"
  offers_are_canons || { echo "--cycle $*: an offer isn't a canon"; exit 1; }
}

# Of all rhythms with up to eight strikes in its cycle, each of these is the farthest from a canon.
# The first leaves the most rhythms to try, which is 1.8 million. A separate program found them by
# brute force, and counted their offers.
expect_all 4,860 30 0 2 7 8 12 13 18 20
expect_all 3,902 27 0 1 3 4 9 10 12 13
expect_all 4,734 28 0 3 4 7 10 11 14 18
expect_all 1,616 24 0 3 6 8 9 11 14 17
expect_all 528 22 0 1 2 3 4 11 12 13
expect_all 586 32 0 1 2 4 5 9 10 16

# The longest cycle, with few strikes or many, and with offers or none by the time limit.
expect_ending 3 'Time ran out before' --time-limit 1s --cycle 1024 0 1 2 4 5 9 10 16
expect_ending 3 'Time ran out before' --time-limit 1s --cycle 1024 $(seq 0 249) $(seq 512 761)
expect_ending 3 'Time ran out after' --time-limit 1s --cycle 1024 $(seq 0 1022)
expect_ending 3 'Time ran out after' --time-limit 1s --cycle 961 0 1
offers_are_canons || { echo "an offer isn't a canon, after time ran out"; exit 1; }

# Offers come by the tens of thousands here, and are sorted and printed after the limit.
expect_ending 3 'Time ran out after' --time-limit 1s --cycle 49 $(seq 0 47)

# A search that's interrupted has already shown the verdict, even in a pipe.
timeout 1 "$PROGRAM" --nearest --cycle 961 0 1 | cat > out
grep -q 'would collide or leave a gap' out || { echo "expected a verdict: $(cat out)"; exit 1; }
