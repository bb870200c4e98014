#!/bin/sh
# A search that can't finish stops at the time limit, or soon after it, whichever step it's in.
. "$(dirname "$0")/runner.sh"

no_canon_yet='Time ran out before a canon was found. There may be one'

# Time runs out in a list of millions, in a search for half a million voices, and in the division
# by 17,279 factors.
expect_ending 3 $untimed 'Time ran out' --time-limit 20ms --cycle 64 0 32
expect_ending 3 $untimed "$no_canon_yet" --time-limit 100ms --cycle 1000000 0 1
expect_ending 3 $untimed "$no_canon_yet" --time-limit 100ms --cycle 260858031033600 $(seq 0 999)

# Checks that a limit of two seconds stops the search no sooner, and not much later.
expect_two_seconds() {
  started=$(date +%s)
  expect_exit 3 $untimed --time-limit 2s "$@" > out
  taken=$(($(date +%s) - started))
  if [ "$taken" -lt 2 ] || [ "$taken" -gt 4 ]; then fail "took $taken seconds"; fi
}

# The first has 2.5 billion pairs of strikes. In the second, one voice blocks millions of entries,
# each of which would have filled 2,000 beats.
expect_two_seconds --cycle 100000 $(seq 0 49999)
expect_two_seconds --cycle 4006000 $(seq 0 1999 | awk '{ print $1 + 2000 * ($1 * $1 % 2003) }')

# With --max, the one canon that was asked for is listed, and a slow reader uses up the time.
expect_exit 0 $untimed --max 1 --time-limit 2s --cycle 1000 0 500 | { sleep 4; tail -n 1; } > out
expect_text out 'Stopped after 1 canon, as asked. There may be more.'

# With --enter, time runs out while 200 million strikes are checked for a collision, and in the
# search.
expect_ending 3 4 "$no_canon_yet" --cycle 200000000 --time-limit 1s \
  $(entering 0 10000 199990000) $(seq 0 9999)
expect_ending 3 4 "$no_canon_yet" --cycle 1000000 --time-limit 1s $(entering 1 2 39999) 0 1

# With a late --enter, a canon's earliest rotation is slowest to find. The grids of these runs come
# to gigabytes, so they aren't kept.
expect_exit 3 15 --cycle 1018081 --enter 1000000 $(spaced 1009 1009) > /dev/null

# Each of these finds a canon well before its limit. Its voices enter side by side, anywhere in the
# cycle, so that a long rest comes before or after them. With all of them named, the list ends.
voices=641
cycle=$((voices * voices))
beats=$(spaced $voices $voices)
for first in 0 $((cycle / 3)) $((cycle * 2 / 3)) $((cycle - voices)); do
  for count in 1 100; do
    expect_exit 3 5 --cycle $cycle --time-limit 2s \
      $(entering $first $((first + count - 1))) $beats > /dev/null
  done

  expect_exit 0 5 --cycle $cycle --time-limit 1m \
    $(entering $first $((first + voices - 1))) $beats > /dev/null
done

# With --nearest, in the longest cycle, with few strikes or many, and with offers by then or none.
nearest='--nearest --time-limit 1s'
expect_ending 1 3 'Time ran out before' $nearest --cycle 1024 0 1 2 4 5 9 10 16
expect_ending 1 3 'Time ran out before' $nearest --cycle 1024 $(seq 0 249) $(seq 512 761)
expect_ending 1 3 'Time ran out after' $nearest --cycle 1024 $(seq 0 1022)
expect_ending 1 3 'Time ran out after' $nearest --cycle 961 0 1
expect_offers_are_canons

# Offers come by the tens of thousands here, and are sorted and printed after the limit.
expect_ending 1 3 'Time ran out after' $nearest --cycle 49 $(seq 0 47)

# In a billion beats, the search reserves lists of 8 GB, though it barely touches them. A smaller
# machine stops here, so keep this last.
if ! awk '/^MemTotal/ { exit !($2 > 12000000) }' /proc/meminfo; then
  echo 'all else passed, but a billion beats need Linux, with 12 GB of memory' > "$SKIP_FILE"
  exit 0
fi

# Few strikes or many, side by side or spread around the cycle. Each of these has a canon.
cycle=1000000000
for strikes in 1 2 100 10000; do
  for spacing in 1 $((cycle / strikes)); do
    expect_exit 3 2 --time-limit 200ms --cycle $cycle $(spaced $strikes $spacing) > out
  done
done
