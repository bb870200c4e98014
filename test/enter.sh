#!/bin/sh
# Tests that the built program, $PROGRAM, answers --enter or stops on time, on the real clock.
set -eu

# The arguments are the seconds allowed, the exit code, the start of the last line, and then the
# program's own.
expect_ending() {
  seconds=$1 expected_code=$2 ending=$3
  shift 3
  code=0
  timeout "$seconds" "$PROGRAM" "$@" > out || code=$?
  if [ "$code" != "$expected_code" ] || ! tail -n 1 out | grep -q "^$ending"; then
    echo "$1 $2: expected '$ending' within $seconds s, but got exit code $code and:"
    tail -n 1 out | cut -c 1-200
    exit 1
  fi
}

# Prints an --enter for each beat that seq would.
entering() { seq -f '--enter=%.0f' "$@"; }

# Voices that collide need no search, even one that would run out of memory or of time.
expect_ending 2 1 'No canon has these entries: 0 281474976710655\.$' \
  --cycle 281474976710656 --enter 281474976710655 --enter 0 0 1
expect_ending 2 1 'No canon has these entries: 7 8\.$' --cycle 100000 -e 7 -e 8 $(seq 0 49999)
expect_ending 2 1 'No canon has these entries: 0 2 4 ' \
  --cycle 1000000000 $(entering 0 2 40000) --enter 40001 0 1

# Every voice of a canon is named.
expect_ending 4 0 "That's the only canon" --cycle 4000 $(entering 1 2 3999) 0 1

# In a power of two, few voices or many get a canon or the verdict within a second.
expect_ending 1 1 'No canon has these entries: 0 59\.$' --cycle 128 -e 0 -e 59 0 1 64 65
expect_ending 1 1 'No canon has these entries: 0 341\.$' --cycle 1024 -e 0 -e 341 0 1 512 513
expect_ending 1 1 'No canon has these entries: 0 2 4 ' \
  --cycle 1024 $(entering 0 2 200) -e 341 0 1 512 513
expect_ending 1 0 'Stopped after 1 canon, as asked. There are more' \
  --cycle 512 --max 1 -e 124 -e 158 22 54 219 251 278 310 475 507
expect_ending 1 0 "That's the only canon" --cycle 1024 $(entering 0 1023) 0
expect_ending 1 0 "That's the only canon" --cycle 1024 -e 5 -e 517 $(seq 0 511)

# Time runs out while 200 million strikes are checked for a collision, and in the search.
expect_ending 4 3 'Time ran out before' --cycle 200000000 --time-limit 1s \
  $(entering 0 10000 199990000) $(seq 0 9999)
expect_ending 4 3 'Time ran out before' --cycle 1000000 --time-limit 1s $(entering 1 2 39999) 0 1
