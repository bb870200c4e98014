# What every script here shares. Each tests one promise of the built program, $PROGRAM, on the real
# clock, and starts in an empty folder. A check that a fake clock can make belongs in src/command.
set -eu

# `exit` only leaves one stage of a pipe, so a failure also leaves a file behind.
trap 'if [ -e failed ]; then exit 1; fi' EXIT

fail() {
  printf '%s\n' "$(cut -c 1-200 latest_run): $1" >&2
  touch failed
  exit 1
}

# run SECONDS ARGUMENT...
# Runs the program for at most that long, and sets $code, which is 124 if it had to be killed. The
# caller says where the output goes, and errors go to the file err.
run() {
  seconds=$1
  shift
  echo "interlock $*" > latest_run
  code=0
  timeout "$seconds" "$PROGRAM" "$@" 2> err || code=$?
}

# For a run whose speed isn't what's tested. To `timeout`, 0 means no limit.
untimed=0

# expect_exit CODE SECONDS ARGUMENT...
expect_exit() {
  expected_code=$1
  shift
  run "$@"
  [ "$code" = "$expected_code" ] ||
    fail "expected exit code $expected_code (seconds allowed: $1), but got $code. $(cat err)"
}

# expect_text FILE TEXT
expect_text() {
  grep -qF -- "$2" "$1" || fail "expected '$2' in $1, which ends: $(tail -c 400 "$1")"
}

# expect_ending CODE SECONDS PATTERN ARGUMENT...
# The pattern is for the start of the last line. The output is left in the file out.
expect_ending() {
  expected_code=$1 seconds=$2 ending=$3
  shift 3
  expect_exit "$expected_code" "$seconds" "$@" > out
  tail -n 1 out | grep -q "^$ending" ||
    fail "expected the last line to begin '$ending', but got: $(tail -n 1 out | cut -c 1-200)"
}

# Expects an offer in the file out, and that each one's marks and entries strike every beat once.
expect_offers_are_canons() {
  awk '
    /, enter on / {
      offers++
      cycle = length($1)
      split("", strikes)
      for (beat = 0; beat < cycle; beat++) {
        if (substr($1, beat + 1, 1) != "x") continue
        for (i = NF; $i != "on"; i--) strikes[($i + beat) % cycle]++
      }
      for (beat = 0; beat < cycle; beat++) if (strikes[beat] != 1) wrong++
    }
    END { exit wrong || !offers }
  ' out || fail "expected offers that are all canons"
}

# Prints an --enter for each beat that seq would.
entering() { seq -f '--enter=%.0f' "$@"; }

# spaced STRIKES SPACING
# Prints a rhythm of evenly spaced strikes.
spaced() { seq 0 "$2" $(($1 * $2 - 1)); }
