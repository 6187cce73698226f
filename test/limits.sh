#!/bin/sh
# Runs the built program, $PROGRAM, on logs that are on either side of its limits.
set -eu
. "$(dirname "$0")/common.sh"

fail() {
  echo "$1, for this log:"
  cat log
  exit 1
}

# Takes the exit code to expect and any options, and reads the log's lines after its zone.
run() {
  exit_code=$1
  shift
  { echo 'zone UTC'; cat; } > log
  expect_exit "$exit_code" timeout 75 "$PROGRAM" log --now 2027-01-07T12:00:00Z "$@" ||
    fail 'that was the wrong exit code'
}

gives_up() {
  run 3
  [ ! -s out ] || fail 'expected no output'
  grep -q 'too many' err || fail "expected 'too many'"
}

# Takes the number of candidates, how the advice starts, and any options.
lists() {
  count=$1
  advice=$2
  shift 2
  run 0 "$@"
  [ ! -s err ] || fail 'expected nothing on standard error'
  [ "$(grep -cE '^ *[0-9]+  [0-9]' out)" = "$count" ] || fail "expected $count candidates"
  grep -q "^$advice" out || fail "expected '$advice'"
}

# Takes the exit code, what's said of the near misses, the number of rows in all, and any options.
misses() {
  exit_code=$1
  verdict=$2
  count=$3
  shift 3
  run "$exit_code" --nights 0 "$@"
  [ ! -s err ] || fail 'expected nothing on standard error'
  grep -qxF "$verdict" out || fail "expected '$verdict'"
  [ "$(grep -cE '^ *[0-9]+  [0-9]' out)" = "$count" ] || fail "expected $count rows"
}

best='Best of 30 upcoming windows'
too_much="There's too much to compare"
first='seen 2025-01-12 22:44:00 +- 0s'

# 100,001 candidates, and then 100,000.
printf '%s\n' 'period 10m to 700d' "$first" 'seen 2026-12-08 09:34:00 +- 0s' | gives_up
printf '%s\n' 'period 10m to 700d' "$first" 'seen 2026-12-08 09:24:00 +- 0s' |
  lists 100000 "$too_much" --nights 3650

# 99,998 candidates and 2 near misses, and then one more candidate.
unchecked="There's too much to check for near misses."
printf '%s\n' 'period 10m to 700d' "$first" 'seen 2026-12-08 09:04:00 +- 0s' |
  misses 0 'Leaving out one line gives 2 near misses.' 100000 --doubt
printf '%s\n' 'period 10m to 700d' "$first" 'seen 2026-12-08 09:14:00 +- 0s' |
  misses 0 "$unchecked" 99999 --doubt

# This stretch is longer than any period. Without it, 100,000 would fit, and then 100,001.
block='quiet 2023-01-01 00:00 to 2025-01-01 00:00'
printf '%s\n' 'period 10m to 700d' "$first" 'seen 2026-12-08 09:24:00 +- 0s' "$block" |
  misses 1 'Leaving out one line gives 100,000 near misses.' 100000
printf '%s\n' 'period 10m to 700d' "$first" 'seen 2026-12-08 09:34:00 +- 0s' "$block" |
  misses 1 "$unchecked" 0

# Each shorter log is quick to solve, but 990 of them are too much work.
{
  printf '%s\n' 'period 10m to 700d' "$first" 'seen 2026-12-08 09:04:00 +- 0s'
  for _ in $(seq 990); do echo 'quiet 2025-01-12 22:45 to 2025-01-12 22:46'; done
} | misses 0 "$unchecked" 99998 --doubt

cat > twelve <<'END'
seen 2025-01-12 22:44:00 +- 1h
seen 2025-02-24 22:57:45 +- 1h
seen 2025-05-01 21:42:50 +- 1h
seen 2025-06-13 21:56:35 +- 1h
seen 2025-08-18 20:41:40 +- 1h
seen 2025-10-20 22:37:50 +- 1h
seen 2025-12-02 22:51:35 +- 1h
seen 2026-02-06 21:36:40 +- 1h
seen 2026-04-13 20:21:45 +- 1h
seen 2026-06-15 22:17:55 +- 1h
seen 2026-08-20 21:03:00 +- 1h
seen 2026-10-22 22:59:10 +- 1h
END
{ echo 'period 1h to 10d'; cat twelve; } | gives_up
printf '%s\n' 'period 1s to 10d' "$first" 'seen 2026-10-22 22:59:10 +- 0s' | gives_up

printf '%s\n' 'period 1ms to 10d' "$first" | lists 1 "$too_much"
printf '%s\n' 'period 1d to 10d' "$first" | lists 1 "$too_much" --nights 1000000000

# The first two of these six sightings leave over 150,000 possibilities.
{ echo 'period 1m to 10d'; sed -n 's/1h$/1s/p; n' twelve; } | lists 4128 "$best"

# README.md's 93,000.
printf '%s\n' 'period 10m to 100d' 'seen 2025-01-12 22:44 +- 10s' 'seen 2026-10-23 00:02 +- 5s' |
  lists 93313 "$best"

# Each has its own sharp dimmings, but her usual timing is too vague to tell any of them apart.
printf '%s\n' 'period 15m to 20m' "$first" 'seen 2025-10-20 23:31 +- 10m' \
  'seen 2026-02-06 21:40 +- 10m' 'seen 2026-12-08 09:34 +- 0s' |
  lists 22836 'Of 30 upcoming windows, none is likely'
