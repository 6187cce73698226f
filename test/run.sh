#!/bin/sh
# Tests the output and exit codes of the built program, $PROGRAM. It runs in an empty folder.
set -eu
. "$(dirname "$0")/common.sh"
examples=$(dirname "$0")/../examples

expect_text() {
  grep -qF -- "$2" "$1" || { echo "expected '$2' in $1, but got: $(cat "$1")"; exit 1; }
}

to_full_disk() { "$@" > /dev/full; }

cat > star.txt <<'END'
zone UTC
period 3d to 12d
seen 2020-01-01 22:00 +- 30m
seen 2020-01-11 22:00 +- 30m
END
expect_exit 0 "$PROGRAM" star.txt
expect_text out '239/48 to 241/48  0 2'

echo 'quiet 2020-01-01 20:00 to 2020-01-02 04:00' >> star.txt
expect_exit 1 "$PROGRAM" star.txt
expect_text out 'No period in the range fits'

expect_exit 2 "$PROGRAM" missing
expect_text err 'no such file or folder'

expect_exit 0 "$PROGRAM" --help
expect_text out 'period 12h to 10d'

# The example in README.md.
expect_exit 0 "$PROGRAM" "$examples/star.txt" --now 2027-01-07T12:00:00Z
expect_text out '4  2.8672658 to 2.8673581  311041/108480 to 311051/108480  0 98 136 226'
expect_text out 'Best of 30 upcoming windows: 2027-01-19 20:00 to 2027-01-20 02:00 CET'

# Its example of near misses.
expect_exit 1 "$PROGRAM" "$examples/fast_clock.txt" --now 2027-01-07T12:00:00Z
expect_text out '2  7     0h51m late  2.8672566 to 2.8673489  324/113 to 31105/10848  0 15 - 98'

# Output that's lost is an error, though nothing fits.
expect_exit 101 to_full_disk "$PROGRAM" "$examples/fast_clock.txt" --now 2027-01-07T12:00:00Z
expect_text err "The program couldn't write its standard output."
