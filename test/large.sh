#!/bin/sh
# Runs the built program, $PROGRAM, on two years of evidence that rules out very little.
set -eu
now=2027-01-07T12:00:00Z

# The sightings are 15,553 hours and 18 minutes apart, so 7 to 15,553 cycles fit between them.
cat > two.txt <<'END'
zone UTC
period 1h to 100d
seen 2025-01-12 22:44 +- 10s
seen 2026-10-23 00:02 +- 5s
END
"$PROGRAM" two.txt --now $now --nights 365 > out
grep -q '^15,547 candidates fit' out
grep -q '^Best of 365 upcoming windows' out

# One sighting, and a short look on most nights after it.
head -3 two.txt > looks.txt
for year in 2025 2026; do
  for month in 02 03 04 05 06 07 08 09 10 11 12; do
    for day in $(seq 10 28); do
      echo "quiet $year-$month-$day 21:$day to $year-$month-$day 22:05"
    done
  done
done >> looks.txt
"$PROGRAM" looks.txt --now $now > out
grep -q 'candidates fit 1 sighting and 418 quiet stretches' out
grep -q '^Best of 30 upcoming windows' out
