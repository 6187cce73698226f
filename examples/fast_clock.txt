# The third time was read from a clock that was an hour fast.
zone UTC
period 1d to 10d

seen 2025-01-12 22:44 +- 10m
seen 2025-02-24 22:58 +- 10m
seen 2025-05-01 22:43 +- 10m
seen 2025-10-20 22:38 +- 10m
seen 2026-02-06 21:37 +- 10m
seen 2026-10-22 22:59 +- 5m

window 2027-01-09 18:00 to 2027-01-10 02:00
window 2027-01-19 18:00 to 2027-01-20 02:00
