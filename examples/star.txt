# A star that was caught dimming on four nights in two years.
zone Europe/Berlin
period 1d to 10d

seen 2025-01-12 22:44 +- 10m
seen 2025-10-20 23:31 +- 15m  # through thin cloud
seen 2026-02-06 21:40 +- 10m
seen 2026-10-23 00:02 +- 5m

quiet 2025-01-13 19:30 to 2025-01-14 02:00
quiet 2025-10-24 21:00 to 2025-10-25 03:00

nightly 20:00 to 02:00
