# Reviews

## 2027-01-08, at 64d85b5
One bug was found, and it's about time. No wrong list, window or prediction turned up. Every run
that's quoted here used `--now 2027-01-07T12:00:00Z`.

### Bug: six lines take over 12 minutes

    zone UTC
    period 15m to 20m
    seen 2025-01-12 22:44 +- 0s
    seen 2025-10-20 23:31 +- 10m
    seen 2026-02-06 21:40 +- 10m
    seen 2026-12-08 09:34 +- 0s

**The right answer** is the list, and then either advice or "There's too much to compare to pick a
window", within about a minute. NOTES.md's rule 10 promises that for any log of up to 1,000 lines,
and README.md's limits say that the work of choosing a window is counted.

**The program** printed 22,836 candidates, and then nothing more until 12 minutes and 30 seconds had
passed, on an idle machine. It never gave up, and ended with "Of 30 upcoming windows, none is likely
to tell the candidates apart" and exit code 0.

With `--nights 1` it took 30 seconds. With `period 40m to 1h` and `+- 30m` in place of `+- 10m`, it
took 76 seconds. It needs very sharp timings, like those in the owner's own cases: with `+- 1s` in
place of `+- 0s` it took 11 seconds. With `+- 5m` in place of `+- 10m` it took under one.

### For the owner to decide
These follow README.md or NOTES.md, but could hurt. The first two add quiet time without a warning,
and each lost a star's true period when it was tried.

1. **A start with an offset and an end without a date can make a day-long stretch.** In Berlin,
   `quiet 2026-12-28 20:00Z to 20:45` is 23h45m, and not 45 minutes. In New York,
   `quiet 2026-12-29T01:00Z to 23:00` is 27 hours, where her own clock's date would make it 3.
   Should such a line be refused, unless its end has an offset too?
2. **So can a repeated start that takes the end's name.** In Berlin,
   `quiet 2026-10-25 02:45 to 02:15 CET` is 23h30m, though she could well mean the half hour across
   the clock change. The advice never prints that form. Should it be refused, under rule 6?
3. **A wrong night that's pasted twice is two wrong lines.** Take `zone UTC`, `period 2.5d to 3.5d`,
   and sightings at `22:00 +- 10m` on 2026-12-20, 2026-12-26 and 2027-01-01. With
   `quiet 2026-12-23 20:00 to 02:00 UTC` twice, nothing fits and there are "0 near misses". Should
   identical lines be left out together?
4. **One very old sighting can turn an answer into exit code 3.** Eight sightings from 2026 with
   `period 30m to 10d` gave 17 candidates. Adding a true one from 1926 gave "too many
   possibilities", and the advice to check her years. From `1h` up, it gave 144 candidates.

### What was tried
- The 24 given cases, on the built program. All pass.
- 6,000 generated logs against a separate model in exact fractions, with pasted and short stretches
  around clock changes in seven zones. It compared the candidates, near misses, `Off by`, the place
  of the `-`, the best window's count and the predictions. All agree. Casablanca was left out, since
  the model's zone data was older than the program's.
- Following the advice for 150 simulated stars, and pasting each quiet night back, for 1,189 runs.
  No paste was refused, and the true period was never lost.
- About 180 odd stretches, times, lengths and nightly hours: `24:00`, leap seconds, week dates,
  names that are numbers, wrong names, and skipped or repeated times. A repeated time in Moscow in
  2014 is refused, as NOTES.md says.
- 4,000 logs of extreme years, periods and uncertainties, of which 1,431 were accepted. None
  panicked.
- A file cut short, an empty one, a link, a folder, CR LF, two logs in one, the program's own
  output, 200,000 lines, a huge `--nights`, and two years of up to 700 nights with `--doubt`.
