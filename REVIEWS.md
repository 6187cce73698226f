# Reviews

## 2027-01-08, at 64d85b5
One bug was found, and it's about time. No wrong list, window or prediction turned up. Every run
that's quoted here used `--now 2027-01-07T12:00:00Z`.

### Bug: six lines take over 12 minutes

    zone UTC
    period 15m to 20m
    seen 2025-01-12 22:44 +- 0s
    seen 2025-10-20 23:31 +- 10m
    seen 2026-02-06 21:40 +- 10m
    seen 2026-12-08 09:34 +- 0s

**The right answer** is the list, and then either advice or "There's too much to compare to pick a
window", within about a minute. NOTES.md's rule 10 promises that for any log of up to 1,000 lines,
and README.md's limits say that the work of choosing a window is counted.

**The program** printed 22,836 candidates, and then nothing more until 12 minutes and 30 seconds had
passed, on an idle machine. It never gave up, and ended with "Of 30 upcoming windows, none is likely
to tell the candidates apart" and exit code 0.

With `--nights 1` it took 30 seconds. With `period 40m to 1h` and `+- 30m` in place of `+- 10m`, it
took 76 seconds. It needs very sharp timings, like those in the owner's own cases: with `+- 1s` in
place of `+- 0s` it took 11 seconds. With `+- 5m` in place of `+- 10m` it took under one.

### For the owner to decide
These follow README.md or NOTES.md, but could hurt. The first two add quiet time without a warning,
and each lost a star's true period when it was tried.

1. **A start with an offset and an end without a date can make a day-long stretch.** In Berlin,
   `quiet 2026-12-28 20:00Z to 20:45` is 23h45m, and not 45 minutes. In New York,
   `quiet 2026-12-29T01:00Z to 23:00` is 27 hours, where her own clock's date would make it 3.
   Should such a line be refused, unless its end has an offset too?
2. **So can a repeated start that takes the end's name.** In Berlin,
   `quiet 2026-10-25 02:45 to 02:15 CET` is 23h30m, though she could well mean the half hour across
   the clock change. The advice never prints that form. Should it be refused, under rule 6?
3. **A wrong night that's pasted twice is two wrong lines.** Take `zone UTC`, `period 2.5d to 3.5d`,
   and sightings at `22:00 +- 10m` on 2026-12-20, 2026-12-26 and 2027-01-01. With
   `quiet 2026-12-23 20:00 to 02:00 UTC` twice, nothing fits and there are "0 near misses". Should
   identical lines be left out together?
4. **One very old sighting can turn an answer into exit code 3.** Eight sightings from 2026 with
   `period 30m to 10d` gave 17 candidates. Adding a true one from 1926 gave "too many
   possibilities", and the advice to check her years. From `1h` up, it gave 144 candidates.

### What was tried
- The 24 given cases, on the built program. All pass.
- 6,000 generated logs against a separate model in exact fractions, with pasted and short stretches
  around clock changes in seven zones. It compared the candidates, near misses, `Off by`, the place
  of the `-`, the best window's count and the predictions. All agree. Casablanca was left out, since
  the model's zone data was older than the program's.
- Following the advice for 150 simulated stars, and pasting each quiet night back, for 1,189 runs.
  No paste was refused, and the true period was never lost.
- About 180 odd stretches, times, lengths and nightly hours: `24:00`, leap seconds, week dates,
  names that are numbers, wrong names, and skipped or repeated times. A repeated time in Moscow in
  2014 is refused, as NOTES.md says.
- 4,000 logs of extreme years, periods and uncertainties, of which 1,431 were accepted. None
  panicked.
- A file cut short, an empty one, a link, a folder, CR LF, two logs in one, the program's own
  output, 200,000 lines, a huge `--nights`, and two years of up to 700 nights with `--doubt`.

## 2027-01-08, second review, at 4d85443
This one looked where the first didn't: the advice when no window is sure to help, failing output,
the command line, and old logs. It found two bugs, and no wrong candidate or prediction. No code has
changed, so the bug above is still open. Quoted runs used `--now 2027-01-07T12:00:00Z`.

### Bug: the night with "the best chance" may have almost none

    zone UTC
    period 48h to 50h
    seen 2026-06-26 23:01 +- 60m
    seen 2026-10-04 00:08 +- 60m

**The program** lists two candidates, and sends her out on a night when both are sure to dim, at
times that she can hardly tell apart:

    Best of 30 upcoming windows: 2027-01-08 20:00 to 2027-01-09 04:00 UTC
    No window is sure to rule out a candidate, but this one has the best chance.

    #2  dims  2027-01-08 20:46 to 2027-01-09 02:42 UTC
    #1  dims  2027-01-08 21:46 to 2027-01-09 03:42 UTC

**The right answer** is a night such as 2027-01-20, when #1 may dim and #2 can't. To measure it,
2,000 stars that fit the log were drawn, half from each candidate. Each one's night was added to the
log, and the program was run again. This is how often that ruled out a candidate:

| Night | If she times it exactly | If she's off by up to 60m |
|-|-|-|
| 2027-01-08, which was picked | 0 of 2,000 | 18 of 2,000 |
| 2027-01-20 | 540 of 2,000 | 532 of 2,000 |

NOTES.md says that this choice is an estimate. But SPEC.md asks for the window that best tells the
candidates apart, the output says "the best chance", and this is about 30 times worse.

It doesn't need so vague a timing. Take `period 12h to 14h`, sightings at `2026-07-25 00:48 +- 30m`
and `2026-08-22 02:53 +- 30m`, and `--nights 7`. It picks 2027-01-09, which helped 12 times in
2,000, over 2027-01-11, which helped about 700 times. Such misses are rare: of 1,372 generated logs
that got this advice, 17 had a night whose chance was over 25 percentage points better.

### Bug: if nothing fits, output that can't be written is lost without a word

    tmp/main examples/fast_clock.txt --now 2027-01-07T12:00:00Z > /dev/full

**The right answer** is an error, as examples/star.txt gets: "The program couldn't write its
standard output", and exit code 101. NOTES.md's rule 8 says that a list that's printed is whole.

**The program** wrote nothing to standard error and exited with 1, just as it does when all of the
near misses were written. With room for only part of the output, a list of 374 near misses was cut
off after 8,000 of its 30,595 bytes, and that was silent too.

### For the owner to decide
1. **An offset on the end alone can make a day-long stretch too.** In Tokyo,
   `quiet 2026-12-28 02:00 to 19:00Z` is 26 hours, though 19:00Z came two hours after the start. In
   one log, that dropped four of five candidates without a warning. In São Paulo, `20:00 to 23:00
   +03`, a slip for `-03`, is 21 hours. The cure that question 1 above suggests wouldn't catch
   these. Should an end without a date be refused unless it's on the same clock as its start?
2. **Windows that touch aren't joined.** Take `zone UTC`, `period 2d to 3d`, and sightings at
   `22:00 +- 10m` on 2026-12-25 and 2026-12-31. With `window 2027-01-08 20:00 to 22:00` and
   `window 2027-01-08 22:00 to 23:59`, no window is sure to help. She's sent out at 22:00, and could
   miss a dimming that's due from 21:50. As one line, that evening is sure to settle it. The ticket
   says that a stretch "joins those that it touches", but only quiet ones do. Should windows?
3. **A dimming that's certain can be printed as "may dim".** With `zone UTC`, `period 6h to 6h` and
   `seen 2027-01-06 22:10 +- 8m`, the only prediction is `may dim 2027-01-07 22:02 to 22:18`. With
   the sighting at 22:20, it's `dims`. A star that's sure to dim twice in a night gets "may dim"
   both times. Neither README.md nor NOTES.md says so. Should each certain one say "dims"?

### What was tried
- The choice among windows that aren't sure to help, against stars drawn from each candidate, on
  about 2,800 logs. That found the first bug.
- 30,000 logs with oddly written or damaged stretches, in eight zones, against a build of e464171,
  from before the ticket. The 13,221 that it accepts give the same output today.
- 500 simulated stars with up to 600 quiet nights, `--doubt`, `--nights 365` and windows of months.
  No list lost the true period, and shuffling the quicker logs' lines changed nothing. The slowest
  took 45 seconds, with four running at once. 12 gave up on the list, 29 on near misses and 25 on
  the window.
- About 110 more odd stretches and lengths: a Unicode minus, `PM`, decimal commas, `1M`, a zone in
  brackets with no offset, and names from the wrong side of a clock change.
- `--now` with fractions, far offsets and the years 0, 2500 and 9999. Repeated, unknown and missing
  arguments, a pipe as the file, a file name that isn't UTF-8, UTF-16, closed input and output, a
  full disk, and another `TZ`.
