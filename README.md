# Periods That Fit the Eclipses

You've caught a star dimming on a few nights, and want to know its period, but you don't know how
many cycles went by in between. The `eclipses` command reads a log of what you saw, and lists every
period that fits it. It then picks the upcoming night that best tells those periods apart.

## A first run
Write down when you saw the star dim, when you watched and saw nothing, and which periods are
plausible. This log is examples/star.txt:

```
# A star that was caught dimming on four nights in two years.
zone Europe/Berlin
period 1d to 10d

seen 2025-01-12 22:44 +- 10m
seen 2025-10-20 23:31 +- 15m  # through thin cloud
seen 2026-02-06 21:40 +- 10m
seen 2026-10-23 00:02 +- 5m

quiet 2025-01-13 19:30 to 2025-01-14 02:00
quiet 2025-10-24 21:00 to 2025-10-25 03:00

nightly 20:00 to 02:00
```

Build the program, and run it on the log. `--now` fixes the date, so that you get the answer below.
Leave it out for a log of your own.

    stet build -o tmp/eclipses
    tmp/eclipses examples/star.txt --now 2027-01-07T12:00:00Z

```
5 candidates fit 4 sightings and 2 quiet stretches.

#  Period in days          Exactly                         Cycle of each sighting
1  1.1469063 to 1.1469433  311041/271200 to 311051/271200  0 245 340 565
2  1.4336329 to 1.4336791  311041/216960 to 311051/216960  0 196 272 452
3  1.9115105 to 1.9115721  311041/162720 to 311051/162720  0 147 204 339
4  2.8672658 to 2.8673581  311041/108480 to 311051/108480  0 98 136 226
5  5.7345317 to 5.7347161  311041/54240 to 311051/54240    0 49 68 113

Best of 30 upcoming windows: 2027-01-19 20:00 to 2027-01-20 02:00 CET
Whether you see no dimming or time one to +- 10m, at most 3 of these 5 will be left.

#2  dims  2027-01-19 20:11 to 20:26 CET
#4  dims  2027-01-19 20:11 to 20:26 CET
No dimming for #1, #3, #5.
```

Each row is a *candidate*: an interval of periods that fit, with the cycle that each sighting would
be, in order of time. The fractions are in days too, and include both ends. The decimals are rounded
outward.

Below the list is the advice. It names a *window*, which is a time when you can watch, and says what
each candidate predicts for it. Here, a dimming on 19 January would leave #2 and #4, and seeing
nothing would leave the other three.

After you've watched, add what happened to the log and run the program again. A candidate that's
left may split into several, so the new list can be longer.

The period is taken to be constant, and your times are used as they are. The Earth's orbit shifts a
star's timings by up to 8.3 minutes, so correct for that or allow for it in your uncertainties. The
program knows nothing of daylight, the weather or when the star is up.

## Writing the log
The `zone` line comes first, and the rest may be in any order. `#` starts a comment.

| Line | Meaning |
|-|-|
| `zone Europe/Berlin` | The clock that times are read and printed in. It may be `UTC`. |
| `period 12h to 10d` | The range of plausible periods. |
| `seen 2026-03-04 21:30 +- 10m` | The middle of a dimming, and its uncertainty. You need at least one. |
| `quiet 2026-03-05 20:00 to 2026-03-06 02:00` | You watched all this time, and saw nothing. |
| `quiet 2026-03-07 22:00 to 02:00 CET` | The same, without the end's date, and with your clock's short name. |
| `nightly 21:00 to 02:30` | When you can watch each night. |
| `window 2027-02-01 19:00 to 2027-02-02 06:00` | Another time when you can watch. |

With no `nightly` or `window` line, the program takes you to be free from 20:00 to 04:00 each night.
`window` lines that touch or overlap are separate choices, and aren't joined.

A time may have seconds, and an offset such as `Z` or `+01:00`. One that's behind UTC looks like a
range, so in every zone it needs a `T`, as in `2026-03-04T01:00-02:00`, or a zone's name, as in
`2026-03-04 01:00-02:00[America/Noronha]`. A length looks like `90s`, `1h30m` or `2.5d`. Times and
lengths have to be whole milliseconds, except that a `period` line takes days with up to seven
decimal places, as they're printed: `period 2.8672658d to 2.8673581d`.

### Pasting a window
You can paste a window from the advice after `quiet` or `window`, just as it was printed:

    quiet 2027-01-19 20:00 to 2027-01-20 02:00 CET
    quiet 2027-01-19 20:00 to 23:00 CET
    window 2027-10-31 02:45 CEST to 02:15 CET

In those two kinds of line, either time may be followed by the short name that your clock has at
that time, even one such as `-03`. If the clocks showed a time twice, the name says which you mean,
and a start with no name or offset takes the end's name. Any other name is refused.

The end may be just a time of day. It's on the start's date, or on the next if that would put it
before the start. So that this can't add a day by mistake, the line is refused unless:
- Both times are on your clock, or both have the same written offset. A time is on your clock if it
  has no offset, or the one that your clock has at that moment.
- A repeated start that takes the end's name has the end on its own date.

## Options and exit codes
| Argument | Meaning |
|-|-|
| `-` in place of a file | Read the log from standard input. |
| `--nights N` | Look N nights ahead, in place of 30. |
| `--now TIME` | Plan from that time, in place of the present. |
| `--doubt` | Look for a wrong line, even if some periods fit. |

The program exits with 0 if some period fits, with 1 if none does, with 2 for a mistake in the log
or the command line, and with 3 if there are too many possibilities. If its output couldn't all be
written, it says so and exits with 101.

## Reading the advice
A prediction says `dims` if every period and starting time of that candidate puts a dimming within
its times, before they're rounded to the minute, and strictly inside the window. Otherwise it says
`may dim`, even if one of two predictions has to come true. The first 12 predictions are printed,
and the rest are counted.

The windows on offer are your next nights and the `window` lines that aren't over. One that has
begun is cut to start now. They're preferred in this order:
1. The best windows are those that are sure to leave the fewest candidates, whatever you see.
2. If that's just one candidate, the soonest of them in which a dimming may come is picked.
3. Otherwise, it's the one that's expected to rule out most by a timing, and then the soonest. If no
   window is sure to rule out a candidate, seeing nothing is weighed too.

That last step takes every candidate as equally likely, and each predicted dimming as equally likely
at any moment of its span, including any part outside the window. So "the best chance" is only an
estimate.

If no window is likely to tell the candidates apart, you're offered the soonest in which any may
dim, since another timing may still narrow them. Of two that start together, it's the longer.

## Finding a wrong line
One wrong line can lose the true period. So if nothing fits, the program leaves out each `seen` or
`quiet` line in turn, apart from your only sighting. A candidate of that shorter log is a *near
miss*, unless the whole log's candidates have all of its periods. This log is
examples/fast_clock.txt:

```
# The third time was read from a clock that was an hour fast.
zone UTC
period 1d to 10d

seen 2025-01-12 22:44 +- 10m
seen 2025-02-24 22:58 +- 10m
seen 2025-05-01 22:43 +- 10m
seen 2025-10-20 22:38 +- 10m
seen 2026-02-06 21:37 +- 10m
seen 2026-10-22 22:59 +- 5m

window 2027-01-09 18:00 to 2027-01-10 02:00
window 2027-01-19 18:00 to 2027-01-20 02:00
```

    tmp/eclipses examples/fast_clock.txt --now 2027-01-07T12:00:00Z

```
No period in the range fits 6 sightings and 0 quiet stretches.
Look for a mistyped time, or widen the range or the uncertainties.

Leaving out one line gives 2 near misses.

#  Line  Off by      Period in days          Exactly                 Cycle of each sighting
1  7     0h51m late  1.4336283 to 1.4336745  162/113 to 31105/21696  0 30 - 196 272 452
2  7     0h51m late  2.8672566 to 2.8673489  324/113 to 31105/10848  0 15 - 98 136 226

Best of 2 upcoming windows: 2027-01-09 18:00 to 2027-01-10 02:00 UTC
Whether you see no dimming or time one to +- 10m, at most 1 of these 2 will be left.

#1  dims  2027-01-09 19:17 to 19:32 UTC
No dimming for #2.
```

`Line` is the line that was left out. If it's a sighting, its cycle is `-`, and `Off by` is how far
the time that you wrote is from the nearest at which that near miss may dim, rounded down to the
minute. `late` means that yours is after it. The advice treats near misses as more candidates, and
calls them all possibilities, so that your next night can show which line is wrong.

A wrong line can also leave a believable list, so `--doubt` looks for near misses even if some
periods fit. They never change the exit code.

Only one line is left out at a time, so two wrong lines can still lose the period. So can a wrong
`period` or `zone` line. A wrong line that's written twice is two wrong lines.

## Limits
The program gives up on a job that's too large. It counts its work and doesn't time it, so it gives
up on the same logs on every machine.

- Up to 100,000 candidates are listed. If more fit, or finding them is too much work, it prints no
  list and exits with 3. Check your years, raise the shortest period or tighten the uncertainties.
  Sightings are taken in order of time, so a long gap between the first two can be too much work
  even if later ones would leave few candidates.
- If candidates and near misses together pass 100,000, or finding the near misses is too much work,
  you get `There's too much to check for near misses.` in place of all of them. Any advice is then
  for the candidates alone.
- If choosing a window is too much work, you get the whole list, a line that says so, and the usual
  exit code. Raise the shortest period, or offer fewer windows.

Two sightings two years apart, with periods from an hour up, give 15,000 candidates in under a
second. From 10 minutes up, they give 93,000, and choosing among 30 nights takes about 7 seconds.
Finding the one wrong sighting of 40, with 900 quiet lines and `period 12h to 10d`, takes under a
second. The costliest logs that were tried took under 900 MB. They took under 30 seconds on the same
machine, and about a minute on a slower one.

## What's proved
The compiler has proved these for every period and starting time that is a fraction. They hold
whenever the program gets as far as an answer, and they stop short of the text that's printed.
Overflow is checked at run time.

**The output**
- If the system reports that any of the answer couldn't be written, you get a message and exit code
  101, whether or not a period fits.

**The log**
- If a log is accepted, every line is read and kept, wherever it stands. No sighting, quiet moment
  or listed window is made up.
- If what each line says is true of the star, its period is listed, whatever the star did while you
  weren't watching. A `quiet` line is true if the star didn't dim in it, even at either end.
- When a time is looked up by a short name, the answer is a moment at which your clock shows that
  time and has that name. That leaves out the years 0 and 9999, and a name such as `+03`, which is
  read as an offset.
- If both ends of a stretch would be accepted as a sighting's time, they mean the same times here.

**The candidates**
- Every period of every candidate is in your range, puts each sighting within its uncertainty at the
  listed cycle number, and has no dimming inside a quiet stretch. One starting time does all of that
  at once.
- Every period that fits in that way is in a candidate with those cycle numbers.
- The candidates are in order of their shortest periods, and there are at most 100,000.
- If the search gives up, the exit code is 3, and neither a list nor "No period fits" is written.

**The near misses,** if they're counted
- If your only wrong line is a `seen` or `quiet` line, and isn't your only sighting, the true period
  is in a candidate, or in a near miss that names that line.
- Every period of a near miss is in your range, and fits all of your other `seen` and `quiet` lines
  with one starting time. At least one of its periods is in no candidate.
- Every period that fits a shorter log is in a candidate, or in a near miss that names that line and
  has those cycle numbers.
- With the candidates, there are at most 100,000.
- They're looked for whenever nothing fits, and don't change the exit code. If that gives up, no
  count or table of them is written.

**The predictions,** if the star fits your log at a candidate's cycle numbers and periods, or fits a
near miss's shorter log in that way
- "No dimming" for that candidate means that it won't dim in the window, even at either end.
- "dims" means that it will dim within that prediction's times, and strictly inside the window.
- "may dim" is only said if some period and starting time of that candidate wouldn't do so.
- Each of its dimmings in the window is within the times of one of its predictions.

**The window,** unless choosing is too much work, in which case none is named. Near misses that were
listed are treated as candidates here. A window's count is the 3 in "at most 3 of these 5 will be
left".
- The windows on offer are what's still to come of those that you listed, and of the next nights.
  None of them is left out.
- A night starts and ends when your clock shows your nightly hours. That leaves out a time that the
  clocks skip, and the years 0 and 9999.
- The chosen window is one of those on offer. Seeing nothing in it, or timing a dimming at any
  millisecond of it to the stated uncertainty, leaves no more of the listed candidates than its
  count.
- No other window has a lower count, and one is chosen if any count is below the number of
  candidates.
- If none is chosen, the predictions give no way to tell the candidates apart. In each window,
  either all or none of them let you see nothing, and a timing that's predicted for one suits them
  all, to within your usual uncertainty.
- Of the windows that have a count of one and a predicted dimming, the soonest is chosen.
- If none is chosen as the best, you're offered the soonest that has a predicted dimming, if any
  has. Of two that start together, it's the longer.

## What's only tested
**Reading the log.** Working out what a line says is only tested, apart from the two points about
times above. That includes matching each short name to its time, finding the date of an end that has
none, and refusing a time that the clocks skipped or repeated. So is cutting the text into lines,
accepting a good log and naming the right line of a bad one. The tests use generated logs in any
order and style, and damaged ones.

**Pasting a window.** The tests paste windows back around every zone's clock changes in 2026 and
2027, and at generated times. They compare an end without its date with writing it in full, at every
quarter of an hour around the changes in three zones. They also check that such a stretch is refused
or adds no time to what you watched, with each end written in five ways, in four zones.

**Near misses.** Their order, the place of the `-`, following `--doubt` and the line that says
there's too much to check are only tested. The rows are compared with deleting each line by hand,
and `Off by` with asking the solver whether a dimming could be nearer. test/wrong_line.py finds the
wrong sighting in 30 logs of 942 lines.

**Predictions and counts.** The tests check that predicted times are as narrow as they can be, by
narrowing the candidate at each end. They check that a window's count isn't too high, by solving
again after each possible outcome. A count comes from times that are rounded outward, so it may
include a candidate that misses by less than a millisecond.

**Choosing a window.** Which window is expected to rule out most is tested by trying every moment of
each prediction, and the uncertainty of a new timing is tested on examples. Finding today's date,
following `--now` and `--nights`, and only dropping a night if the clocks leave none of it are
tested too. Nights are compared with reading the clock every quarter of an hour around its changes.

**Printing.** The text is tested on examples, and by reading it back for simulated stars and
generated windows. That covers the order of a row's cycle numbers, picking the first 12 predictions,
and putting each prediction or "No dimming" beside the right number.

**The limits.** When the program gives up, and the time and memory that it takes, are only tested.
test/limits.sh runs logs on either side of the limits. slow/runaway.py, which is run by hand, scales
up 50 kinds of log until the program gives up, and checks each run's time and memory.

To check the proofs and run the tests, use `stet prove` and `stet test --scripts`.
