# Notes

## Open questions
There are none.

## Rules that must always hold
1. Every period in a candidate is in my range, puts each of my sightings within its uncertainty at
   the whole cycle numbers that are listed beside it, and needs no dimming while I was watching and
   saw nothing.
2. No period in my range that fits my log is missing from the list. Time when I wasn't watching
   never counts against a period.
3. A near miss fits every line but the one that it names. It's never listed among the candidates.
4. When near misses are counted, and my only wrong line is one that may be deleted, the true period
   is in a candidate or a near miss.
5. A list that's printed is whole. Giving up never looks like fewer candidates or near misses, or
   like none. If my output can't be written in full, I'm told.
6. The window that I'm sent to is still to come, and I can watch in it. It's only called the best if
   all of my upcoming windows were compared, and none is sure to leave fewer candidates. Near misses
   that are listed count as candidates here.
7. A prediction that says `dims` comes true.
8. A line of my log is never skipped or guessed at. If it can't be read, I'm told which one. So a
   stretch without its end's date is refused, or means what it does in full.
9. In no zone is a range of two clock times taken for one time. In a `quiet` or `window` line,
   `02:00 -03` isn't a range if a space comes first and that's exactly my clock's name then.
10. A window that I paste from the advice, just as it was printed, means that very window.
11. On a log of up to 1,000 lines, no run takes much over a minute or 1 GB. Whether it gives up
    doesn't depend on the machine.

## Other rules

### Candidates and near misses
- A dimming is one instant, its middle. A quiet stretch only rules out a period that puts that
  instant strictly inside it, since a dimming at its very start or end may have been missed. Quiet
  stretches that touch or overlap count as one.
- A sighting doesn't say that the rest of its night was quiet.
- A candidate is one numbering of the sightings with one unbroken interval of periods. So two may
  have the same cycle numbers, or overlapping periods.
- The earliest sighting is cycle 0. Of two at the same time, the more precise is first. Two
  sightings may be of the same cycle.
- A near miss is listed with all of its periods, even those that a candidate has too. It's left out
  if the candidates have them all between them, at whatever cycle numbers.
- Near misses are in order of line, and then as that shorter log would list them. The same periods
  may be listed for several lines, and each row counts as a possibility.
- `Off by` leaves out the sighting's uncertainty. Which dimming is nearest is decided exactly,
  before any rounding, and a tie is `late`.

### The advice
- A window is judged by one outcome: no dimming in all of it, or one timing with the median
  uncertainty of the whole log's sightings, even for a near miss. Its count is of today's
  candidates, even if they then split.
- If no window is sure to rule out a candidate, one is picked if any might, however slim the chance.
- If a candidate has several predictions in a window, each is weighed by itself and they're added
  up, so a rival that two timings would rule out counts twice. The chance of seeing nothing is that
  of missing each, as if they were independent, and is 0 if the candidate has to dim.
- Windows' estimates are compared to about seven digits.
- The clock is read to the second, and the chosen window is printed exactly, with seconds if it has
  any. Predictions are rounded outward.
- If the clocks skip or repeat an end of her nightly hours, that night gets the shorter reading.

### Reading the log
- A sighting or quiet stretch in the future is refused. So is a local time that the clocks skipped,
  unless it has an offset, or that they repeated, unless an offset or a short name says which is
  meant.
- Whether an end without a date is before its start goes by the instant, so
  `02:45 CEST to 02:15 CET` is half an hour. If it's a repeated time that may or may not be before
  the start, it's refused.
- "The start's date" is the one that's written, at any offset. An end without a date may be `24:00`,
  which is on that date. So in Berlin, `2026-10-25 02:45 to 24:00 CET` is accepted, though
  `to 00:00 CET` is refused.
- An end without a date has no `T`, so an offset behind UTC needs a zone's name in brackets there.
- A name in brackets only stands in for the `T` if a `zone` line would take it. The time still comes
  from the offset, which isn't checked against that zone.
- A short name has to be in the same capitals as her clock's, and an offset before it has to be her
  clock's too. The start's short name says nothing about which of a repeated end is meant.
- If the clocks went back and kept their name, as Moscow's did in 2014, a repeated time needs an
  offset even if it was pasted. Rule 8 outranks rule 10 there, since two times are printed alike.
- An offset outside -12:00 to +14:00 is refused. So is a line with a lone CR or a Unicode line break
  inside it, even in a comment.
- A length is read to the nanosecond, to see whether it's whole milliseconds. An end of the `period`
  range may only be finer if it's just a number of days. Zeros may follow its seven decimal places,
  and it's read exactly.

### The command
- The rule about offsets and ranges is for the log. `--now` takes `2027-01-07 04:30:00-05:00`.
- If a reader such as `head` closes the pipe, the program ends with no message and exit code 141.
