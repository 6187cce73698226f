# Notes

## Open questions
- A repeated start may only take the name of an end "on the same date". Is `24:00` on that date, as
  in Berlin's `quiet 2026-10-25 02:45 to 24:00 CET`? For now it is, since dates go by what's
  written, and no day is guessed. `to 00:00 CET` is refused.
- If a candidate has several predictions in a window, what is it "expected to rule out"? For now,
  each one's timing is weighed by itself and they're added up, so a candidate that two timings would
  rule out counts twice. The chance of seeing nothing is that of missing each, as if they were
  independent, and is 0 if the candidate has to dim.

## Rules that must always hold
1. Every period in a candidate puts each of my sightings within its uncertainty, at the whole cycle
   numbers that are listed beside it.
2. No period in my range that fits my log is missing from the list.
3. Time when I wasn't watching never counts against a period.
4. No candidate has a period that is outside my range, or that needs a dimming while I was watching
   and saw nothing.
5. The window that I'm sent to is still to come, I can watch in it, and none of my other windows is
   sure to leave fewer candidates. Near misses that are listed count as candidates here.
6. A line of my log is never skipped or guessed at. If it can't be read, I'm told which one.
7. In no zone is a range of two clock times taken for one time. In a `quiet` or `window` line,
   `02:00 -03` isn't a range if a space comes first and that's exactly my clock's name then.
8. A list that's printed is whole. Giving up never looks like a shorter list, or like "No period
   fits".
9. A window is only called the best if all of my upcoming windows were compared.
10. On a log of up to 1,000 lines, no run takes much over a minute or 1 GB. Whether it gives up
    doesn't depend on the machine.
11. When near misses are counted, and my only wrong line is one that may be deleted, the true period
    is in a candidate or a near miss.
12. A near miss fits every line but the one that it names. It's never listed among the candidates,
    which still fit every line.
13. Giving up never looks like fewer near misses, or none.
14. A window that I paste from the advice, just as it was printed, means that very window.
15. A stretch without its end's date is refused, or means what it does in full.
16. A log that was accepted before short names and ends without a date gives the same answer.
17. If my output can't be written in full, I'm told.
18. A prediction that says `dims` comes true.

## Other rules
- A dimming is one instant, its middle. A stretch in which she saw nothing only rules out a period
  that puts that instant inside it.
- A dimming exactly at the start or end of a quiet stretch may have been missed, so it doesn't rule
  a period out. Quiet stretches that touch or overlap count as one.
- A candidate is one numbering of the sightings with one unbroken interval of periods. So two may
  have the same cycle numbers, or overlapping periods.
- Cycles are listed in order of time, and the earliest sighting is cycle 0. Of two at the same time,
  the more precise is first. Two sightings may be of the same cycle.
- A sighting doesn't say that the rest of its night was quiet.
- The best window leaves the fewest candidates on its unluckiest outcome. Its count is of today's
  candidates, even if they then split.
- A window is judged by one outcome: no dimming in all of it, or one timing with the median
  uncertainty of her sightings. Seeing several dimmings can only leave fewer candidates.
- If windows tie, and are sure to leave just one candidate, the soonest is picked. Otherwise their
  estimates are compared to about seven digits.
- Forecasts are rounded outward to the millisecond before a window's candidates are counted.
- If no window is sure to rule out a candidate, one is picked if any might, however slim the chance.
- If no window might rule one out, she's told so, and is offered the soonest in which any may dim,
  if there is one. Of two that start together, it's the longer.
- With one candidate, the soonest window in which it may dim is picked.
- A window that has begun is cut to start now. One that's over is ignored. The clock is read to the
  second, and the chosen window is printed exactly, with seconds if it has any.
- The advice shows the first 12 predicted dimmings, rounded outward to the minute, and counts the
  rest. The list of candidates is never cut short.
- A sighting or quiet stretch in the future is refused. So is a local time that the clocks skipped,
  unless it has an offset, or that they repeated, unless an offset or a short name says which is
  meant. So is a time or length that's finer than a millisecond. A length is read to the nanosecond.
- Whether an end without a date is before its start goes by the instant, so
  `02:45 CEST to 02:15 CET` is half an hour. If it's a repeated time that may or may not be before
  the start, it's refused.
- An end without a date may be `24:00`, or have an offset. Having no `T`, one that's behind UTC
  needs a zone's name in brackets. "The start's date" is the one that's written, at any offset.
- A short name has to be the one that her clock has at that time, in the same capitals. So `CEST` in
  January is refused, and so is `UTC` in Berlin. An offset before it has to be her clock's too. A
  name such as `+03` is always read as an offset.
- The start's short name says nothing about which of a repeated end is meant.
- If the clocks went back and kept their name, as Moscow's did in 2014, a repeated time needs an
  offset even if it was pasted. Rule 6 outranks rule 14 there, since two times are printed alike.
- The one thing that may be finer than a millisecond is an end of the `period` range that's just a
  number of days, with up to seven decimal places and any zeros after them. It's read exactly.
- An offset outside -12:00 to +14:00 is refused. So is a line with a lone CR or a Unicode line break
  inside it, even in a comment.
- A name in brackets only stands in for the `T` if a `zone` line would take it. The time still comes
  from the offset, which isn't checked against that zone.
- If the clocks skip or repeat an end of her nightly hours, that night gets the shorter reading.
- If a reader such as `head` closes the pipe, the program ends with no message and exit code 141.
- The rule about offsets and ranges is for the log. `--now` takes `2027-01-07 04:30:00-05:00`.
- A near miss is listed with all of its periods, even those that a candidate has too. It's left out
  if the candidates have them all between them, at whatever cycle numbers.
- Near misses are in order of line, and then as that shorter log would list them. The same periods
  may be listed for several lines, and each row counts as a possibility.
- `Off by` is measured from the time that she wrote, without its uncertainty. Which dimming is
  nearest is decided exactly, before any rounding, and a tie is `late`.
- The uncertainty of a new timing comes from the whole log, even for a near miss.
