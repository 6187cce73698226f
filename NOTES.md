# Notes

## Open questions
- **How long does a dimming last?** The spec doesn't say, so a dimming is one instant, its middle. A
  stretch in which she saw nothing only rules out a period that puts that instant inside it.
- **What makes a window the best?** It's taken to be the one that leaves the fewest candidates on
  its unluckiest outcome, and not on average.

## Rules that must always hold
1. Every period that I'm shown puts each of my sightings within its uncertainty, at the whole cycle
   numbers that are listed beside it.
2. No period in my range that fits my log is missing from the list.
3. Time when I wasn't watching never counts against a period.
4. I'm never shown a period that's outside my range, or that needs a dimming while I was watching
   and saw nothing.
5. The window that I'm sent to is still to come, I can watch in it, and none of my other windows is
   sure to leave fewer candidates.
6. A line of my log is never skipped or guessed at. If it can't be read, I'm told which one.
