# Notes

## Rules that must always hold
1. A dead tap's area goes only to working neighbors on the same face, and never to one that's beyond
   `--reach`.
2. A face's total area stays exact, however many of its taps are dead.
3. Each peak, of a floor's own loads or of its totals, comes from readings that were taken at the same
   instant, and no instant had a worse one. A load case is that same instant on every floor.
4. A sample with the wrong number of values is rejected whole, and doesn't shift the next one.
5. Each tap is read from the sensor that it was piped to during that run.
6. The drift that a sensor's zeros show is never counted as load.
7. Nothing is left out of the results without a notice.
8. Exit code 0 means that no run number was skipped, that no tap both saturated and read normally in
   a run's samples, and that the table names every sensor that worked in a reduced run.
9. A run that's left out never sets the Q that loads are scaled to.
10. A blank scan changes no load: the loads are those of the log without it.
11. No wall is lost or counted twice. At every sample, but for rounding, the floors' `fx`, `fy` and
    `mz` add up to the base's, and to what they add up to without `--floors` at the same Q.
12. Saving never replaces or alters a folder that was already at OUT.
13. Being exactly on the limit for `flat` or `zero_jumped` never kills a tap. A reading of exactly
    RANGE does, since it's saturated.

## Other rules

### The log
- Run numbers start from 1 or more, and have to rise. Two runs may have the same direction, and both
  count.
- Each gap in the run numbers gets one notice, even if a run beside it is left out.
- A direction is only a label. Loads are always along the table's axes.
- Times are rounded to a microsecond, start from 0 or more, and have to rise. If one doesn't, the
  log is refused, since either of the two could be the wrong one. A rejected scan's time is ignored.
- A log is also refused for a bad SENSORS or RUN row, any scan before the SENSORS row, a sample before
  the first RUN that isn't blank, or a rejected record that seems to have swallowed a RUN row. That's
  one with a word whose letters begin with RUN, a word with DIRECTION in it, or Q as a word, in either
  case.
- A zero or a sample is rejected whole if one of its values is neither a number nor `NaN`. So is any
  record whose last row has no line ending, since it may have lost digits.

### Runs and notices
- A run is left out, with a notice, if it has fewer than 3 samples, if the log has no zero, or if a
  load or any floor's total is beyond 10^12. So `--floors`, like `--reach`, can change which runs are
  left out, and with that the Q that loads are scaled to. If no run is left, nothing is saved.
- If several of a run's dead taps can't be covered for, or a table spells several faces in two cases,
  the message is about the first in the table.
- The notice about sensors with no tap comes last, and isn't given if the log is refused.

### Numbers
- A tap may be past the limit for `flat` or `zero_jumped` by up to 0.4 millionths of it, and still work.
  `flat` goes by the rounded times.
- Positions, heights and the reach are rounded to 0.01 mm, with a tie going to the even digit, and are
  compared after that. So a reach of 0.000005 is refused, and so is a floor or a wall whose bottom and
  top round to the same height. Areas are never rounded.
- Positions and heights must be within 2,000 m of the origin along each axis.
- In an option, `inf` and anything beyond a float's range (about 10^308) aren't numbers.
- Loads and totals are rounded to six places, and a tie for a peak or the worst direction goes to the
  earliest.

### Taps and peaks
- Every tap is on a vertical wall, so there are no roof loads.
- A tap's `z` only decides who its neighbors are.
- Peaks are those that were seen, with no statistical fit.
