# Notes

## Open questions
- **Should a reading of exactly RANGE still kill its tap?** "Being exactly on a limit never kills a tap"
  is taken to be about `flat` and `zero_jumped` (rule 16). A saturated sensor reads exactly its range,
  so that's still `out_of_range`. Otherwise a clipped gust would pass for a true peak, against rule 8.

## Rules that must always hold
1. A dead tap's area goes only to working neighbors on the same face.
2. A face's total area stays exact, however many of its taps are dead.
3. A peak load comes from readings that were taken at the same instant, and no instant had a larger
   one.
4. A sample with the wrong number of values is rejected whole, and doesn't shift the next one.
5. Each tap is read from the sensor that it was piped to during that run.
6. The drift that a sensor's zeros show is never counted as load.
7. Nothing is left out of the results without my being told.
8. Exit code 0 means that no run number was skipped, and no tap both saturated and read normally in a
   run's samples.
9. A run that's left out never sets the Q that loads are scaled to.
10. A blank scan changes no load: the loads are those of the log without it.
11. No wall is lost or counted twice. At every sample, but for rounding, the floors' `fx`, `fy` and
    `mz` add up to the base's, and to what they add up to without `--floors`.
12. Each peak of a total comes from one instant, and no instant had a worse one. A load case is that
    same instant on every floor.
13. With `--reach`, no dead tap ever takes pressure from a tap that's beyond it.
14. Exit code 0 means that the table names every sensor that worked in a reduced run.
15. Saving never replaces or alters a folder that was already at OUT.
16. Being exactly on the limit for `flat` or `zero_jumped` never kills a tap.

## Other rules
- Run numbers start from 1 or more, and have to rise. Two runs may have the same direction, and both
  count.
- A run whose number is more than one above that of the run before it gets one notice, even if either
  is left out. The log is reduced as it stands.
- A tap may be past the limit for `flat` or `zero_jumped` by up to 0.4 millionths of it, and still work.
  `flat` goes by the rounded times.
- A direction is only a label. Loads are always along the table's axes.
- Times are rounded to a microsecond, start from 0 or more, and have to rise. If one doesn't, the
  log is refused, since either of the two could be the wrong one. A rejected scan's time is ignored.
- A log is also refused for a bad SENSORS or RUN row, a sample before the first RUN that isn't blank,
  or a rejected record that seems to have swallowed a RUN row. That's one with a word whose letters
  begin with RUN, a word with DIRECTION in it, or Q as a word, in either case.
- A zero or a sample with a value that isn't a number is rejected whole.
- A misplaced blank scan is only rejected, even if its time is out of order or it's a sample before
  the first RUN. But any scan before the SENSORS row, even a blank one, has the log refused.
- There's no least Q, so a run is never left out just for having little wind.
- A last row with no line ending may have lost digits, so its record is rejected.
- Each ZERO stands alone. Several in a row aren't averaged, and a sample uses the nearest on each side.
- A sample with a zero on only one side uses that zero as it is, and its run gets a notice.
- A run is left out, with a notice, if it has fewer than 3 samples, the log has no zero, a whole face
  is dead, a dead tap has no neighbor within `--reach`, or a load or any floor's total is beyond
  10^12. If no run is left, nothing is saved.
- So `--floors` and `--reach` can change which runs are left out, and with that the Q that loads are
  scaled to. Rule 11 compares loads at the same Q.
- If several of a run's dead taps can't be covered for, its notice is about the first in the table.
- A table is refused if it ever puts two taps on one sensor, or names a sensor that the log lacks.
- A sensor that no tap is piped to adds no load, though it still needs a value in every record.
- The notice about sensors with no tap comes last, and isn't given if the log is refused.
- Positions are rounded to 0.01 mm, and must be within 2,000 m of the origin along each axis. Areas
  are never rounded. Every tap is on a vertical wall, so there are no roof loads.
- The reach is rounded like a position, with a tie going to the even digit, so 0.000005 is refused.
  As for every option, `inf` and anything beyond a float's range (about 10^308) aren't numbers.
- Tap names have to match exactly, so `W1` and `w1` are two taps.
- If a table spells several faces in two cases, its refusal names the first such pair.
- A floor's worst direction is the one with the largest horizontal force at any one instant. Peaks
  are those that were seen, with no statistical fit.
- Loads and totals are rounded to six places, and a tie for a peak or the worst direction goes to the
  earliest. Totals are added up before any rounding.
- Heights are rounded and limited like positions, and are compared after that. So a floor or a wall
  whose bottom and top round to the same height is refused.
- A tap's `z` only decides who its neighbors are, and needn't be between its `bottom` and `top`.
