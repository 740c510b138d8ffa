# Notes

## Open questions
SPEC.md is a short brief, so these were decided without the owner.

- **What do the real files look like?** The brief gives no formats. The log and the tap table are
  this program's own, so a real scanner's log may need converting.
- **What makes a direction the worst?** Here it's the largest horizontal force on the floor at any
  one instant. The peaks along each axis, and in twist, are given too. They're the peaks that were
  seen, with no statistical fit.
- **Which taps are neighbors?** Here they're the nearest working taps on the face, however far away
  those are. The other choice was to give up on a run when the adjacent taps are dead too.
- **Should runs at different wind speeds be compared as measured?** Here they aren't. Loads are
  scaled to one dynamic pressure, so that a direction isn't the worst because the fan ran faster.

These can give a wrong load or direction with exit code 0:

- **Does the scanner sample at a fixed rate, and wrap at a fixed width?** Here neither is assumed.
  So if lost rows leave a sample with exactly the right number of values, some of them from a later
  sample, it's taken for one instant. With a fixed rate, the gap in time would give it away.
- **Can the log end with a marker?** Here it has none. So a log that stops just after a ZERO looks
  complete, and the worst direction is chosen from the runs that it has.
- **How short a blockage has to be caught?** Here it's 500 samples, or the whole of a shorter run.
  The pressure that a shorter one traps counts as load. A lower `--stretch` catches it, but may
  take a lull for a blockage.

These give up more than they might have to:

- **Should one time that's out of order cost the whole log?** Here it does. The other choice is to
  reject both of the scans that disagree.

## Rules that must always hold
1. A dead tap's area goes only to working neighbors on the same face.
2. A face's total area stays exact, however many of its taps are dead.
3. A peak load comes from readings that were taken at the same instant, and no instant had a larger
   one.
4. A sample with the wrong number of values is rejected whole, and doesn't shift the next one.
5. Each tap is read from the sensor that it was piped to during that run.
6. The drift that a sensor's zeros show is never counted as load.
7. Nothing is left out of the results without my being told.
8. Exit code 0 means that no run number was skipped, and no tap both saturated and read normally in a
   run's samples.
9. A run that's left out never sets the Q that loads are scaled to.
10. A blank scan changes no load: the loads are those of the log without it.

## Other rules
- Run numbers start from 1 or more, and have to rise. Two runs may have the same direction, and both
  count.
- A run whose number is more than one above that of the run before it gets one notice, even if either
  is left out. The log is reduced as it stands.
- A direction is only a label. Loads are always along the table's axes.
- Times are rounded to a microsecond, start from 0 or more, and have to rise. If one doesn't, the
  log is refused, since either of the two could be the wrong one.
- A log is also refused for a bad SENSORS or RUN row, a sample before the first RUN, or a rejected
  record that seems to have swallowed a RUN row. That's one with a word whose letters begin with
  RUN, a word with DIRECTION in it, or Q as a word, in either case.
- A zero or a sample with a value that isn't a number is rejected whole.
- A blank scan is only rejected, even if its time is out of order or it comes before the first RUN.
- A last row with no line ending may have lost digits, so its record is rejected.
- Each ZERO stands alone. Several in a row aren't averaged, and a sample uses the nearest on each side.
- A sample with a zero on only one side uses that zero as it is, and its run gets a notice.
- A run is left out, with a notice, if it has fewer than 3 samples, the log has no zero, a whole face
  is dead, or a load is beyond 10^12. If no run is left, nothing is saved.
- A table is refused if it ever puts two taps on one sensor, or names a sensor that the log lacks.
- A sensor that no tap is piped to is ignored, though it still needs a value in every record.
- Positions are rounded to 0.01 mm, and must be within 2,000 m of the origin along each axis. Areas
  are never rounded. Every tap is on a vertical wall, so there are no roof loads.
- Face names have to match exactly, so `North` and `north` are two faces.
- Loads are rounded to six places, and a tie for a peak or the worst direction goes to the earliest.
