# Notes

## Open questions
SPEC.md is a short brief, so these were decided without the owner.

- **What do the real files look like?** The brief gives no formats. The log and the tap table are
  this program's own, so a real scanner's log may need converting.
- **What makes a direction the worst?** Here it's the largest horizontal force on the floor at any
  one instant. The peaks along each axis, and in twist, are given too. They're the peaks that were
  seen, with no statistical fit.
- **Which taps are neighbors?** Here they're the nearest working taps on the face, however far away
  those are. The other choice was to give up on a run when the adjacent taps are dead too.
- **Should runs at different wind speeds be compared as measured?** Here they aren't. Loads are
  scaled to one dynamic pressure, so that a direction isn't the worst because the fan ran faster.

## Rules that must always hold
1. A dead tap's area goes only to working neighbors on the same face.
2. A face's total area stays exact, however many of its taps are dead.
3. A peak load comes from readings that were taken at the same instant, and no instant had a larger
   one.
4. A sample with the wrong number of values is rejected whole, and doesn't shift the next one.
5. Each tap is read from the sensor that it was piped to during that run.
6. A sensor's drift never shows up as load.
7. Nothing is left out of the results without my being told.
