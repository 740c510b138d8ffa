# Reviews

## 2027-01-09, at c3e3243
One small bug was found, and there are some gaps for the owner to decide.

### What I tried
- 3,000 random studies against a separate model written from README.md. They mixed tubing changes,
  every kind of dead tap, bad scans, zeros inside runs, `--q`, `--stretch`, `--floors` and `--reach`.
  Every load, peak, load case, share, exit code and count of notices matched. So did the ticket's cases.
- 3,000 randomly damaged inputs, with no panic, and the example's log cut at every byte.
- The edges of the reach, areas and run numbers, 40 taps in one place, odd names and numbers, BOMs,
  CRLF, misspelled columns, and a table or a log given twice.
- Links, pipes, its own output as a log, a table replaced in use, two commands on one folder, a folder
  that fills up meanwhile, and kills. Nothing was overwritten, and OUT was never half saved.
- 16,000 taps, 20,000 runs, a million samples in one run, and a million rejected. Each took under 7 s.
  The slowest, 360 runs on 200 floors, took 25 s to write 72,000 files.

### Bug: a zero that moves by exactly the limit can kill a good tap
The table, and then the log:

    tap,face,floor,x,y,z,facing,area,sensor,changes
    A,west,1,-1,0,1,180,1,1,
    B,west,1,-1,1,1,180,1,2,

    SENSORS 2 RANGE 500
    ZERO 0 0 12.2
    RUN 1 DIRECTION 0 Q 100
    SAMPLE 1 10 67.2
    SAMPLE 2 30 122.2
    SAMPLE 3 20 87.2
    ZERO 4 0 32.2

**Right answer:** no dead tap, and a worst force of 130 N. README.md says that a tap is dead if its zero
moved by *more than* 20% of Q, and B's moved by exactly 20 Pa. The program does give that answer if
all of B's readings are 0.1 or 12.2 lower.

**What it did:** it listed B as `zero_jumped`, and gave 60 N with exit code 0. It does the same with
`--max-drift 0.29` and zeros of 0 and 29. Only a move of exactly the limit was seen to go wrong.

### For the owner to decide
The numbers are from the example unless they say otherwise. There, floor 1's worst is 3.577709 N at 90
degrees, and floor 2's is 3.794733 N at 0.

README.md's "What can still go unnoticed" doesn't list these two. Both exit with 0.
- **A tap table that's cut short.** Without its last row, floor 2 gets 3.6 N. Cut just before `2:3`,
  it also loses that tubing change, and floor 1 gets 3.2 N. Nothing says that sensors with wind on
  them have no tap.
- **A blocked tap with an occasional glitch passes for working.** I gave the two taps above the same
  wind for 2,000 samples, which makes 160 N. With B stuck at 0, it's covered for. With B stuck at 0 but
  for one reading of 30 in every 400, no stretch is flat, and the answer is 110 N with no dead tap.

This one is the open question in NOTES.md.
- **No neighbor within reach.** With `--reach 0.1`, run 2 is left out, with a notice and exit code 1,
  and floor 1 gets 3.104835 N at 0 degrees. If S2 is always `off`, nothing is saved.

In this one, the two documents disagree.
- **A blank scan before the SENSORS row** has the log refused, with exit code 2. README.md says that
  SENSORS comes first, but NOTES.md says that a misplaced blank scan is only rejected.

README.md does list these, and each gave a wrong answer with exit code 0.
- **A fan-off run.** An added run with Q 0.1 and 0.2 Pa of noise is scaled up 1,000 times. It becomes
  both floors' worst direction, with 8.944272 N on floor 1.
- **A peak that only a dead tap felt.** One `NaN`, in place of the 71 in sample 1, costs W2's gust in
  sample 3. Floor 2 gets 3.026549 N.
- **A lost last RUN row, or a log that stops after a ZERO.** Floor 1 gets 3.224903 N or 3.104835 N,
  both at 0 degrees.
- **Lost rows.** If two are lost, so that sample 2 ends with half of sample 3, floor 2 gets 2.863564 N.
  I added a sample, so that the run still had three.
- **A short blockage.** In the 160 N run, 150 Pa trapped in B for the last 499 samples gives 230 N.
- **Drift that the zeros don't show.** With no middle zero, and the last back at 0, floor 1 gets
  3.423449 N.
- **A wrong `top`.** With `--floors`, 0.4 in place of W1's 0.2 takes floor 1 from 2.683282 N to 1.697056 N.
