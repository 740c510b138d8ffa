# Reviews

## 2027-01-09, at c3e3243
One small bug was found, and there are some gaps for the owner to decide.

### What I tried
- 3,000 random studies against a separate model written from README.md. They mixed tubing changes,
  every kind of dead tap, bad scans, zeros inside runs, `--q`, `--stretch`, `--floors` and `--reach`.
  Every load, peak, load case, share, exit code and count of notices matched. So did the ticket's cases.
- 3,000 randomly damaged inputs, with no panic, and the example's log cut at every byte.
- The edges of the reach, areas and run numbers, 40 taps in one place, odd names and numbers, BOMs,
  CRLF, misspelled columns, and a table or a log given twice.
- Links, pipes, its own output as a log, a table replaced in use, two commands on one folder, a folder
  that fills up meanwhile, and kills. Nothing was overwritten, and OUT was never half saved.
- 16,000 taps, 20,000 runs, a million samples in one run, and a million rejected. Each took under 7 s.
  The slowest, 360 runs on 200 floors, took 25 s to write 72,000 files.

### Bug: a zero that moves by exactly the limit can kill a good tap
The table, and then the log:

    tap,face,floor,x,y,z,facing,area,sensor,changes
    A,west,1,-1,0,1,180,1,1,
    B,west,1,-1,1,1,180,1,2,

    SENSORS 2 RANGE 500
    ZERO 0 0 12.2
    RUN 1 DIRECTION 0 Q 100
    SAMPLE 1 10 67.2
    SAMPLE 2 30 122.2
    SAMPLE 3 20 87.2
    ZERO 4 0 32.2

**Right answer:** no dead tap, and a worst force of 130 N. README.md says that a tap is dead if its zero
moved by *more than* 20% of Q, and B's moved by exactly 20 Pa. The program does give that answer if
all of B's readings are 0.1 or 12.2 lower.

**What it did:** it listed B as `zero_jumped`, and gave 60 N with exit code 0. It does the same with
`--max-drift 0.29` and zeros of 0 and 29. Only a move of exactly the limit was seen to go wrong.

### For the owner to decide
The numbers are from the example unless they say otherwise. There, floor 1's worst is 3.577709 N at 90
degrees, and floor 2's is 3.794733 N at 0.

README.md's "What can still go unnoticed" doesn't list these two. Both exit with 0.
- **A tap table that's cut short.** Without its last row, floor 2 gets 3.6 N. Cut just before `2:3`,
  it also loses that tubing change, and floor 1 gets 3.2 N. Nothing says that sensors with wind on
  them have no tap.
- **A blocked tap with an occasional glitch passes for working.** I gave the two taps above the same
  wind for 2,000 samples, which makes 160 N. With B stuck at 0, it's covered for. With B stuck at 0 but
  for one reading of 30 in every 400, no stretch is flat, and the answer is 110 N with no dead tap.

This one is the open question in NOTES.md.
- **No neighbor within reach.** With `--reach 0.1`, run 2 is left out, with a notice and exit code 1,
  and floor 1 gets 3.104835 N at 0 degrees. If S2 is always `off`, nothing is saved.

In this one, the two documents disagree.
- **A blank scan before the SENSORS row** has the log refused, with exit code 2. README.md says that
  SENSORS comes first, but NOTES.md says that a misplaced blank scan is only rejected.

README.md does list these, and each gave a wrong answer with exit code 0.
- **A fan-off run.** An added run with Q 0.1 and 0.2 Pa of noise is scaled up 1,000 times. It becomes
  both floors' worst direction, with 8.944272 N on floor 1.
- **A peak that only a dead tap felt.** One `NaN`, in place of the 71 in sample 1, costs W2's gust in
  sample 3. Floor 2 gets 3.026549 N.
- **A lost last RUN row, or a log that stops after a ZERO.** Floor 1 gets 3.224903 N or 3.104835 N,
  both at 0 degrees.
- **Lost rows.** If two are lost, so that sample 2 ends with half of sample 3, floor 2 gets 2.863564 N.
  I added a sample, so that the run still had three.
- **A short blockage.** In the 160 N run, 150 Pa trapped in B for the last 499 samples gives 230 N.
- **Drift that the zeros don't show.** With no middle zero, and the last back at 0, floor 1 gets
  3.423449 N.
- **A wrong `top`.** With `--floors`, 0.4 in place of W1's 0.2 takes floor 1 from 2.683282 N to 1.697056 N.

## 2027-01-09, second review, at abb9c07
Two small bugs were found, and there are more gaps for the owner to decide. The code is the same as
in the review above, so its findings still stand.

### What I tried
I looked where the review above didn't.
- OUT's permissions and group, umasks, OUT as the current folder, a missing parent, odd and long names,
  closed or full streams, and limits on file size and open files. Options in every position.
- Tables as spreadsheets leave them: extra, blank and repeated columns, quotes, exponents, decimal
  commas and UTF-16. Logs with other line endings, remarks, other spellings of NaN and Unix times, and
  one that came a byte at a time through a non-blocking pipe.
- The edge of `flat`, sensor noise, clipping, and the rules in NOTES.md on zeros, faces and spare sensors.
- Other large shapes: a zero after every sample, blocks of zeros, stretches of 10 and 15,000, 100,000
  sensors at one value a row, 2,048 taps repiped in each of 360 runs, and most taps off. Each took
  under 6 s, and nothing panicked.

### Bug: saving into an empty folder changes who can read it
With a umask of 022, and a group `team` that isn't your primary one:

    mkdir -m 750 results
    chgrp team results
    tmp/main example/taps.csv example/tunnel.log results

**Right answer:** `results` still belongs to `team`, or it's refused. An empty folder is allowed
(test/run.sh), and this one was set up so that only its owner and `team` could read it.

**What it did:** it exited with 0 and no notice, and `results` had mode 750 and the user's primary
group. So `team` is shut out, and everyone in the primary group can read the loads. A shared folder
of mode 2770 also came out as 750, with the primary group. I saw this by `stat`, and didn't try
reading as another user. A folder of mode 700 stays private.

### Bug: a tap that fluctuates by exactly the limit can be taken for flat
This is like the bug above about zeros, but in another rule. With that bug's table of A and B:

    SENSORS 2 RANGE 500
    ZERO 0 0 0
    RUN 1 DIRECTION 0 Q 100
    SAMPLE 1 10 64.1
    SAMPLE 2 30 62.1
    SAMPLE 3 20 62.1
    SAMPLE 4 15 64.1
    ZERO 5 0 0

**Right answer:** no dead tap, and a worst force of 92.1 N. README.md says that a tap is flat if its
RMS about a straight line is *under* 1% of Q. B's best line is level at 63.1, and its RMS is exactly
1 Pa. With B's samples 0.1 higher, the program does keep it, and gives 92.2 N.

**What it did:** it listed B as `flat`, and gave 60 N with exit code 0. Of the 500 means from 50.0 to
99.9, four went wrong. A long, real run is unlikely to land exactly on the limit.

### For the owner to decide
"The 160 N run" has A and B both at 50 + 30 sin(i pi / 10) Pa for 2,000 samples, with Q 100 and zeros
of 0. The other numbers are from the example, where floor 1 should get 3.577709 N and floor 2 3.794733 N.

Each of these gave a wrong answer with exit code 0, and isn't in "What can still go unnoticed".
- **A blocked tap on a noisy sensor passes for working.** In the 160 N run, B blocked with noise of
  +-0.9 Pa is covered for. With +-1.1 Pa it isn't, and the answer is 79.63 N. The limit falls with Q,
  so a slow run needs less noise than that.
- **A sensor that clips just short of RANGE.** With RANGE 70 and readings that stop at 69.99, the 160 N
  run gives 139.98 N, with no dead tap and no notice.
- **One bad zero.** Zeros in a row aren't averaged, as NOTES.md says. With nine good ones on each
  side of the 160 N run, and one of -10 Pa just before it, the answer is 179.945014 N. Zeros that
  all have 15 Pa of wind in them give 130 N.
- **A face name in the wrong case.** Names have to match exactly, as NOTES.md says. I put A 1 m from a
  dead B, and C 9 m from A with a quarter of its wind. `West` for A's `west` has C cover for B, and
  180 N becomes 120 N.
- **A tubing change that's never used.** Floor 1 gets 3.224903 N if the example's swap is written for
  run 20, which the log lacks, or if it has slipped into an unnamed column after `changes`.
- **Ditto marks in a column of remarks.** A lone `"` in S1's row and another in S2's make one quoted
  cell, so S2 is lost, and floor 2 gets 3.6 N. As with a table that's cut short, nothing says that a
  sensor with wind on it has no tap.

These come with a notice or an error, but cost more than a user may expect.
- **A spare sensor can turn a blank scan into a lost run.** NOTES.md says that a sensor with no tap is
  ignored. But with a fifth, unused sensor, `SAMPLE 7.5 NaN NaN NaN NaN 0` kills every tap in run 2,
  and floor 1 gets 3.104835 N at 0 degrees. With `NaN` for the 0, only that scan is lost.
- **`-nan` isn't taken for `NaN`,** though `nan` is, and C's printf can write it. One sensor that always
  gives it has every sample rejected, and nothing is saved.
- **`.` as OUT** is refused with "the path or the operation is invalid", even if it's empty. Its full
  path works, but leaves the shell in a deleted folder, where `ls` shows no results.

In this one, README.md says too little.
- **Memory** is said to grow with the samples between two zeros, but it grows with a whole run, and
  with every zero in the log. With 512 sensors, 36 runs of 5,000 samples took 27 MB. With 5,000 zeros
  after each run, they took 750 MB. One run of 180,000 samples, with a zero after every 1,000, took
  886 MB, where README.md's rule gives about 4 MB.
