// A lost RUN row is noticed, by what's left of it or by the gap in the run numbers.
import server/scenarios { read_file, run_command }
import ../main {
  example_log, expect_notices, reduce_text, refused, run_rows, see_notices, three_sensors,
  west_taps, with_inputs,
}

test "a run whose header lost its start isn't counted as the run before it" with scenarios {
  with_inputs(() => {
    expect reduce_text(example_log.replace("RUN 2 DIREC", ""))
      == refused("line 13: this record seems to run into a damaged RUN header")
  })
}

test "a log that skips a run number is reduced, with a notice" with scenarios {
  third_run = """
    RUN 3 DIRECTION 180 Q 100
    SAMPLE 9 -21 -11 -31 -1
    SAMPLE 10 -30 -25 -10 -30
    SAMPLE 11 -9 -4 -39 -9
    ZERO 12 12 12 12 12

    """
  with_inputs(() => {
    result = reduce_text(example_log.replace("RUN 2", "# RUN 2") + third_run)
    expect_notices(result, [
      "run 3 follows run 1: if a RUN row was lost, its samples count in run 1",
    ])
    expect result.stdout == """
      Worst direction for each floor, in N and N m, at a dynamic pressure of 100 Pa
      floor  direction  run     force         fx         fy         mz
          1          0    1  3.224903  -3.200000  -0.400000  -0.020000
          2          0    1  3.794733   3.600000  -1.200000  -0.060000
      {see_notices}
      """
  })
}

test "the first run may have any number" with scenarios {
  text = """
    SENSORS 3 RANGE 500
    ZERO 0 0 0 0
    RUN 41 DIRECTION 0 Q 100
    SAMPLE 1 10 20 30
    SAMPLE 2 40 50 60
    SAMPLE 3 10 20 30
    RUN 42 DIRECTION 10 Q 100
    SAMPLE 4 10 20 30
    SAMPLE 5 50 60 70
    SAMPLE 6 10 20 30
    ZERO 7 0 0 0

    """
  with_inputs(west_taps(3, :upward), text, () => {
    result = run_command("taps log out")
    expect_notices(result, [])
    expect result.stdout == """
      Worst direction for each floor, in N and N m, at a dynamic pressure of 100 Pa
      floor  direction  run       force          fx        fy        mz
          1         10   42  180.000000  180.000000  0.000000  0.000000

      """
  })
}

type Rise = Int where 1 <= it <= 3

// How far a run's number is above the one before it, and whether the run is too short to reduce.
data NextRun { rise: Rise, is_short: Bool }
type NextRuns = List<NextRun> where it.size <= 5

test "each gap in the run numbers gets one notice" (first: Rise, later: NextRuns) with scenarios {
  var text = three_sensors + run_rows(first, 0), number = Int(first), gaps = List<Text>()
  for at, run in later {
    (earlier, next) = (number, number + run.rise)
    text += run_rows(next, 10 * (at + 1), sample_count: if run.is_short { 0 } else { 3 })
    if run.rise > 1 {
      gaps.push(
        "run {next} follows run {earlier}: if a RUN row was lost, its samples count in run {earlier}"
      )
    }

    number = next
  }

  with_inputs(west_taps(3, :upward), text, () => {
    result = run_command("taps log out")
    left_out = later.count(run => run.is_short)
    notices = (read_file("out/notices.txt") else "").lines()
    expect notices.filter(notice => not notice.contains("left out")).join("\n") == gaps.join("\n")
    expect result.exit_code == if gaps.size + left_out == 0 { 0 } else { 1 }
    expect read_file("out/runs.csv")?.lines().size == 2 + later.size - left_out
  })
}
