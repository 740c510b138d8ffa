// The drift that a sensor's zeros show is never counted as load.
import server/scenarios { CommandResult, run_command }
import ../main { example_log, expect_notices, reduce_text, see_notices, west_taps, with_inputs }

test "a zero in the middle of a run corrects the samples on both sides of it" with scenarios {
  text = """
    SENSORS 2 RANGE 500
    ZERO 0 0 0
    RUN 1 DIRECTION 0 Q 100
    SAMPLE 1 12 19
    SAMPLE 2 44 48
    ZERO 4 8 -4
    SAMPLE 6 64 70
    SAMPLE 7 22 12
    ZERO 8 0 4

    """
  stdout = """
    Worst direction for each floor, in N and N m, at a dynamic pressure of 100 Pa
    floor  direction  run       force          fx        fy          mz
        1          0    1  130.000000  130.000000  0.000000  -70.000000

    """
  with_inputs(west_taps(2, :sideways), () => {
    expect reduce_text(text) == CommandResult { stdout }
  })
}

test "a run with no zero after it is corrected by the one before, with a notice" with scenarios {
  with_inputs(log: example_log.trim_end(), () => {
    result = run_command("taps log out")
    expect_notices(result, [
      "line 22: zero rejected: the log ends in the middle of a row",
      "run 2 (direction 90) isn't between two zeros, so some of its drift may remain",
    ])
    expect result.stdout == """
      Worst direction for each floor, in N and N m, at a dynamic pressure of 100 Pa
      floor  direction  run     force         fx         fy         mz
          1         90    2  3.524769  -3.120000   1.640000   0.082000
          2          0    1  3.794733   3.600000  -1.200000  -0.060000
      Covered for 1 dead tap: see dead-taps.csv
      {see_notices}
      """
  })
}
