// A tap whose sensor may have clipped a gust gets a notice.
import server/scenarios { run_command }
import ../main { example_log, expect_notices, reduce_text, see_notices, west_taps, with_inputs }

test "a gust that saturates a sensor is covered for, with a notice" with scenarios {
  with_inputs(() => {
    result = reduce_text(example_log.replace("43  93", "43 500"))
    expect_notices(result, ["run 1 (direction 0): tap W2 saturated, so a peak may be missing"])
    expect result.stdout == """
      Worst direction for each floor, in N and N m, at a dynamic pressure of 100 Pa
      floor  direction  run     force         fx         fy         mz
          1         90    2  3.577709  -3.200000   1.600000   0.080000
          2          0    1  3.026549   3.000000  -0.400000  -0.020000
      Covered for 2 dead taps: see dead-taps.csv
      {see_notices}
      """
  })
}

test "a sensor that's broken, misses a reading or has no tap gets no notice" with scenarios {
  text = """
    SENSORS 4 RANGE 500
    ZERO 0 0 0 0 0
    RUN 1 DIRECTION 0 Q 100
    SAMPLE 1 -500 20 30 0
    SAMPLE 2 -500 50 NaN 500
    SAMPLE 3 -500 20 30 0
    ZERO 4 0 0 0 0

    """
  with_inputs(west_taps(3, :upward), text, () => {
    result = run_command("taps log out")
    expect_notices(result, [])
    expect result.stdout == """
      Worst direction for each floor, in N and N m, at a dynamic pressure of 100 Pa
      floor  direction  run       force          fx        fy        mz
          1          0    1  150.000000  150.000000  0.000000  0.000000
      Covered for 2 dead taps: see dead-taps.csv

      """
  })
}

// What a sensor with a range of 500 Pa may write.
table Reading | text: Str | kind: ReadingKind {
  calm        | "0"       | :inside
  nearly_full | "-499.99" | :inside
  missing     | "NaN"     | :missing
  top         | "500"     | :saturated
  bottom      | "-500"    | :saturated
  far_beyond  | "999999"  | :saturated
}

type ReadingKind = inside | missing | saturated

// What sensors 2, 3 and 4 read in a run's samples, and in the zero after them.
data DrawnRun { samples: [[Reading; 3]; 3], zero: [Reading; 3] }

fn values_of(readings: [Reading]) -> Text { readings.map(reading => reading.text).join(" ") }

test "a tap gets a notice just if it both saturates and reads normally in a run's samples" (
  drawn: [DrawnRun; 2],
) with scenarios {
  // Tap A always works. B and C change sensors for run 2, and one sensor has no tap in each run.
  model = west_taps(3, :upward).replace("1,2,", "1,2,2:4").replace("1,3,", "1,3,2:2")
  piped = [[("B", 2), ("C", 3)], [("B", 4), ("C", 2)]]

  var text = "SENSORS 4 RANGE 500\nZERO 0 0 0 0 0\n", notices = List<Text>()
  for at, run in drawn {
    title = "run {at + 1} (direction {at * 90})"
    text += "RUN {at + 1} DIRECTION {at * 90} Q 100\n"
    for i, sample in run.samples {
      text += "SAMPLE {4 * at + i + 1} {i % 2 * 30} {values_of(sample)}\n"
    }

    text += "ZERO {4 * at + 4} 0 {values_of(run.zero)}\n"
    for (tap, sensor) in piped[at] {
      kinds = run.samples.map(sample => sample[sensor - 2].kind)
      if kinds.has(:saturated) and kinds.has(:inside) {
        notices.push("{title}: tap {tap} saturated, so a peak may be missing")
      }
    }
  }

  with_inputs(model, text, () => { expect_notices(run_command("taps log out"), notices) })
}
