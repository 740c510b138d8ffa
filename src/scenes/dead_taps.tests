// Which taps are dead, with the usual limits and with chosen ones.
import server/scenarios { CommandResult, read_file, run_command }
import ../main {
  dead_tap_columns, example_log, example_taps, light_gusts, reduce_text, west_taps, with_inputs,
}

test "a tap that's off in two runs is listed for each, and counted once" with scenarios {
  with_inputs(example_taps.replace("0.02,4,", "0.02,4,1:off"), () => {
    expect run_command("taps log out").stdout
      .ends_with("Covered for 1 dead tap: see dead-taps.csv\n")
    expect read_file("out/dead-taps.csv") == """
      run,tap,face,sensor,fault,covered_by,area
      1,S2,south,off,off,S1,0.020000000
      2,S2,south,off,off,S1,0.020000000

      """
  })
}

test "a run with a dead face is left out, and the others are still reduced" with scenarios {
  with_inputs(() => {
    result = reduce_text(example_log.replace("SAMPLE 6 -74  86", "SAMPLE 6 -74 NaN"))
    expect result.exit_code == 1
    expect result.stderr
      == "tap-reducer: run 2 (direction 90) left out: every tap on face south is dead\n"
    expect read_file("out/floor-1/run-1.csv") is not none
    expect read_file("out/floor-1/run-2.csv") is none
  })
}

// Reduces one run at 100 Pa, in which tap B has these readings, and its zero moves by `jump`.
fn expect_b_is(fault: Str, readings: [F64], jump: F64 = 0.0, options: Str = "") {
  var text = "SENSORS 2 RANGE 500\nZERO 0 0 0\nRUN 1 DIRECTION 0 Q 100\n"
  for at, reading in readings { text += "SAMPLE {at + 1} {at % 2 * 90} {reading}\n" }
  text += "ZERO {readings.size + 1} 0 {jump}\n"

  with_inputs(west_taps(2, :upward), text, () => {
    expect run_command("{options} taps log out").exit_code == 0
    row = read_file("out/dead-taps.csv")?.lines().get(1)
    expect fault == if row is some(dead) { dead.split(',').list()[4] } else { "working" }
  })
}

// Readings with this RMS about their best straight line.
fn gusts(rms: F64) -> List<F64> { [rms, -rms, -rms, rms] }

test "a tap is flat below 1% of Q, or below --flat-below" with scenarios {
  (options, rms, fault) = each(
    ("", 1.01, "working"),
    ("", 0.99, "flat"),
    ("--flat-below 0.05", 5.01, "working"),
    ("--flat-below 0.05", 4.99, "flat"),
  )

  expect_b_is(fault, gusts(rms), options: options)
}

test "a tap that's flat by --flat-below is covered for" with scenarios {
  stdout = """
    Worst direction for each floor, in N and N m, at a dynamic pressure of 100 Pa
    floor  direction  run      force         fx        fy          mz
        1          0    1  80.000000  80.000000  0.000000  -40.000000
    Covered for 1 dead tap: see dead-taps.csv

    """
  with_inputs(west_taps(2, :sideways), light_gusts, () => {
    expect run_command("taps log out --flat-below 0.05") == CommandResult { stdout }
  })
}

test "a tap that fluctuates by exactly 1% of Q isn't flat, and one just under is" with scenarios {
  (high, low, summary) = each(
    ("64.1", "62.1", "    1          0    1  92.100000  92.100000  0.000000  -62.100000\n"),
    (
      "64.099",
      "62.101",
      "    1          0    1  60.000000  60.000000  0.000000  -30.000000\nCovered for 1 dead tap: see dead-taps.csv\n",
    ),
  )

  text = """
    SENSORS 2 RANGE 500
    ZERO 0 0 0
    RUN 1 DIRECTION 0 Q 100
    SAMPLE 1 10 {high}
    SAMPLE 2 30 {low}
    SAMPLE 3 20 {low}
    SAMPLE 4 15 {high}
    ZERO 5 0 0

    """
  stdout = """
    Worst direction for each floor, in N and N m, at a dynamic pressure of 100 Pa
    floor  direction  run      force         fx        fy          mz
    {summary}
    """
  with_inputs(west_taps(2, :sideways), text, () => {
    expect run_command("taps log out") == CommandResult { stdout }
  })
}

test "a tap is flat once it's blocked for 500 samples, or for --stretch" with scenarios {
  (options, size, fault) = each(
    ("", 503, "working"),
    ("", 504, "flat"),
    ("", 999, "flat"),
    ("", 1000, "flat"),
    ("--stretch 5", 8, "working"),
    ("--stretch 5", 9, "flat"),
    ("--stretch 5", 10, "flat"),
  )

  // The tube blocks after four samples.
  readings = gusts(90.0) + List.filled(size - 4, 0.0)
  expect_b_is(fault, readings, options: options)
}

test "a tap that's blocked for just --stretch samples is covered for in the whole run"
    with scenarios {
  text = """
    SENSORS 2 RANGE 500
    ZERO 0 0 0
    RUN 1 DIRECTION 0 Q 100
    SAMPLE 1 10 20
    SAMPLE 2 40 70
    SAMPLE 3 20 30
    SAMPLE 4 50 90
    SAMPLE 5 10 90
    SAMPLE 6 30 90
    ZERO 7 0 0

    """
  stdout = """
    Worst direction for each floor, in N and N m, at a dynamic pressure of 100 Pa
    floor  direction  run       force          fx        fy          mz
        1          0    1  100.000000  100.000000  0.000000  -50.000000
    Covered for 1 dead tap: see dead-taps.csv

    """
  with_inputs(west_taps(2, :sideways), text, () => {
    expect run_command("taps log out --stretch 3") == CommandResult { stdout }
  })
}

test "a tube that blocks in the middle of a run is found" with scenarios {
  wind = List.filled(126, gusts(90.0)).join([])
  readings = wind + List.filled(992, 150.0) + wind
  expect_b_is("flat", readings)
}

test "a zero may move by 20% of Q, or by --max-drift" with scenarios {
  (options, jump, fault) = each(
    ("", 19.99, "working"),
    ("", 20.01, "zero_jumped"),
    ("--max-drift 0.5", -49.99, "working"),
    ("--max-drift 0.5", -50.01, "zero_jumped"),
  )

  expect_b_is(fault, gusts(30.0), jump, options)
}

test "a zero that moves by exactly 20% of Q doesn't kill its tap" with scenarios {
  text = """
    SENSORS 2 RANGE 500
    ZERO 0 0 12.2
    RUN 1 DIRECTION 0 Q 100
    SAMPLE 1 10 67.2
    SAMPLE 2 30 122.2
    SAMPLE 3 20 87.2
    ZERO 4 0 32.2

    """
  stdout = """
    Worst direction for each floor, in N and N m, at a dynamic pressure of 100 Pa
    floor  direction  run       force          fx        fy           mz
        1          0    1  130.000000  130.000000  0.000000  -100.000000

    """
  with_inputs(west_taps(2, :sideways), text, () => {
    expect run_command("taps log out") == CommandResult { stdout }
  })
}

test "a zero may move by exactly --max-drift, but not by a little more" with scenarios {
  text = """
    SENSORS 3 RANGE 500
    ZERO 0 0 0 0
    RUN 1 DIRECTION 0 Q 100
    SAMPLE 1 10 57.25 20
    SAMPLE 2 30 114.5 90
    SAMPLE 3 20 81.75 40
    ZERO 4 0 29 29.001

    """
  stdout = """
    Worst direction for each floor, in N and N m, at a dynamic pressure of 100 Pa
    floor  direction  run       force          fx        fy          mz
        1          0    1  160.000000  160.000000  0.000000  -70.000000
    Covered for 1 dead tap: see dead-taps.csv

    """
  with_inputs("{west_taps(2, :sideways)}C,west,1,-1,-1,1,180,1,3,\n", text, () => {
    expect run_command("taps log out --max-drift 0.29") == CommandResult { stdout }
    expect read_file("out/dead-taps.csv")
      == "{dead_tap_columns}1,C,west,3,zero_jumped,A,1.000000000\n"
  })
}
