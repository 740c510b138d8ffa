// With --reach, no dead tap takes pressure from a tap that's beyond it.
import server/scenarios { CommandResult, read_file, run_command }
import ../main {
  dead_tap_columns, expect_notices, on_floors, refused, run_rows, see_notices, three_sensors,
  west_taps, with_inputs,
}

// B is blocked. A is 2 m from it, C is 3 m away in the corner's suction, and D is 3.5 m away.
const near_a_corner = """
  tap,face,floor,x,y,z,facing,area,sensor,changes
  A,west,1,-10,-2,5,180,10,1,
  B,west,1,-10,0,5,180,10,2,
  C,west,1,-10,3,5,180,10,3,
  D,west,1,-10,-3.5,5,180,10,4,

  """

const corner_log = """
  SENSORS 4 RANGE 500
  ZERO 0 0 0 0 0
  RUN 1 DIRECTION 0 Q 100
  SAMPLE 1 60 0 -40 50
  SAMPLE 2 80 0 -120 70
  SAMPLE 3 50 0 -10 20
  ZERO 4 0 0 0 0

  """

test "however long the reach is, it adds no neighbor" with scenarios {
  // The last three are too long to square in an Int, or to hold in Meters.
  option = each("", "--reach 3", "--reach 10000", "--reach 9e13", "--reach 1e14", "--reach 1e308")
  with_inputs(near_a_corner, corner_log, () => {
    result = run_command("taps log out {option}")
    expect_notices(result, [])
    expect result.stdout == """
      Worst direction for each floor, in N and N m, at a dynamic pressure of 100 Pa
      floor  direction  run       force          fx        fy           mz
          1          0    1  900.000000  900.000000  0.000000  4150.000000
      Covered for 1 dead tap: see dead-taps.csv

      """
    expect read_file("out/dead-taps.csv")
      == "{dead_tap_columns}1,B,west,2,flat,A,6.000000000\n1,B,west,2,flat,C,4.000000000\n"
  })
}

test "a tap that's beyond --reach takes none of a dead tap's area" with scenarios {
  meters = each("2", "2.5", "2.99999")
  with_inputs(near_a_corner, corner_log, () => {
    result = run_command("taps log out --reach {meters}")
    expect_notices(result, [])
    expect result.stdout == """
      Worst direction for each floor, in N and N m, at a dynamic pressure of 100 Pa
      floor  direction  run        force           fx        fy           mz
          1          0    1  1300.000000  1300.000000  0.000000  4150.000000
      Covered for 1 dead tap: see dead-taps.csv

      """
    expect read_file("out/dead-taps.csv") == "{dead_tap_columns}1,B,west,2,flat,A,10.000000000\n"
  })
}

test "the reach applies to every kind of dead tap" with scenarios {
  (before, after, cells) = each(
    ("10,2,", "10,off,", "off,off"),
    ("80 0", "80 NaN", "2,out_of_range"),
    (
      "0 -120 70\nSAMPLE 3 50 0 -10 20\nZERO 4 0 0",
      "40 -120 70\nSAMPLE 3 50 0 -10 20\nZERO 4 0 30",
      "2,zero_jumped",
    ),
  )

  with_inputs(near_a_corner.replace(before, after), corner_log.replace(before, after), () => {
    expect_notices(run_command("taps log out --reach 2.5"), [])
    expect read_file("out/dead-taps.csv") == "{dead_tap_columns}1,B,west,{cells},A,10.000000000\n"
  })
}

test "the reach is rounded like a position, and a tap that's exactly at it is within it"
    with scenarios {
  // Far is exactly 0.3 m from Dead.
  table = """
    tap,face,floor,x,y,z,facing,area,sensor,changes
    Dead,south,1,0.1,-0.1,0.1,270,0.011,off,
    Near,south,1,-0.15,-0.1,0.1,270,0.01,1,
    Far,south,2,0.2,-0.3,0.3,270,0.01,2,
    Side,east,1,0.12,-0.08,0.1,0,0.01,3,

    """
  text = """
    SENSORS 3 RANGE 500
    ZERO 0 0 0 0
    RUN 1 DIRECTION 90 Q 100
    SAMPLE 1 50 20 -10
    SAMPLE 2 100 -100 -40
    SAMPLE 3 30 60 -20
    ZERO 4 0 0 0

    """
  with_inputs(table, text, () => {
    at_far = run_command("taps log out --reach 0.299996")
    expect_notices(at_far, [])
    expect at_far.stdout == """
      Worst direction for each floor, in N and N m, at a dynamic pressure of 100 Pa
      floor  direction  run     force        fx         fy         mz
          1         90    1  1.170470  0.400000   1.100000  -0.108000
          2         90    1  1.000000  0.000000  -1.000000  -0.200000
      Covered for 1 dead tap: see dead-taps.csv

      """

    stdout = """
      Worst direction for each floor, in N and N m, at a dynamic pressure of 100 Pa
      floor  direction  run     force        fx         fy         mz
          1         90    1  2.137756  0.400000   2.100000  -0.008000
          2         90    1  1.000000  0.000000  -1.000000  -0.200000
      Covered for 1 dead tap: see dead-taps.csv

      """
    expect run_command("taps log short --reach 0.29999") == CommandResult { stdout }
  })
}

test "the reach applies in every run, and on real floors" with scenarios {
  table = """
    tap,face,floor,x,y,z,facing,area,sensor,changes,bottom,top
    L,west,1,-5,-3,2,180,14,1,,0,4
    M,west,1,-5,0,2,180,14,2,2:5,0,4
    R,west,1,-5,4,2,180,14,3,2:off,0,4
    Up,west,2,-5,0,6.5,180,40,4,,4,8

    """
  text = """
    SENSORS 5 RANGE 500
    ZERO 0 0 0 0 0 0
    RUN 1 DIRECTION 0 Q 100
    SAMPLE 1 70 0 35 10 0
    SAMPLE 2 100 0 60 90 0
    SAMPLE 3 40 0 20 30 0
    ZERO 4 0 0 0 0 0
    RUN 2 DIRECTION 30 Q 100
    SAMPLE 5 20 0 0 50 10
    SAMPLE 6 -30 0 0 150 40
    SAMPLE 7 10 0 0 20 -20
    ZERO 8 0 0 0 0 0

    """
  with_inputs(table, text, "floor,bottom,top\n1,0,2\n2,2,8\n", () => {
    result = run_command("{on_floors} --reach 4.2")
    expect_notices(result, [])
    expect result.stdout == """
      Worst direction for each floor, in N and N m, at a dynamic pressure of 100 Pa
      floor  direction  run        force           fx        fy            mz
          1          0    1  1700.000000  1700.000000  0.000000    420.000000
          2         30    2  6350.000000  6350.000000  0.000000  -1750.000000
      Worst direction at the base
        peak  direction  run         value
       force          0    1   7000.000000
      fx_max          0    1   7000.000000
      fx_min         30    2    380.000000
      fy_max          0    1      0.000000
      fy_min          0    1      0.000000
      mz_max         30    2   1540.000000
      mz_min         30    2  -3500.000000
      moment         30    2  37400.000000
      mx_max          0    1      0.000000
      mx_min          0    1      0.000000
      my_max         30    2  37400.000000
      my_min         30    2   3960.000000
      Covered for 2 dead taps: see dead-taps.csv

      """
  })
}

test "a run with a dead tap that nothing reaches is left out, and doesn't set the Q"
    with scenarios {
  // The taps are 1 m apart, and B is only off in run 1.
  table = west_taps(3, :upward).replace("1,2,", "1,off,2:2")
  with_inputs(table, three_sensors + run_rows(1, 0, q: 50) + run_rows(2, 10), () => {
    result = run_command("taps log out --reach 0.99999")
    expect_notices(result, [
      "run 1 (direction 0) left out: tap B is dead, and no working tap on its face is within reach",
    ])
    expect read_file("out/runs.csv")
      == "run,direction,q,scaled_to_q,samples,dead_taps\n2,0,100,100,3,0\n"
    expect read_file("out/dead-taps.csv") == dead_tap_columns
    expect read_file("out/floor-1/run-1.csv") is none
  })
}

test "the worst direction never comes from a run that the reach leaves out" with scenarios {
  text = """
    SENSORS 2 RANGE 500
    ZERO 0 0 0
    RUN 1 DIRECTION 0 Q 50
    SAMPLE 1 10 0
    SAMPLE 2 90 0
    SAMPLE 3 20 0
    ZERO 4 0 0
    RUN 2 DIRECTION 10 Q 100
    SAMPLE 5 10 20
    SAMPLE 6 50 60
    SAMPLE 7 10 20
    ZERO 8 0 0

    """
  with_inputs(west_taps(2, :sideways).replace("1,2,", "1,off,2:2"), text, () => {
    result = run_command("taps log out --reach 0.5")
    expect_notices(result, [
      "run 1 (direction 0) left out: tap B is dead, and no working tap on its face is within reach",
    ])
    expect result.stdout == """
      Worst direction for each floor, in N and N m, at a dynamic pressure of 100 Pa
      floor  direction  run       force          fx        fy          mz
          1         10    2  110.000000  110.000000  0.000000  -60.000000
      {see_notices}
      """
  })
}

test "if the reach leaves no run, nothing is saved" with scenarios {
  meters = each("1.99999", "0.000006")
  with_inputs(near_a_corner, corner_log, () => {
    stderr = """
      tap-reducer: run 1 (direction 0) left out: tap B is dead, and no working tap on its face is within reach
      tap-reducer: the log has no run that could be reduced

      """
    expect run_command("taps log out --reach {meters}") == CommandResult { exit_code: 2, stderr }
    expect read_file("out/notices.txt") is none
  })
}

test "a reach that isn't a number above 0 is refused by name, and nothing is saved" with scenarios {
  not_above_0 = "--reach: must be above 0, to the nearest 0.01 mm (see --help)"
  no_number = "--reach has to be a number, such as 0.5 or 1e-8 (see --help)"
  with_inputs(near_a_corner, corner_log, () => {
    for meters in ["0", "-0", "-2.5", "-1e300", "0.000004", "0.000005", "1e-300"] {
      expect run_command("taps log out --reach {meters}") == refused(not_above_0)
    }

    for meters in ["far", "2.5m", "NaN", "inf", ""] {
      expect run_command("taps log out --reach={meters}") == refused(no_number)
    }

    expect read_file("out/notices.txt") is none and read_file("out/floor-1/run-1.csv") is none
  })
}

test "the help describes --reach" with scenarios {
  with_inputs(() => {
    expect run_command("--help").stdout.contains("--reach METERS     a dead tap's neighbors")
  })
}
