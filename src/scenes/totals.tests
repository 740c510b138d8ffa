// With --floors, each peak of a total and each load case comes from one instant.
import server/scenarios { read_file, run_command }
import ../main { expect_notices, on_floors, see_notices, with_inputs }
import ./real_floors { floor_column, low_and_high, odd_floors, odd_floors_times, two_winds }

test "the base's record has the shear, and the overturning about the lowest bottom" with scenarios {
  with_inputs(low_and_high, two_winds, odd_floors, () => {
    expect run_command("{on_floors} --q 100").exit_code == 0

    // The middles of the two walls are 8 m and 16 m above the bottom of floor -1.
    expect read_file("out/base/run-2.csv") == """
      time,force,fx,fy,mz,moment,mx,my
      5.000000,6400.000000,6400.000000,0.000000,1600.000000,89600.000000,0.000000,89600.000000
      6.000000,800.000000,-800.000000,0.000000,-10400.000000,38400.000000,0.000000,-38400.000000
      7.000000,2000.000000,2000.000000,0.000000,-400.000000,25600.000000,0.000000,25600.000000

      """
  })
}

test "each floor's totals have twelve peaks in each run, and over all runs" with scenarios {
  with_inputs(low_and_high, two_winds, odd_floors, () => {
    expect run_command("{on_floors} --q 100").exit_code == 0
    expect floor_column("total-peaks.csv") == odd_floors_times(2 * 12)
    expect floor_column("total-worst.csv") == odd_floors_times(12)

    // Floor 12 carries 40 square meters of each wall, whose middles are 2 m and 8 m above its
    // bottom.
    worst = (read_file("out/total-worst.csv") else "").lines()
    expect worst.filter(row => row.starts_with("12,") or row.starts_with("floor,")).join("\n")
      == """
        floor,peak,direction,run,time,force,fx,fy,mz,moment,mx,my
        12,force,20,2,5.000000,5600.000000,5600.000000,0.000000,3200.000000,40000.000000,0.000000,40000.000000
        12,fx_max,20,2,5.000000,5600.000000,5600.000000,0.000000,3200.000000,40000.000000,0.000000,40000.000000
        12,fx_min,20,2,6.000000,2400.000000,-2400.000000,0.000000,-7200.000000,28800.000000,0.000000,-28800.000000
        12,fy_max,0,1,1.000000,4800.000000,4800.000000,0.000000,-7200.000000,14400.000000,0.000000,14400.000000
        12,fy_min,0,1,1.000000,4800.000000,4800.000000,0.000000,-7200.000000,14400.000000,0.000000,14400.000000
        12,mz_max,20,2,5.000000,5600.000000,5600.000000,0.000000,3200.000000,40000.000000,0.000000,40000.000000
        12,mz_min,0,1,1.000000,4800.000000,4800.000000,0.000000,-7200.000000,14400.000000,0.000000,14400.000000
        12,moment,20,2,5.000000,5600.000000,5600.000000,0.000000,3200.000000,40000.000000,0.000000,40000.000000
        12,mx_max,0,1,1.000000,4800.000000,4800.000000,0.000000,-7200.000000,14400.000000,0.000000,14400.000000
        12,mx_min,0,1,1.000000,4800.000000,4800.000000,0.000000,-7200.000000,14400.000000,0.000000,14400.000000
        12,my_max,20,2,5.000000,5600.000000,5600.000000,0.000000,3200.000000,40000.000000,0.000000,40000.000000
        12,my_min,20,2,6.000000,2400.000000,-2400.000000,0.000000,-7200.000000,28800.000000,0.000000,-28800.000000
        """

    // The same columns, and a floor's rows go run by run.
    peaks = (read_file("out/total-peaks.csv") else "").lines()
    expect peaks[0] == worst[0]
    expect peaks[1].starts_with("-1,force,0,1,1.") and peaks[13].starts_with("-1,force,20,2,5.")
  })
}

test "a run whose overturning is too large is left out, and doesn't set the Q" with scenarios {
  table = """
    tap,face,floor,x,y,z,facing,area,sensor,changes,bottom,top
    E1,east,1,0,0,1000,0,100000,1,,0,2000

    """
  text = """
    SENSORS 1 RANGE 50000
    ZERO 0 0
    RUN 1 DIRECTION 0 Q 20000
    SAMPLE 1 1000
    SAMPLE 2 20000
    SAMPLE 3 3000
    ZERO 4 0
    RUN 2 DIRECTION 10 Q 5
    SAMPLE 5 1
    SAMPLE 6 4
    SAMPLE 7 2
    ZERO 8 0

    """
  with_inputs(table, text, "floor,bottom,top\n1,0,1000\n2,1000,2000\n", () => {
    result = run_command(on_floors)
    expect_notices(result, [
      "run 1 (direction 0) left out: the total on floor 1 at time 2.000000 is too large to record",
    ])
    expect read_file("out/floor-2/run-1.csv") is none and read_file("out/base/run-1.csv") is none
    expect result.stdout == """
      Worst direction for each floor, in N and N m, at a dynamic pressure of 5 Pa
      floor  direction  run          force              fx        fy        mz
          1         10    2  200000.000000  -200000.000000  0.000000  0.000000
          2         10    2  200000.000000  -200000.000000  0.000000  0.000000
      Worst direction at the base
        peak  direction  run              value
       force         10    2      400000.000000
      fx_max         10    2     -100000.000000
      fx_min         10    2     -400000.000000
      fy_max         10    2           0.000000
      fy_min         10    2           0.000000
      mz_max         10    2           0.000000
      mz_min         10    2           0.000000
      moment         10    2   400000000.000000
      mx_max         10    2           0.000000
      mx_min         10    2           0.000000
      my_max         10    2  -100000000.000000
      my_min         10    2  -400000000.000000
      {see_notices}
      """
  })
}

test "a load case is one instant on every floor, and not each floor's own peak" with scenarios {
  with_inputs(low_and_high, two_winds, odd_floors, () => {
    expect run_command("{on_floors} --q 100").exit_code == 0
    rows = (read_file("out/load-cases.csv") else "").lines()
    expect rows[..5].join("\n") == """
      floor,peak,direction,run,time,force,fx,fy,mz
      -1,force,0,1,1.000000,0.000000,0.000000,0.000000,0.000000
      11,force,0,1,1.000000,4000.000000,4000.000000,0.000000,-8000.000000
      12,force,0,1,1.000000,4200.000000,4200.000000,0.000000,-7800.000000
      14,force,0,1,1.000000,600.000000,600.000000,0.000000,600.000000
      """

    // Each case is the instant that total-worst.csv gives for the base, even where there's a tie.
    var expected = List<Text>()
    for peak in (read_file("out/total-worst.csv") else "").lines()[1..13] {
      [_, name, direction, run, time, ..] = peak.split(',').list() else panic("it has 12 cells")
      for floor in [-1, 11, 12, 14] {
        record = (read_file("out/floor-{floor}/run-{run}.csv") else "").lines()
        load =
          record.first_where(row => row.starts_with("{time},")) else panic("it has each sample")
        expected.push("{floor},{name},{direction},{run},{load}")
      }
    }

    expect rows[1..].join("\n") == expected.join("\n")
  })
}

test "a rejected sample shifts no load case, and a tie goes to the earlier run" with scenarios {
  table = """
    tap,face,floor,x,y,z,facing,area,sensor,changes,bottom,top
    N1,north,1,2,3,4.5,90,18,1,,0,9

    """
  text = """
    SENSORS 1 RANGE 500
    ZERO 0 0
    RUN 1 DIRECTION 80 Q 100
    SAMPLE 1 10
    SAMPLE 2 400 400
    SAMPLE 3 50
    SAMPLE 4 -20
    RUN 2 DIRECTION 100 Q 100
    SAMPLE 5 -30
    SAMPLE 6 50
    SAMPLE 7 0
    ZERO 8 0

    """
  with_inputs(table, text, "floor,bottom,top\n1,0,3\n2,3,6\n3,6,9\n", () => {
    result = run_command(on_floors)
    expect_notices(result, ["line 5: sample rejected: it has 2 values, not 1"])
    expect result.stdout == """
      Worst direction for each floor, in N and N m, at a dynamic pressure of 100 Pa
      floor  direction  run       force        fx           fy           mz
          1         80    1  300.000000  0.000000  -300.000000  -600.000000
          2         80    1  300.000000  0.000000  -300.000000  -600.000000
          3         80    1  300.000000  0.000000  -300.000000  -600.000000
      Worst direction at the base
        peak  direction  run         value
       force         80    1    900.000000
      fx_max         80    1      0.000000
      fx_min         80    1      0.000000
      fy_max        100    2    540.000000
      fy_min         80    1   -900.000000
      mz_max        100    2   1080.000000
      mz_min         80    1  -1800.000000
      moment         80    1   4050.000000
      mx_max         80    1   4050.000000
      mx_min        100    2  -2430.000000
      my_max         80    1      0.000000
      my_min         80    1      0.000000
      {see_notices}
      """
    expect read_file("out/load-cases.csv")?.lines()[1]
      == "1,force,80,1,3.000000,300.000000,0.000000,-300.000000,-600.000000"
  })
}
