// With --floors, each real floor takes its own piece of each wall.
import server/scenarios { CommandResult, read_file, run_command }
import ../main { example_summary, example_walls, expect_notices, on_floors, refused, with_inputs }

test "each real floor takes its piece of each wall, even a dead tap's" with scenarios {
  with_inputs(example_walls, () => {
    result = run_command(on_floors)
    expect_notices(result, [])
    expect result.stdout == """
      Worst direction for each floor, in N and N m, at a dynamic pressure of 100 Pa
      floor  direction  run     force         fx         fy         mz
          1         90    2  2.683282  -2.400000   1.200000   0.060000
          2          0    1  1.382932   1.350000  -0.300000  -0.015000
          3          0    1  2.846050   2.700000  -0.900000  -0.045000
      Worst direction at the base
        peak  direction  run      value
       force          0    1   5.531727
      fx_max          0    1   5.400000
      fx_min         90    2  -4.000000
      fy_max         90    2   3.200000
      fy_min          0    1  -1.600000
      mz_max         90    2   0.160000
      mz_min          0    1  -0.080000
      moment          0    1   1.302920
      mx_max          0    1   0.400000
      mx_min         90    2  -0.640000
      my_max          0    1   1.240000
      my_min         90    2  -0.760000
      Covered for 1 dead tap: see dead-taps.csv

      """
    expect read_file("out/floor-3/run-2.csv") == """
      time,force,fx,fy,mz
      5.000000,1.500000,-1.200000,0.900000,0.045000
      6.000000,1.341641,-0.600000,1.200000,0.060000
      7.000000,1.677051,-1.500000,0.750000,0.037500

      """
    expect read_file("out/dead-taps.csv")
      == "run,tap,face,sensor,fault,covered_by,area\n2,S2,south,4,flat,S1,0.020000000\n"
  })
}

test "without --floors, the table's heights are ignored" with scenarios {
  table = example_walls.replace("0.2,0.4", each("0.2,0.4", "roof,", "9,1"))
  with_inputs(table, () => {
    expect run_command("taps log out") == CommandResult { stdout: example_summary }
    for name in ["base/run-1", "total-peaks", "total-worst", "load-cases"] {
      expect read_file("out/{name}.csv") is none
    }
  })
}

// The floors skip numbers, the lowest has no wall, and the table puts both taps on one they lack.
pub const low_and_high = """
  tap,face,floor,x,y,z,facing,area,sensor,changes,bottom,top
  Low,west,1,-5,2,14,180,80,1,,10,18
  High,west,1,-5,-1,22,180,40,2,,18,26

  """

pub const odd_floors = "floor,bottom,top\n14,20,26\n-1,6,10\n12,14,20\n11,10,14\n"

pub const two_winds = """
  SENSORS 2 RANGE 500
  ZERO 0 0 0
  RUN 1 DIRECTION 0 Q 50
  SAMPLE 1 50 10
  SAMPLE 2 10 30
  SAMPLE 3 30 20
  ZERO 4 0 0
  RUN 2 DIRECTION 20 Q 100
  SAMPLE 5 20 120
  SAMPLE 6 40 -100
  SAMPLE 7 10 30
  ZERO 8 0 0

  """

// The first cell of each row after the header.
pub fn floor_column(name: Str) -> List<Text> {
  (read_file("out/{name}") else panic("it was saved")).lines()[1..].map(row => "{row.cut(',').0}")
}

pub fn odd_floors_times(count: Int) -> List<Text> {
  ["-1", "11", "12", "14"].flat_map(floor => List.filled(count, "{floor}"))
}

test "the results cover exactly the real floors, even one with no wall" with scenarios {
  with_inputs(low_and_high, two_winds, odd_floors, () => {
    result = run_command("{on_floors} --q 100")
    expect_notices(result, [])
    expect result.stdout == """
      Worst direction for each floor, in N and N m, at a dynamic pressure of 100 Pa
      floor  direction  run        force           fx        fy            mz
         -1          0    1     0.000000     0.000000  0.000000      0.000000
         11          0    1  4000.000000  4000.000000  0.000000  -8000.000000
         12          0    1  4200.000000  4200.000000  0.000000  -7800.000000
         14         20    2  3600.000000  3600.000000  0.000000   3600.000000
      Worst direction at the base
        peak  direction  run          value
       force          0    1    8800.000000
      fx_max          0    1    8800.000000
      fx_min         20    2    -800.000000
      fy_max          0    1       0.000000
      fy_min          0    1       0.000000
      mz_max         20    2    1600.000000
      mz_min          0    1  -15200.000000
      moment         20    2   89600.000000
      mx_max          0    1       0.000000
      mx_min          0    1       0.000000
      my_max         20    2   89600.000000
      my_min         20    2  -38400.000000

      """
    expect floor_column("peaks.csv") == odd_floors_times(2 * 7)
    expect floor_column("worst.csv") == odd_floors_times(7)
    expect read_file("out/floor--1/run-2.csv")?.count("0.000000") == 3 * 4
    expect read_file("out/floor-1/run-1.csv") is none
  })
}

test "floors and walls that don't fit are refused by name, and nothing is saved" with scenarios {
  (before, after, message) = each(
    (
      "14,20,26",
      "14,20.001,26",
      "floor table: floors 12 and 14 leave a gap: one ends at 20.00000 m, and the next begins at 20.00100 m",
    ),
    (
      "14,20,26",
      "14,20,25.999",
      "tap table: tap High: its wall reaches outside the floors, which run from 6.00000 m to 25.99900 m",
    ),
    (",10,18", ",10,", "tap table: tap Low: it needs both a bottom and a top"),
    (",10,18", ",10", "tap table: tap Low: it needs both a bottom and a top"),
    (
      "Low,west,1",
      "Low,west,",
      "tap table: floor: is empty, but must be a whole number, on line 2",
    ),
  )

  with_inputs(
    low_and_high.replace(before, after),
    two_winds,
    odd_floors.replace(before, after),
    () => {
      expect run_command(on_floors) == refused(message)
      expect run_command("taps log out --floors x") == refused("x: no such file or folder")
      expect read_file("out/worst.csv") is none
    },
  )
}
