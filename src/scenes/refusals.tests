// Input that can't be used is refused with exit code 2, and nothing is saved.
import server/scenarios { read_file, run_command, write_file }
import ../main {
  example_log, example_taps, example_walls, expect_notices, light_gusts, on_floors, reduce_text,
  refused, west_taps, with_inputs,
}

test "input that can't be used leaves no results" with scenarios {
  with_inputs(() => {
    expect run_command("x log out") == refused("x: no such file or folder")
    expect run_command("taps x out") == refused("x: no such file or folder")
    expect reduce_text("") == refused("the log has no run that could be reduced")
    expect reduce_text("SENSORS 3 RANGE 9\n")
      == refused("tap S2 is on sensor 4, but the log has only 3")
    expect reduce_text("{example_log}RUN 3 DIRECTION 0 Q 1\nRUN 1 DIRECTION 0 Q 1\n")
      == refused("line 25: run 1 comes after run 3")
    for option in ["--q 0", "--flat-below NaN", "--stretch 2", "--max-drift -1"] {
      expect reduce_text(example_log, option).exit_code == 2
    }

    write_file("taps", "tap,face,floor,x,y,z,facing,area,sensor,changes\n")
    expect run_command("taps log out") == refused("tap table: the table has no taps")
    expect read_file("out/floor-1/run-1.csv") is none
  })
}

test "any scan before the SENSORS row has the log refused, even a blank one" with scenarios {
  scan = "{each("SAMPLE", "ZERO")} 0 {each("NaN NaN NaN NaN", "0 0 0 0")}"
  with_inputs(() => {
    expect reduce_text("{scan}\n{example_log}")
      == refused("line 1: the log must begin with a SENSORS row")
  })
}

test "when no run is left, each one's reason is still given" with scenarios {
  with_inputs(() => {
    result = reduce_text("SENSORS 4 RANGE 9\nRUN 1 DIRECTION 0 Q 1\nRUN 2 DIRECTION 5 Q 1\n")
    expect result.exit_code == 2
    expect result.stderr == """
      tap-reducer: run 1 (direction 0) left out: it has fewer than 3 samples
      tap-reducer: run 2 (direction 5) left out: it has fewer than 3 samples
      tap-reducer: the log has no run that could be reduced

      """
  })
}

test "a tubing change to a sensor that the log lacks is refused" with scenarios {
  changes = each("2:5", "9:5", "2:5 3:4", "2:off 3:5")
  with_inputs(example_taps.replace("0.02,4,", "0.02,4,{changes}"), () => {
    expect run_command("taps log out") == refused("tap S2 is on sensor 5, but the log has only 4")
  })
}

test "two taps on one sensor are refused, even in a run that the log lacks" with scenarios {
  with_inputs(west_taps(2, :sideways).replace("180,1,1,", "180,1,1,5:2"), light_gusts, () => {
    expect run_command("taps log out")
      == refused("tap table: taps A and B are both on sensor 2 in run 5")
  })
}

// A is 1 m from B, which is off, and C is 8 m from it.
const near_and_far = """
  tap,face,floor,x,y,z,facing,area,sensor,changes
  A,west,1,-1,0,1,180,1,1,
  B,west,1,-1,1,1,180,1,off,
  C,west,1,-1,9,1,180,1,2,

  """

test "a face that's spelled in two cases is refused, and nothing is saved" with scenarios {
  text = """
    SENSORS 2 RANGE 500
    ZERO 0 0 0
    RUN 1 DIRECTION 0 Q 100
    SAMPLE 1 40 10
    SAMPLE 2 80 20
    SAMPLE 3 20 5
    ZERO 4 0 0

    """
  with_inputs(near_and_far.replace("A,west", "A,West"), text, () => {
    expect run_command("taps log out")
      == refused("tap table: tap B: faces West and west differ only in case")
    expect read_file("out/worst.csv") is none

    write_file("taps", near_and_far)
    expect run_command("taps log out").stdout.contains(" 180.000000 ")
  })
}

test "a gap in the floors is refused before a tap that's listed twice" with scenarios {
  table = """
    tap,face,floor,x,y,z,facing,area,sensor,changes,bottom,top
    A,west,1,-1,0,1,180,1,1,,0,2
    A,west,1,-1,1,1,180,1,2,,0,2

    """
  with_inputs(table, light_gusts, "floor,bottom,top\n1,0,1\n2,1.5,2\n", () => {
    expect run_command(on_floors) == refused(
      "floor table: floors 1 and 2 leave a gap: one ends at 1.00000 m, and the next begins at 1.50000 m"
    )
  })
}

// Each spoils one row of the example's table. With --floors, the first that applies is refused.
table Flaw   | good: Str     | bad: Str      | message: Str {
  no_name    | "S2,south"    | ",south"      | "tap: can't be blank, on line 5"
  no_top     | "2:2,0,0.2"   | "2:2,0"       | "tap S1: it needs both a bottom and a top"
  too_high   | "2:3,0.2,0.4" | "2:3,0.2,0.5" | "tap W2: its wall reaches outside the floors, which run from 0.00000 m to 0.40000 m"
  no_column  | "facing"      | "fac"         | "facing: there's no column with this name (no field matches 'fac' or 'bottom' or 'top'), on line 1"
  extra_cell | "1,,0,0.2"    | "1,,0,0.2,"   | "a row has a different number of cells than the header, on line 2"
  bad_floor  | ",2,0.05"     | ",up,0.05"    | "floor: must be a whole number, on line 5"
  same_name  | "W1,west"     | "W2,west"     | "tap W2: it's listed twice"
  bad_facing | "0.3,180"     | "0.3,NaN"     | "tap W2: facing must be a number of degrees"
  clash      | "0.02,4,"     | "0.02,1,"     | "taps W1 and S2 are both on sensor 1 in run 1"
  two_cases  | "S1,south"    | "S1,South"    | "tap S2: faces South and south differ only in case"
}

test "of a table's flaws, those of its walls are refused first" (drawn: [Flaw; 3]) with scenarios {
  first = drawn.min_by(flaw => Int(flaw)) else panic("three were drawn")
  var table = "{example_walls}"
  for flaw in Flaw.all.filter(each => drawn.has(each)) {
    table = table.replace(flaw.good, flaw.bad)
  }

  with_inputs(table, () => {
    expect run_command(on_floors) == refused("tap table: {first.message}")
  })
}

test "a spreadsheet's blank row is passed over, if it has a cell for each column" with scenarios {
  with_inputs(example_walls.replace("S1,", ",,,,,,,,,,,\nS1,"), () => {
    expect_notices(run_command(on_floors), [])

    write_file("taps", example_walls.replace("S1,", ",,\nS1,"))
    expect run_command("taps log other --floors floors")
      == refused("tap table: a row has a different number of cells than the header, on line 4")

    // A space is enough to keep a row from being blank.
    write_file("taps", example_walls.replace("S1,", ",, ,,,,,,,,,\nS1,"))
    expect run_command("taps log other --floors floors")
      == refused("tap table: tap: can't be blank, on line 4")
  })
}
