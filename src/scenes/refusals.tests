// Input that can't be used is refused with exit code 2, and nothing is saved.
import server/scenarios { read_file, run_command, write_file }
import ../main {
  example_log, example_taps, light_gusts, on_floors, reduce_text, refused, west_taps, with_inputs,
}

test "input that can't be used leaves no results" with scenarios {
  with_inputs(() => {
    expect run_command("x log out") == refused("x: no such file or folder")
    expect run_command("taps x out") == refused("x: no such file or folder")
    expect reduce_text("") == refused("the log has no run that could be reduced")
    expect reduce_text("SENSORS 3 RANGE 9\n")
      == refused("tap S2 is on sensor 4, but the log has only 3")
    expect reduce_text("{example_log}RUN 3 DIRECTION 0 Q 1\nRUN 1 DIRECTION 0 Q 1\n")
      == refused("line 25: run 1 comes after run 3")
    for option in ["--q 0", "--flat-below NaN", "--stretch 2", "--max-drift -1"] {
      expect reduce_text(example_log, option).exit_code == 2
    }

    write_file("taps", "tap,face,floor,x,y,z,facing,area,sensor,changes\n")
    expect run_command("taps log out") == refused("tap table: the table has no taps")
    expect read_file("out/floor-1/run-1.csv") is none
  })
}

test "any scan before the SENSORS row has the log refused, even a blank one" with scenarios {
  scan = "{each("SAMPLE", "ZERO")} 0 {each("NaN NaN NaN NaN", "0 0 0 0")}"
  with_inputs(() => {
    expect reduce_text("{scan}\n{example_log}")
      == refused("line 1: the log must begin with a SENSORS row")
  })
}

test "when no run is left, each one's reason is still given" with scenarios {
  with_inputs(() => {
    result = reduce_text("SENSORS 4 RANGE 9\nRUN 1 DIRECTION 0 Q 1\nRUN 2 DIRECTION 5 Q 1\n")
    expect result.exit_code == 2
    expect result.stderr == """
      tap-reducer: run 1 (direction 0) left out: it has fewer than 3 samples
      tap-reducer: run 2 (direction 5) left out: it has fewer than 3 samples
      tap-reducer: the log has no run that could be reduced

      """
  })
}

test "a tubing change to a sensor that the log lacks is refused" with scenarios {
  changes = each("2:5", "9:5", "2:5 3:4", "2:off 3:5")
  with_inputs(example_taps.replace("0.02,4,", "0.02,4,{changes}"), () => {
    expect run_command("taps log out") == refused("tap S2 is on sensor 5, but the log has only 4")
  })
}

test "two taps on one sensor are refused, even in a run that the log lacks" with scenarios {
  with_inputs(west_taps(2, :sideways).replace("180,1,1,", "180,1,1,5:2"), light_gusts, () => {
    expect run_command("taps log out")
      == refused("tap table: taps A and B are both on sensor 2 in run 5")
  })
}

// A is 1 m from B, which is off, and C is 8 m from it.
const near_and_far = """
  tap,face,floor,x,y,z,facing,area,sensor,changes
  A,west,1,-1,0,1,180,1,1,
  B,west,1,-1,1,1,180,1,off,
  C,west,1,-1,9,1,180,1,2,

  """

test "a face that's spelled in two cases is refused, and nothing is saved" with scenarios {
  text = """
    SENSORS 2 RANGE 500
    ZERO 0 0 0
    RUN 1 DIRECTION 0 Q 100
    SAMPLE 1 40 10
    SAMPLE 2 80 20
    SAMPLE 3 20 5
    ZERO 4 0 0

    """
  with_inputs(near_and_far.replace("A,west", "A,West"), text, () => {
    expect run_command("taps log out")
      == refused("tap table: tap B: faces West and west differ only in case")
    expect read_file("out/worst.csv") is none

    write_file("taps", near_and_far)
    expect run_command("taps log out").stdout.contains(" 180.000000 ")
  })
}

test "a gap in the floors is refused before a tap that's listed twice" with scenarios {
  table = """
    tap,face,floor,x,y,z,facing,area,sensor,changes,bottom,top
    A,west,1,-1,0,1,180,1,1,,0,2
    A,west,1,-1,1,1,180,1,2,,0,2

    """
  with_inputs(table, light_gusts, "floor,bottom,top\n1,0,1\n2,1.5,2\n", () => {
    expect run_command(on_floors) == refused(
      "floor table: floors 1 and 2 leave a gap: one ends at 1.00000 m, and the next begins at 1.50000 m"
    )
  })
}
