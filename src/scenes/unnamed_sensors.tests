// Working sensors that the table never names get one notice, since it may have lost a row.
import server/scenarios { read_file, run_command, write_file }
import ../main { example_taps, expect_notices, see_notices, west_taps, with_inputs }

test "a table that has lost a row gets a notice, and the same loads" with scenarios {
  table = example_taps.lines().filter(row => not row.starts_with("S2,")).join("\n")
  with_inputs(table, () => {
    result = run_command("taps log out")
    expect_notices(result, ["no tap is ever on sensor 4, which worked: the table may lack a row"])
    expect result.stdout == """
      Worst direction for each floor, in N and N m, at a dynamic pressure of 100 Pa
      floor  direction  run     force         fx        fy        mz
          1         90    2  3.577709  -3.200000  1.600000  0.080000
          2          0    1  3.600000   3.600000  0.000000  0.000000
      {see_notices}
      """
  })
}

test "sensors with no tap share one notice, though they only work in a later run" with scenarios {
  text = """
    SENSORS 4 RANGE 500
    ZERO 0 0 0 0 0
    RUN 1 DIRECTION 0 Q 100
    SAMPLE 1 10 20 0 0
    SAMPLE 2 40 50 0 0
    SAMPLE 3 10 20 0 0
    ZERO 4 0 0 0 0
    RUN 2 DIRECTION 10 Q 100
    SAMPLE 5 10 20 30 -10
    SAMPLE 6 50 60 70 -80
    SAMPLE 7 10 20 30 -20
    ZERO 8 0 0 0 0

    """
  with_inputs(west_taps(2, :sideways), text, () => {
    result = run_command("taps log out")
    expect_notices(result, [
      "no tap is ever on sensors 3, 4, which worked: the table may lack a row",
    ])
    expect result.stdout == """
      Worst direction for each floor, in N and N m, at a dynamic pressure of 100 Pa
      floor  direction  run       force          fx        fy          mz
          1         10    2  110.000000  110.000000  0.000000  -60.000000
      {see_notices}
      """
  })
}

test "a sensor that's dead, or that the table names for another run, needs no tap" with scenarios {
  table = west_taps(2, :sideways).replace("1,1,\n", "1,1,9:3\n").replace("1,2,\n", "1,2,1:off\n")
  text = """
    SENSORS 6 RANGE 500
    ZERO 0 0 0 0 0 0 0
    RUN 1 DIRECTION 0 Q 100
    SAMPLE 1 10 20 30 0.2 NaN 20
    SAMPLE 2 40 50 60 -0.3 NaN 90
    SAMPLE 3 10 20 30 0.1 NaN 50
    ZERO 4 0 0 0 0 0 40

    """
  with_inputs(table, text, () => {
    result = run_command("taps log out")
    expect_notices(result, [])
    expect result.stdout == """
      Worst direction for each floor, in N and N m, at a dynamic pressure of 100 Pa
      floor  direction  run      force         fx        fy          mz
          1          0    1  80.000000  80.000000  0.000000  -40.000000
      Covered for 1 dead tap: see dead-taps.csv

      """
  })
}

// What a sensor reads in a run at Q 100, between zeros of 0. `works` is the usual verdict, and
// `works_if_lenient` is the one with `lenient_options`.
table Signal | readings: [Str; 4]      | middle_zero: Str | works: Bool | works_if_lenient: Bool {
  stuck      | ["7", "7", "7", "7"]    | "0"              | false       | false
  gusty      | ["9", "50", "0", "40"]  | "0"              | true        | true
  faint      | ["0", "1", "0", "1"]    | "0"              | false       | true
  jumpy      | ["9", "50", "0", "40"]  | "25"             | false       | true
  stalling   | ["50", "7", "7", "7"]   | "0"              | true        | false
  gapped     | ["9", "NaN", "0", "40"] | "0"              | false       | false
  clipped    | ["9", "500", "0", "40"] | "0"              | false       | false
  drifting   | ["3", "6", "6", "3"]    | "9"              | false       | false
}

const lenient_options = "--flat-below 0.001 --max-drift 0.3 --stretch 3"

// Where the table names a sensor, if it does. The log has no run 9.
type Mention = nowhere | piped | replaced_at_once | from_run_2 | from_run_9

// A sensor that the table may or may not name, and what it reads in each of three runs.
data OtherSensor { mention: Mention, signals: [Signal; 3] }

fn row_naming(sensor: Int, mention: Mention) -> Text {
  cells = match mention {
    :nowhere => return ""
    :piped => "{sensor},"
    :replaced_at_once => "{sensor},1:off"
    :from_run_2 => "off,2:{sensor}"
    :from_run_9 => "off,9:{sensor}"
  }

  "T{sensor},west,1,-1,{sensor},1,180,1,{cells}\n"
}

test "just the unnamed sensors that work in a reduced run get the notice, and no load changes" (
  others: [OtherSensor; 4],
  is_left_out: [Bool; 3],
  is_lenient: Bool,
) with scenarios {
  // Sensor 1's tap is alone on its face, so a run is left out if it's stuck. Sensor 2 always works.
  var table = west_taps(2, :sideways).replace("A,west", "A,east")
  for at, other in others { table += row_naming(at + 3, other.mention) }

  var text = "SENSORS 6 RANGE 500\nZERO 0 0 0 0 0 0 0\n"
  for run in 0..3 {
    alone: Signal = if is_left_out[run] { :stuck } else { :gusty }
    signals = [alone, :gusty] + others.map(other => other.signals[run])
    text += "RUN {run + 1} DIRECTION 0 Q 100\n"
    for at, second in [1, 2, 4, 5] {
      if at == 2 {
        text += "ZERO {6 * run + 3} {signals.map(signal => signal.middle_zero).join(" ")}\n"
      }

      text += "SAMPLE {6 * run + second} {signals.map(signal => signal.readings[at]).join(" ")}\n"
    }

    text += "ZERO {6 * run + 6} 0 0 0 0 0 0\n"
  }

  var lost = List<Text>()
  for at, other in others {
    verdicts =
      other.signals[..].map(each => if is_lenient { each.works_if_lenient } else { each.works })
    if other.mention is :nowhere and [0, 1, 2].any(run => verdicts[run] and not is_left_out[run]) {
      lost.push("{at + 3}")
    }
  }

  options = if is_lenient { lenient_options } else { "" }
  with_inputs(table, text, () => {
    result = run_command("{options} taps log out")
    told = result.stderr.lines().filter(notice => notice.contains("no tap"))
    if lost.is_empty() {
      expect told.is_empty()
    } else {
      sensors = "{if lost.size == 1 { "sensor" } else { "sensors" }} {lost.join(", ")}"
      expect told.join("\n")
        == "tap-reducer: no tap is ever on {sensors}, which worked: the table may lack a row"
      expect result.exit_code == 1
    }

    // Naming every sensor, for a run that never comes, takes away that notice and nothing else.
    var changes = ""
    for at, other in others {
      if other.mention is :nowhere { changes += " {10 + at}:{at + 3}" }
    }

    write_file("taps", table.replace("180,1,1,\n", "180,1,1,{changes}\n"))
    named = run_command("{options} taps log named")
    expect named.stderr.lines() + told == result.stderr.lines()
    for name in ["peaks.csv", "runs.csv", "dead-taps.csv"] {
      expect read_file("out/{name}") == read_file("named/{name}")
    }
  })
}
