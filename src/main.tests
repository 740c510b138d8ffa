// These tests, and those in scenes/, run the real main on a simulated machine. This file has the
// example and the helpers that they share, and each file there has the tests of one rule.
import file_details
import sim
import unix
import server/scenarios {
  CommandResult, check_all_or_nothing, check_concurrent, main_host, read_file, run_command,
  write_file,
}

pub const example_taps: Str = embed "../example/taps.csv"
pub const example_log: Str = embed "../example/tunnel.log"
pub const example_walls: Str = embed "../example/taps-with-heights.csv"
const example_floors: Str = embed "../example/floors.csv"

pub const example_summary = """
  Worst direction for each floor, in N and N m, at a dynamic pressure of 100 Pa
  floor  direction  run     force         fx         fy         mz
      1         90    2  3.577709  -3.200000   1.600000   0.080000
      2          0    1  3.794733   3.600000  -1.200000  -0.060000
  Covered for 1 dead tap: see dead-taps.csv

  """

// Runs `scene` on a machine with the files taps, log and floors. Any that isn't given is the
// example's.
pub fn with_inputs(
  table: Str = example_taps,
  log: Str = example_log,
  floors: Str = example_floors,
  scene: fn(),
) {
  scenarios.run(
    main,
    autostart: false,
    files: [("taps", table), ("log", log), ("floors", floors)],
    scene,
  )
}

// Gives the log on standard input.
pub fn reduce_text(text: Str, options: Str = "") -> CommandResult {
  run_command("{options} taps - out", input: text)
}

// Which way a line of taps runs along its wall.
pub table Line | dy: Int | dz: Int {
  upward       | 0       | 1
  sideways     | 1       | 0
}

// Taps A, B and C, or the first two, are 1 m apart on floor 1, and are piped to sensors 1, 2 and 3.
pub fn west_taps(count: Int, line: Line) -> Text {
  var table = "tap,face,floor,x,y,z,facing,area,sensor,changes\n"
  for at, name in ["A", "B", "C"][..count] {
    table += "{name},west,1,-1,{at * line.dy},{1 + at * line.dz},180,1,{at + 1},\n"
  }

  table
}

pub fn refused(message: Str) -> CommandResult {
  CommandResult { exit_code: 2, stderr: "tap-reducer: {message}\n" }
}

pub const see_notices = "Some of the log was left out or not fully corrected: see notices.txt\n"

// Checks that just these notices were given, in each of the places where they go.
pub fn expect_notices(result: CommandResult, notices: [Text]) {
  expect result.stderr == notices.map(notice => "tap-reducer: {notice}\n").join("")
  expect read_file("out/notices.txt") == notices.map(notice => "{notice}\n").join("")
  expect result.stdout.ends_with(see_notices) == not notices.is_empty()
  expect result.exit_code == if notices.is_empty() { 0 } else { 1 }
}

test "the example gives each floor's records and worst direction" with scenarios {
  with_inputs(() => {
    expect run_command("taps log out") == CommandResult { stdout: example_summary }
    expect read_file("out/floor-2/run-2.csv") == """
      time,force,fx,fy,mz
      5.000000,2.000000,-1.600000,1.200000,0.060000
      6.000000,1.788854,-0.800000,1.600000,0.080000
      7.000000,2.236068,-2.000000,1.000000,0.050000

      """
  })
}

test "the example's peaks, runs and dead taps are saved" with scenarios {
  with_inputs(() => {
    expect run_command("taps log out").exit_code == 0
    expect read_file("out/worst.csv") == """
      floor,peak,direction,run,time,force,fx,fy,mz
      1,force,90,2,6.000000,3.577709,-3.200000,1.600000,0.080000
      1,fx_max,0,1,2.000000,3.104835,3.000000,-0.800000,-0.040000
      1,fx_min,90,2,6.000000,3.577709,-3.200000,1.600000,0.080000
      1,fy_max,90,2,6.000000,3.577709,-3.200000,1.600000,0.080000
      1,fy_min,0,1,2.000000,3.104835,3.000000,-0.800000,-0.040000
      1,mz_max,90,2,6.000000,3.577709,-3.200000,1.600000,0.080000
      1,mz_min,0,1,2.000000,3.104835,3.000000,-0.800000,-0.040000
      2,force,0,1,3.000000,3.794733,3.600000,-1.200000,-0.060000
      2,fx_max,0,1,3.000000,3.794733,3.600000,-1.200000,-0.060000
      2,fx_min,90,2,7.000000,2.236068,-2.000000,1.000000,0.050000
      2,fy_max,90,2,6.000000,1.788854,-0.800000,1.600000,0.080000
      2,fy_min,0,1,3.000000,3.794733,3.600000,-1.200000,-0.060000
      2,mz_max,90,2,6.000000,1.788854,-0.800000,1.600000,0.080000
      2,mz_min,0,1,3.000000,3.794733,3.600000,-1.200000,-0.060000

      """
    expect read_file("out/peaks.csv")?.lines().size == 1 + 2 * 2 * 7
    expect read_file("out/runs.csv")
      == "run,direction,q,scaled_to_q,samples,dead_taps\n1,0,100,100,3,0\n2,90,100,100,3,1\n"
    expect read_file("out/dead-taps.csv")
      == "run,tap,face,sensor,fault,covered_by,area\n2,S2,south,4,flat,S1,0.020000000\n"
    expect read_file("out/notices.txt") == ""
  })
}

test "a log from Windows gives the same" with scenarios {
  with_inputs(() => {
    text = "\u{feff}{example_log.replace("\n", "\r\n")}"
    expect reduce_text(text) == CommandResult { stdout: example_summary }
  })
}

test "any scan before the SENSORS row has the log refused, even a blank one" with scenarios {
  scan = "{each("SAMPLE", "ZERO")} 0 {each("NaN NaN NaN NaN", "0 0 0 0")}"
  with_inputs(() => {
    expect reduce_text("{scan}\n{example_log}")
      == refused("line 1: the log must begin with a SENSORS row")
  })
}

// A run's rows for three taps, in the seconds that follow `start`. It ends with a zero.
pub fn run_rows(
  number: Int,
  start: Int,
  q: Int = 100,
  sample_count: Int = 3,
  gust: Int = 30,
) -> Text {
  var text = "RUN {number} DIRECTION 0 Q {q}\n"
  for at in 1..=sample_count {
    pressure = at % 2 * gust
    text += "SAMPLE {start + at} {pressure} {pressure} {pressure}\n"
  }

  text + "ZERO {start + sample_count + 1} 0 0 0\n"
}

pub const three_sensors = "SENSORS 3 RANGE 500\nZERO 0 0 0 0\n"

test "when no run is left, each one's reason is still given" with scenarios {
  with_inputs(() => {
    result = reduce_text("SENSORS 4 RANGE 9\nRUN 1 DIRECTION 0 Q 1\nRUN 2 DIRECTION 5 Q 1\n")
    expect result.exit_code == 2
    expect result.stderr == """
      tap-reducer: run 1 (direction 0) left out: it has fewer than 3 samples
      tap-reducer: run 2 (direction 5) left out: it has fewer than 3 samples
      tap-reducer: the log has no run that could be reduced

      """
  })
}

test "a tubing change to a sensor that the log lacks is refused" with scenarios {
  changes = each("2:5", "9:5", "2:5 3:4", "2:off 3:5")
  with_inputs(example_taps.replace("0.02,4,", "0.02,4,{changes}"), () => {
    expect run_command("taps log out") == refused("tap S2 is on sensor 5, but the log has only 4")
  })
}

test "input that can't be used leaves no results" with scenarios {
  with_inputs(() => {
    expect run_command("x log out") == refused("x: no such file or folder")
    expect run_command("taps x out") == refused("x: no such file or folder")
    expect reduce_text("") == refused("the log has no run that could be reduced")
    expect reduce_text("SENSORS 3 RANGE 9\n")
      == refused("tap S2 is on sensor 4, but the log has only 3")
    expect reduce_text("{example_log}RUN 3 DIRECTION 0 Q 1\nRUN 1 DIRECTION 0 Q 1\n")
      == refused("line 25: run 1 comes after run 3")
    for option in ["--q 0", "--flat-below NaN", "--stretch 2", "--max-drift -1"] {
      expect reduce_text(example_log, option).exit_code == 2
    }

    write_file("taps", "tap,face,floor,x,y,z,facing,area,sensor,changes\n")
    expect run_command("taps log out") == refused("tap table: the table has no taps")
    expect read_file("out/floor-1/run-1.csv") is none
  })
}

test "earlier results are never replaced" with scenarios {
  with_inputs(() => {
    expect run_command("taps log out").exit_code == 0
    earlier = read_file("out/floor-1/run-1.csv")
    stderr = "tap-reducer: the results weren't saved in out: it already exists\n"
    expect run_command("--q 9 taps log out") == CommandResult { exit_code: 3, stderr }
    expect read_file("out/floor-1/run-1.csv") == earlier
  })
}

// Returns all that the disk knows about OUT, including its inode, mode, group and times.
fn out_details() -> unix.Metadata? {
  main_host()
    .run_function(() => file_details.metadata("out", follow: false) catch e { panic("{e}") })
}

// Makes a team's folder at OUT, and returns its details, or none if that name is taken.
fn make_team_folder(has_file: Bool) -> unix.Metadata? {
  is_made = main_host().run_function(() => {
    file_details.make_folder("out", 0o750, durable: false) catch _ { return false }
    file_details.chown("out", none, 50) catch e { panic("{e}") }
    true
  })

  if not is_made { return none }
  if has_file { write_file("out/memo", "keep this") }
  out_details()
}

test "a folder at OUT is refused and untouched, however it's spelled" with scenarios {
  (path, has_file) = (each("out", "out/", "./out", "out/.", "/here/out"), each(false, true))
  with_inputs(() => {
    before = make_team_folder(has_file)
    result = run_command("taps log {path}")
    expect result.exit_code == 3 and result.stdout == ""
    expect before is not none and out_details() == before
  })
}

test "a folder that's made at OUT during the command is never replaced" with scenarios {
  last_operation = 200
  operation = each(1..=last_operation)
  with_inputs(() => {
    (result, made) = sim.pause_at_file_operation(
      operation,
      1m,
      () => run_command("taps log out"),
      _ => make_team_folder(has_file: false),
    )

    if operation == last_operation { expect made is none }  // So no operation was passed over.
    if made is some(some(before)) {
      expect result.exit_code == 3 and out_details() == before
    } else {
      expect result == CommandResult { stdout: example_summary }
    }
  })
}

test "two commands with one output folder don't mix their results" with scenarios {
  with_inputs(() => check_concurrent("taps log out", "--q 9 taps log out", busy: ["busy"]))
}

test "whatever fails, the results are all there or not there" with scenarios {
  with_inputs(() => check_all_or_nothing("taps log out"))
}

pub const on_floors = "taps log out --floors floors"

test "whatever fails, the real floors' results are all there or not there" with scenarios {
  with_inputs(example_walls, () => check_all_or_nothing(on_floors))
}

pub const dead_tap_columns = "run,tap,face,sensor,fault,covered_by,area\n"

test "a table that has lost a row gets a notice, and the same loads" with scenarios {
  table = example_taps.lines().filter(row => not row.starts_with("S2,")).join("\n")
  with_inputs(table, () => {
    result = run_command("taps log out")
    expect_notices(result, ["no tap is ever on sensor 4, which worked: the table may lack a row"])
    expect result.stdout == """
      Worst direction for each floor, in N and N m, at a dynamic pressure of 100 Pa
      floor  direction  run     force         fx        fy        mz
          1         90    2  3.577709  -3.200000  1.600000  0.080000
          2          0    1  3.600000   3.600000  0.000000  0.000000
      {see_notices}
      """
  })
}

test "sensors with no tap share one notice, though they only work in a later run" with scenarios {
  text = """
    SENSORS 4 RANGE 500
    ZERO 0 0 0 0 0
    RUN 1 DIRECTION 0 Q 100
    SAMPLE 1 10 20 0 0
    SAMPLE 2 40 50 0 0
    SAMPLE 3 10 20 0 0
    ZERO 4 0 0 0 0
    RUN 2 DIRECTION 10 Q 100
    SAMPLE 5 10 20 30 -10
    SAMPLE 6 50 60 70 -80
    SAMPLE 7 10 20 30 -20
    ZERO 8 0 0 0 0

    """
  with_inputs(west_taps(2, :sideways), text, () => {
    result = run_command("taps log out")
    expect_notices(result, [
      "no tap is ever on sensors 3, 4, which worked: the table may lack a row",
    ])
    expect result.stdout == """
      Worst direction for each floor, in N and N m, at a dynamic pressure of 100 Pa
      floor  direction  run       force          fx        fy          mz
          1         10    2  110.000000  110.000000  0.000000  -60.000000
      {see_notices}
      """
  })
}

test "a sensor that's dead, or that the table names for another run, needs no tap" with scenarios {
  table = west_taps(2, :sideways).replace("1,1,\n", "1,1,9:3\n").replace("1,2,\n", "1,2,1:off\n")
  text = """
    SENSORS 6 RANGE 500
    ZERO 0 0 0 0 0 0 0
    RUN 1 DIRECTION 0 Q 100
    SAMPLE 1 10 20 30 0.2 NaN 20
    SAMPLE 2 40 50 60 -0.3 NaN 90
    SAMPLE 3 10 20 30 0.1 NaN 50
    ZERO 4 0 0 0 0 0 40

    """
  with_inputs(table, text, () => {
    result = run_command("taps log out")
    expect_notices(result, [])
    expect result.stdout == """
      Worst direction for each floor, in N and N m, at a dynamic pressure of 100 Pa
      floor  direction  run      force         fx        fy          mz
          1          0    1  80.000000  80.000000  0.000000  -40.000000
      Covered for 1 dead tap: see dead-taps.csv

      """
  })
}

// What a sensor reads in a run at Q 100, between zeros of 0. `works` is the usual verdict, and
// `works_if_lenient` is the one with `lenient_options`.
table Signal | readings: [Str; 4]      | middle_zero: Str | works: Bool | works_if_lenient: Bool {
  stuck      | ["7", "7", "7", "7"]    | "0"              | false       | false
  gusty      | ["9", "50", "0", "40"]  | "0"              | true        | true
  faint      | ["0", "1", "0", "1"]    | "0"              | false       | true
  jumpy      | ["9", "50", "0", "40"]  | "25"             | false       | true
  stalling   | ["50", "7", "7", "7"]   | "0"              | true        | false
  gapped     | ["9", "NaN", "0", "40"] | "0"              | false       | false
  clipped    | ["9", "500", "0", "40"] | "0"              | false       | false
  drifting   | ["3", "6", "6", "3"]    | "9"              | false       | false
}

const lenient_options = "--flat-below 0.001 --max-drift 0.3 --stretch 3"

// Where the table names a sensor, if it does. The log has no run 9.
type Mention = nowhere | piped | replaced_at_once | from_run_2 | from_run_9

// A sensor that the table may or may not name, and what it reads in each of three runs.
data OtherSensor { mention: Mention, signals: [Signal; 3] }

fn row_naming(sensor: Int, mention: Mention) -> Text {
  cells = match mention {
    :nowhere => return ""
    :piped => "{sensor},"
    :replaced_at_once => "{sensor},1:off"
    :from_run_2 => "off,2:{sensor}"
    :from_run_9 => "off,9:{sensor}"
  }

  "T{sensor},west,1,-1,{sensor},1,180,1,{cells}\n"
}

test "just the unnamed sensors that work in a reduced run get the notice, and no load changes" (
  others: [OtherSensor; 4],
  is_left_out: [Bool; 3],
  is_lenient: Bool,
) with scenarios {
  // Sensor 1's tap is alone on its face, so a run is left out if it's stuck. Sensor 2 always works.
  var table = west_taps(2, :sideways).replace("A,west", "A,east")
  for at, other in others { table += row_naming(at + 3, other.mention) }

  var text = "SENSORS 6 RANGE 500\nZERO 0 0 0 0 0 0 0\n"
  for run in 0..3 {
    alone: Signal = if is_left_out[run] { :stuck } else { :gusty }
    signals = [alone, :gusty] + others.map(other => other.signals[run])
    text += "RUN {run + 1} DIRECTION 0 Q 100\n"
    for at, second in [1, 2, 4, 5] {
      if at == 2 {
        text += "ZERO {6 * run + 3} {signals.map(signal => signal.middle_zero).join(" ")}\n"
      }

      text += "SAMPLE {6 * run + second} {signals.map(signal => signal.readings[at]).join(" ")}\n"
    }

    text += "ZERO {6 * run + 6} 0 0 0 0 0 0\n"
  }

  var lost = List<Text>()
  for at, other in others {
    verdicts =
      other.signals[..].map(each => if is_lenient { each.works_if_lenient } else { each.works })
    if other.mention is :nowhere and [0, 1, 2].any(run => verdicts[run] and not is_left_out[run]) {
      lost.push("{at + 3}")
    }
  }

  options = if is_lenient { lenient_options } else { "" }
  with_inputs(table, text, () => {
    result = run_command("{options} taps log out")
    told = result.stderr.lines().filter(notice => notice.contains("no tap"))
    if lost.is_empty() {
      expect told.is_empty()
    } else {
      sensors = "{if lost.size == 1 { "sensor" } else { "sensors" }} {lost.join(", ")}"
      expect told.join("\n")
        == "tap-reducer: no tap is ever on {sensors}, which worked: the table may lack a row"
      expect result.exit_code == 1
    }

    // Naming every sensor, for a run that never comes, takes away that notice and nothing else.
    var changes = ""
    for at, other in others {
      if other.mention is :nowhere { changes += " {10 + at}:{at + 3}" }
    }

    write_file("taps", table.replace("180,1,1,\n", "180,1,1,{changes}\n"))
    named = run_command("{options} taps log named")
    expect named.stderr.lines() + told == result.stderr.lines()
    for name in ["peaks.csv", "runs.csv", "dead-taps.csv"] {
      expect read_file("out/{name}") == read_file("named/{name}")
    }
  })
}

// A is 1 m from B, which is off, and C is 8 m from it.
const near_and_far = """
  tap,face,floor,x,y,z,facing,area,sensor,changes
  A,west,1,-1,0,1,180,1,1,
  B,west,1,-1,1,1,180,1,off,
  C,west,1,-1,9,1,180,1,2,

  """

test "a face that's spelled in two cases is refused, and nothing is saved" with scenarios {
  text = """
    SENSORS 2 RANGE 500
    ZERO 0 0 0
    RUN 1 DIRECTION 0 Q 100
    SAMPLE 1 40 10
    SAMPLE 2 80 20
    SAMPLE 3 20 5
    ZERO 4 0 0

    """
  with_inputs(near_and_far.replace("A,west", "A,West"), text, () => {
    expect run_command("taps log out")
      == refused("tap table: tap B: faces West and west differ only in case")
    expect read_file("out/worst.csv") is none

    write_file("taps", near_and_far)
    expect run_command("taps log out").stdout.contains(" 180.000000 ")
  })
}
