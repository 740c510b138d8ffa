// These tests, and those in scenes/, run the real main on a simulated machine. This file has the
// example and the helpers that they share, and each file there has the tests of one rule.
import server/scenarios { CommandResult, read_file, run_command }

pub const example_taps: Str = embed "../example/taps.csv"
pub const example_log: Str = embed "../example/tunnel.log"
pub const example_walls: Str = embed "../example/taps-with-heights.csv"
const example_floors: Str = embed "../example/floors.csv"

pub const example_summary = """
  Worst direction for each floor, in N and N m, at a dynamic pressure of 100 Pa
  floor  direction  run     force         fx         fy         mz
      1         90    2  3.577709  -3.200000   1.600000   0.080000
      2          0    1  3.794733   3.600000  -1.200000  -0.060000
  Covered for 1 dead tap: see dead-taps.csv

  """

// Runs `scene` on a machine with the files taps, log and floors. Any that isn't given is the
// example's.
pub fn with_inputs(
  table: Str = example_taps,
  log: Str = example_log,
  floors: Str = example_floors,
  scene: fn(),
) {
  scenarios.run(
    main,
    autostart: false,
    files: [("taps", table), ("log", log), ("floors", floors)],
    scene,
  )
}

pub const on_floors = "taps log out --floors floors"

// Gives the log on standard input.
pub fn reduce_text(text: Str, options: Str = "") -> CommandResult {
  run_command("{options} taps - out", input: text)
}

// Which way a line of taps runs along its wall.
pub table Line | dy: Int | dz: Int {
  upward       | 0       | 1
  sideways     | 1       | 0
}

// Taps A, B and C, or the first two, are 1 m apart on floor 1, and are piped to sensors 1, 2 and 3.
pub fn west_taps(count: Int, line: Line) -> Text {
  var table = "tap,face,floor,x,y,z,facing,area,sensor,changes\n"
  for at, name in ["A", "B", "C"][..count] {
    table += "{name},west,1,-1,{at * line.dy},{1 + at * line.dz},180,1,{at + 1},\n"
  }

  table
}

// A run for two taps, in which B's RMS about its best straight line is 3 Pa.
pub const light_gusts = """
  SENSORS 2 RANGE 500
  ZERO 0 0 0
  RUN 1 DIRECTION 0 Q 100
  SAMPLE 1 10 63
  SAMPLE 2 40 57
  SAMPLE 3 20 57
  SAMPLE 4 30 63
  ZERO 5 0 0

  """

pub const three_sensors = "SENSORS 3 RANGE 500\nZERO 0 0 0 0\n"

// A run's rows for three taps, in the seconds that follow `start`. It ends with a zero.
pub fn run_rows(
  number: Int,
  start: Int,
  q: Int = 100,
  sample_count: Int = 3,
  gust: Int = 30,
) -> Text {
  var text = "RUN {number} DIRECTION 0 Q {q}\n"
  for at in 1..=sample_count {
    pressure = at % 2 * gust
    text += "SAMPLE {start + at} {pressure} {pressure} {pressure}\n"
  }

  text + "ZERO {start + sample_count + 1} 0 0 0\n"
}

pub fn refused(message: Str) -> CommandResult {
  CommandResult { exit_code: 2, stderr: "tap-reducer: {message}\n" }
}

pub const dead_tap_columns = "run,tap,face,sensor,fault,covered_by,area\n"
pub const see_notices = "Some of the log was left out or not fully corrected: see notices.txt\n"

// Checks that just these notices were given, in each of the places where they go.
pub fn expect_notices(result: CommandResult, notices: [Text]) {
  expect result.stderr == notices.map(notice => "tap-reducer: {notice}\n").join("")
  expect read_file("out/notices.txt") == notices.map(notice => "{notice}\n").join("")
  expect result.stdout.ends_with(see_notices) == not notices.is_empty()
  expect result.exit_code == if notices.is_empty() { 0 } else { 1 }
}

test "the example gives each floor's records and worst direction" with scenarios {
  with_inputs(() => {
    expect run_command("taps log out") == CommandResult { stdout: example_summary }
    expect read_file("out/floor-2/run-2.csv") == """
      time,force,fx,fy,mz
      5.000000,2.000000,-1.600000,1.200000,0.060000
      6.000000,1.788854,-0.800000,1.600000,0.080000
      7.000000,2.236068,-2.000000,1.000000,0.050000

      """
  })
}

test "the example's peaks, runs and dead taps are saved" with scenarios {
  with_inputs(() => {
    expect run_command("taps log out").exit_code == 0
    expect read_file("out/worst.csv") == """
      floor,peak,direction,run,time,force,fx,fy,mz
      1,force,90,2,6.000000,3.577709,-3.200000,1.600000,0.080000
      1,fx_max,0,1,2.000000,3.104835,3.000000,-0.800000,-0.040000
      1,fx_min,90,2,6.000000,3.577709,-3.200000,1.600000,0.080000
      1,fy_max,90,2,6.000000,3.577709,-3.200000,1.600000,0.080000
      1,fy_min,0,1,2.000000,3.104835,3.000000,-0.800000,-0.040000
      1,mz_max,90,2,6.000000,3.577709,-3.200000,1.600000,0.080000
      1,mz_min,0,1,2.000000,3.104835,3.000000,-0.800000,-0.040000
      2,force,0,1,3.000000,3.794733,3.600000,-1.200000,-0.060000
      2,fx_max,0,1,3.000000,3.794733,3.600000,-1.200000,-0.060000
      2,fx_min,90,2,7.000000,2.236068,-2.000000,1.000000,0.050000
      2,fy_max,90,2,6.000000,1.788854,-0.800000,1.600000,0.080000
      2,fy_min,0,1,3.000000,3.794733,3.600000,-1.200000,-0.060000
      2,mz_max,90,2,6.000000,1.788854,-0.800000,1.600000,0.080000
      2,mz_min,0,1,3.000000,3.794733,3.600000,-1.200000,-0.060000

      """
    expect read_file("out/peaks.csv")?.lines().size == 1 + 2 * 2 * 7
    expect read_file("out/runs.csv")
      == "run,direction,q,scaled_to_q,samples,dead_taps\n1,0,100,100,3,0\n2,90,100,100,3,1\n"
    expect read_file("out/dead-taps.csv")
      == "run,tap,face,sensor,fault,covered_by,area\n2,S2,south,4,flat,S1,0.020000000\n"
    expect read_file("out/notices.txt") == ""
  })
}

test "a log from Windows gives the same" with scenarios {
  with_inputs(() => {
    text = "\u{feff}{example_log.replace("\n", "\r\n")}"
    expect reduce_text(text) == CommandResult { stdout: example_summary }
  })
}
