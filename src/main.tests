// These tests run the real main on a simulated machine.
import server/scenarios { CommandResult, run_command }

const tap_table = "tap,face,floor,x,y,z,facing,area,sensor,changes\nW1,west,1,-1,0,1,180,2,1,\n"

test "the table is read, or refused with exit code 2" with scenarios {
  scenarios.run(main, autostart: false, files: [("taps.csv", tap_table)], () => {
    expect run_command("taps.csv") == CommandResult { stdout: "1 taps on 1 floors\n" }
    expect run_command("x")
      == CommandResult { exit_code: 2, stderr: "tap-reducer: x: no such file or folder\n" }
  })
}
