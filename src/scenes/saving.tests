// The results appear whole or not at all, and never replace a folder.
import file_details
import sim
import unix
import server/scenarios {
  CommandResult, check_all_or_nothing, check_concurrent, main_host, read_file, run_command,
  write_file,
}
import ../main { example_summary, example_walls, light_gusts, on_floors, west_taps, with_inputs }

test "earlier results are never replaced" with scenarios {
  with_inputs(() => {
    expect run_command("taps log out").exit_code == 0
    earlier = read_file("out/floor-1/run-1.csv")
    stderr = "tap-reducer: the results weren't saved in out: it already exists\n"
    expect run_command("--q 9 taps log out") == CommandResult { exit_code: 3, stderr }
    expect read_file("out/floor-1/run-1.csv") == earlier
  })
}

test "a folder that holds someone's file is refused, and keeps it" with scenarios {
  with_inputs(west_taps(2, :sideways), light_gusts, () => {
    write_file("out/memo.txt", "keep this\n")
    stderr = "tap-reducer: the results weren't saved in out: it already exists\n"
    expect run_command("taps log out") == CommandResult { exit_code: 3, stderr }
    expect read_file("out/memo.txt") == "keep this\n"
  })
}

// Returns all that the disk knows about OUT, including its inode, mode, group and times.
fn out_details() -> unix.Metadata? {
  main_host()
    .run_function(() => file_details.metadata("out", follow: false) catch e { panic("{e}") })
}

// Makes a team's folder at OUT, and returns its details, or none if that name is taken.
fn make_team_folder(has_file: Bool) -> unix.Metadata? {
  is_made = main_host().run_function(() => {
    file_details.make_folder("out", 0o750, durable: false) catch _ { return false }
    file_details.chown("out", none, 50) catch e { panic("{e}") }
    true
  })

  if not is_made { return none }
  if has_file { write_file("out/memo", "keep this") }
  out_details()
}

test "a folder at OUT is refused and untouched, however it's spelled" with scenarios {
  (path, has_file) = (each("out", "out/", "./out", "out/.", "/here/out"), each(false, true))
  with_inputs(() => {
    before = make_team_folder(has_file)
    result = run_command("taps log {path}")
    expect result.exit_code == 3 and result.stdout == ""
    expect before is not none and out_details() == before
  })
}

test "a folder that's made at OUT during the command is never replaced" with scenarios {
  last_operation = 200
  operation = each(1..=last_operation)
  with_inputs(() => {
    (result, made) = sim.pause_at_file_operation(
      operation,
      1m,
      () => run_command("taps log out"),
      _ => make_team_folder(has_file: false),
    )

    if operation == last_operation { expect made is none }  // So no operation was passed over.
    if made is some(some(before)) {
      expect result.exit_code == 3 and out_details() == before
    } else {
      expect result == CommandResult { stdout: example_summary }
    }
  })
}

test "two commands with one output folder don't mix their results" with scenarios {
  with_inputs(() => check_concurrent("taps log out", "--q 9 taps log out", busy: ["busy"]))
}

test "whatever fails, the results are all there or not there" with scenarios {
  with_inputs(() => check_all_or_nothing("taps log out"))
}

test "whatever fails, the real floors' results are all there or not there" with scenarios {
  with_inputs(example_walls, () => check_all_or_nothing(on_floors))
}
