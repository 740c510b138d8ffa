// The command. It's the only module that touches files.
import cli
import io
import system
import ./taps

// Turns a wind tunnel's pressure log into floor-by-floor loads.
data Options {
  table: cli.File,  // the tap table, as CSV
}

Options is cli.Cli { table as "TAPS" }

fn complain(exit_code: u8, message: Str) -> u8 {
  io.report(exit_code, "tap-reducer: {system.unquoted_line(message)}")
}

fn main() -> u8 {
  options = cli.read<Options>("tap-reducer") catch e { return cli.report(e) }
  text = io.read_text(options.table.path()) catch e { return complain(2, e.unquoted()) }
  model = taps.read_table(text) catch e { return complain(2, "tap table: {e.message}") }
  Console.print("{model.size} taps on {taps.floors(model).size} floors")
  0
}
