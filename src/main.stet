// The command. It's the only module that touches files.
import cli
import error
import file_trees { TreeWriter }
import io
import system
import ./cover { Reach }
import ./health { Limits, Stretch }
import ./loads { Load, Total }
import ./log { LogError, Parser }
import ./reduce { Reduced }
import ./report
import ./setup { Setup }
import ./study { NoSuchSensor, Study }
import ./tables { Tower }
import ./taps { TableError }
import ./tubing { Sensor }

type Positive = F64 where it > 0.0 and it.is_finite(), "must be a number above 0"

type Distance = F64
  where it > 0.0 and taps.rounded(it) != 0, "must be above 0, to the nearest 0.01 mm"

// Turns a wind tunnel's pressure log into floor-by-floor loads.
data Options {
  table: cli.File,              // the tap table, as CSV
  log: cli.FileOrDash,          // the log, or - for standard input
  out: cli.File,                // a new folder for the results
  floors: cli.File?,            // give loads and totals for the real floors in this CSV file
  q: Positive?,                 // scale loads to this dynamic pressure, not the first reduced run's
  flat_below: Positive = 0.01,  // a tap is dead if it fluctuates by less than this part of Q
  stretch: Stretch = 500,       // look for flat taps in stretches of this many samples
  max_drift: Positive = 0.2,    // a tap is dead if its zero moves by more than this part of Q
  reach: Distance?,             // a dead tap's neighbors can't be farther from it than this
}

Options is cli.Cli {
  table as "TAPS",
  log as "LOG",
  out as "OUT",
  floors as "--floors FILE",
  q as "--q PASCALS",
  flat_below as "--flat-below PART",
  stretch as "--stretch SAMPLES",
  max_drift as "--max-drift PART",
  reach as "--reach METERS"
}

// A distance that's too long for Meters is far beyond any two taps, so it's the same as no reach.
fn Options.rounded_reach(self) -> Reach? { Reach(try taps.rounded(try @reach)) }

type NothingToReport {}

fn save_records(reduced: Reduced, edit folder: TreeWriter) {
  claim if succeeds {
    TreeWriter.add_file.calls.size == reduced.records.size + Int(reduced.totals is not none)
  }

  claim before report.record_csv<Total>(record) {
    reduced.totals is some(totals) and totals.base == record
  }

  claim before report.record_csv<Load>(loads) {
    any record in reduced.records { record.instants == loads }
  }

  for record in reduced.records {
    name = "floor-{record.floor}/run-{reduced.header.run}.csv"
    folder.add_file(name, add => add(report.record_csv(record.instants)))
  }

  if reduced.totals is some(totals) {
    folder.add_file("base/run-{reduced.header.run}.csv", add => add(report.record_csv(totals.base)))
  }
}

fn save_finished_runs(edit study: Study, edit folder: TreeWriter, log_has_ended: Bool) {
  claim identical(study.progress, old study.progress) and study.intake == old study.intake
  claim identical(study.collector.zeros, old study.collector.zeros)
  claim if succeeds and log_has_ended { study.collector.waiting.is_empty() }
  claim if succeeds {
    after Study.reduce_next(_, _) returned some(reduced) { save_records(reduced) returned _ }
  }

  while study.reduce_next(log_has_ended) is some(reduced) { save_records(reduced, edit folder) }
}

spec fn rows_read(keyword: [u8]) -> Int {
  io.Reader.read_line.calls.count(
    call => call.result is some(some(row)) and log.begins_with(row, keyword)
  )
}

// Each RUN or SAMPLE row so far has been taken in or rejected, unless the parser still holds it.
spec fn accounts_for_rows(study: Study, holds_header: Bool, holds_sample: Bool) -> Bool {
  lost_headers = rows_read("RUN") - study.intake.runs.size - Int(holds_header)
  lost_samples = rows_read("SAMPLE") - study.intake.sample_count - Int(holds_sample)
  lost_headers >= 0
    and lost_samples >= 0
    and lost_headers + lost_samples <= study.intake.rejections.size
}

fn reduce_log(edit study: Study, edit input: io.Reader, edit folder: TreeWriter) {
  proved require study.is_new()

  claim if succeeds {
    last io.Reader.read_line returned none
      and accounts_for_rows(study, false, false)
      and study.collector.waiting.is_empty()
  }

  // With no notice, every run and every sample in the log has been reduced.
  claim if succeeds and study.notices.is_empty() {
    study.runs.size == rows_read("RUN")
      and study.runs.sum(run => run.sample_count) == rows_read("SAMPLE")
  }

  // The parser gets every row as it was read, and the study gets every entry as it was parsed.
  claim before Parser.add_row(_, row, _) {
    last io.Reader.read_line returned some(given) and row == given
  }

  claim if succeeds {
    Parser.add_row.calls.size == io.Reader.read_line.calls.size - 1
  }

  claim before Study.add(_, entry) {
    (last Parser.add_row returned some(parsed) and identical(entry, parsed))
      or (last Parser.end_record returned some(ended) and identical(entry, ended))
  }

  var parser = Parser.new(), row_start = 0
  while input.read_line() is some(row) {
    invariant identical(study.progress, parser.progress)
    invariant accounts_for_rows(study, parser.has_open_header(), parser.has_open_sample())

    has_no_ending = input.position() - row_start == row.size
    row_start = input.position()
    entry = parser.add_row(row, is_cut_off: has_no_ending) else continue
    study.add(entry)
    save_finished_runs(edit study, edit folder, log_has_ended: false)
  }

  if parser.end_record() is some(entry) { study.add(entry) }
  save_finished_runs(edit study, edit folder, log_has_ended: true)
  if study.runs.is_empty() { fail NothingToReport {} }

  // Each rejection has a notice, so with no notice every row was taken in.
  prove if study.notices.is_empty() { study.intake.rejections.first() is none }
}

// The folder appears whole or not at all, and never replaces one that's there, even an empty one.
fn save_results(edit study: Study, options: Options) {
  proved require study.is_new()

  var input = io.reader_or_stdin(options.log.path())
  tree = system.TreeOptions {
    max_total_bytes: Size.largest(),
    max_entries: Size.largest(),
    mode: 0o666,
  }

  file_trees.save_tree_with(options.out.path(), tree, (edit folder) => {
    reduce_log(edit study, edit input, edit folder)
    study.note_unnamed_sensors()
    for (name, text) in report.summary_files(study) { folder.add_file(name, add => add(text)) }
  })
}

fn read_tower(options: Options) -> Tower {
  tap_table = io.read_text(options.table.path())
  file = options.floors else return tables.read(tap_table, none)
  tables.read(tap_table, io.read_text(file.path()))
}

fn complain(exit_code: u8, message: Str) -> u8 {
  io.report(exit_code, "tap-reducer: {system.unquoted_line(message)}")
}

// Prints the notices, and returns the exit code that they call for.
fn print_notices(study: Study) -> u8 {
  claim (result == 0) == study.notices.is_empty()
  claim complain.calls.size == study.notices.size

  for notice in study.notices { _ = complain(1, notice.message()) }
  if study.notices.is_empty() { 0 } else { 1 }
}

fn main() -> u8 {
  // Success means that the whole log was reduced and saved, with nothing to tell.
  claim if result == 0 {
    cli.read<Options> failed _
      or (save_results returned _
        and any reduce_log(study, _, _) returned _ { study.notices.is_empty() })
  }

  // It also means that the table names every sensor that worked in a reduced run.
  claim if result == 0 {
    cli.read<Options> failed _ or any save_results(study, _) returned _ {
      every sensor: Sensor { not study.has_unnamed_sensor(sensor) }
    }
  }

  options = cli.read<Options>("tap-reducer") catch e { return cli.report(e) }
  tower = read_tower(options) catch failure {
    return match failure {
      io.Error(e) => complain(2, e.unquoted())
      TableError(e) => complain(2, e.message)
    }
  }

  limits = Limits {
    flat_below: options.flat_below,
    max_drift: options.max_drift,
    stretch: options.stretch,
  }

  setup = Setup.new(tower.model, tower.layout, limits, options.rounded_reach())
  var study = Study.new(setup, options.q)
  save_results(edit study, options) catch failure {
    _ = print_notices(study)
    return match failure {
      io.Error(e) => complain(2, e.unquoted())
      LogError(e) => complain(2, "line {e.line}: {e.message}")
      NoSuchSensor(e) =>
        complain(2, "tap {e.tap} is on sensor {e.sensor}, but the log has only {e.sensor_count}")
      NothingToReport(_) => complain(2, "the log has no run that could be reduced")
      error.Error(e) => complain(3, "the results weren't saved in {options.out}: {e}")
    }
  }

  exit_code = print_notices(study)
  io.with_stdout(add => add(report.summary(study))) catch e {
    return complain(3, "the results were saved, but the summary was lost: {e.unquoted()}")
  }

  exit_code
}
