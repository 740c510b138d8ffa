// The text of the results.
import csv
import unicode
import ./envelope { Envelope }
import ./load_cases { LoadCase }
import ./loads { Load, Total }
import ./peaks { Instant, Measure, Peak }
import ./study { Study }

// How an instant is written in a CSV file.
pub trait Cells: Instant {
  const columns: Str
  cells(self) -> Text
}

Load is Cells {
  columns = "time,force,fx,fy,mz"
  fn cells(self) -> Text { "{@time},{@force},{@fx},{@fy},{@mz}" }
}

Total is Cells {
  columns = "time,force,fx,fy,mz,moment,mx,my"
  fn cells(self) -> Text { "{@load.cells()},{@moment},{@mx},{@my}" }
}

pub fn record_csv<T: Cells>(instants: [T]) -> Text {
  var text = "{T.columns}\n"
  for instant in instants { text += "{instant.cells()}\n" }
  text
}

fn peaks_csv<T: Cells>(peaks: [Peak<T>]) -> Text {
  var text = "floor,peak,direction,run,{T.columns}\n"
  for peak in peaks {
    text += "{peak.floor},{peak.measure.name},{peak.header.direction},{peak.header.run},"
    text += "{peak.instant.cells()}\n"
  }

  text
}

fn each_run_csv<T: Cells>(envelope: Envelope<T>) -> Text {
  peaks_csv(envelope.peaks.sorted_by(peak => peak.floor))
}

fn worst_csv<T: Cells>(envelope: Envelope<T>) -> Text {
  peaks_csv(Measure.all.flat_map(measure => envelope.worst(measure)).sorted_by(peak => peak.floor))
}

// Each case has a row for every floor.
fn load_cases_csv(cases: [Peak<LoadCase>]) -> Text {
  peaks_csv(cases.flat_map(case => {
    case.instant.loads.map(own => {
      Peak { header: case.header, floor: own.floor, measure: case.measure, instant: own.load }
    })
  }))
}

fn runs_csv(study: Study) -> Text {
  var text = "run,direction,q,scaled_to_q,samples,dead_taps\n"
  for run in study.runs {
    text += "{run.header.run},{run.header.direction},{run.header.q},{scaled_q(study)},"
    text += "{run.sample_count},{run.dead_taps.size}\n"
  }

  text
}

fn dead_taps_csv(study: Study) -> Text {
  var out = csv.Writer.for_programs(',', line_ending: :lf)
  out.write_row(["run", "tap", "face", "sensor", "fault", "covered_by", "area"])
  for run in study.runs {
    for dead in run.dead_taps {
      tap = study.setup.model[dead.tap]
      sensor = if dead.sensor is some(number) { "{number}" } else { "off" }
      for share in dead.shares {
        neighbor = study.setup.model[share.source].name
        out.write_row([
          "{run.header.run}",
          tap.name,
          tap.face,
          sensor,
          dead.fault.name,
          neighbor,
          share.area.text(),
        ])
      }
    }
  }

  out.take_text()
}

fn total_files(study: Study) -> List<(Text, Text)> {
  if study.setup.layout.real is none { return [] }

  [
    ("total-worst.csv", worst_csv(study.totals)),
    ("total-peaks.csv", each_run_csv(study.totals)),
    ("load-cases.csv", load_cases_csv(study.load_cases.worst())),
  ]
}

// Returns the name and the text of each file that's about the whole log.
pub fn summary_files(study: Study) -> List<(Text, Text)> {
  [
    ("worst.csv", worst_csv(study.loads)),
    ("peaks.csv", each_run_csv(study.loads)),
    ("runs.csv", runs_csv(study)),
    ("dead-taps.csv", dead_taps_csv(study)),
    ("notices.txt", study.notices.map(notice => "{notice.message()}\n").join("")),
  ] + total_files(study)
}

fn scaled_q(study: Study) -> F64 {
  study.target_q else panic("a study with results has reduced a run")
}

// Keeps the table from being read as the whole story when it isn't.
fn footnotes(study: Study) -> Text {
  var text = ""
  dead = Set.of(study.runs.flat_map(run => run.dead_taps.map(each => each.tap)))
  if not dead.is_empty() {
    text += "Covered for {dead.size.with_noun("dead tap", "dead taps")}: see dead-taps.csv\n"
  }

  if not study.notices.is_empty() {
    text += "Some of the log was left out or not fully corrected: see notices.txt\n"
  }

  text
}

fn base_table(study: Study) -> Text {
  if study.setup.layout.real is none { return "" }

  var rows: List<List<Text>> = [["peak", "direction", "run", "value"]]
  for case in study.load_cases.worst() {
    value = case.measure.value(case.instant.base)
    rows.push([case.measure.name, "{case.header.direction}", "{case.header.run}", "{value}"])
  }

  "Worst direction at the base\n" + unicode.format_table(rows, [unicode.Align.right; 4])
}

// What's printed at the end: the worst direction for each floor, and for the base.
pub fn summary(study: Study) -> Text {
  var rows: List<List<Text>> = [["floor", "direction", "run", "force", "fx", "fy", "mz"]]
  for peak in study.loads.worst(:force) {
    load = peak.instant
    rows.push([
      "{peak.floor}",
      "{peak.header.direction}",
      "{peak.header.run}",
      "{load.force}",
      "{load.fx}",
      "{load.fy}",
      "{load.mz}",
    ])
  }

  "Worst direction for each floor, in N and N m, at a dynamic pressure of {scaled_q(study)} Pa\n"
    + unicode.format_table(rows, [unicode.Align.right; 7])
    + base_table(study)
    + footnotes(study)
}
