// The text of the results.
import csv
import unicode
import ./loads { Load, Total }
import ./log { Header }
import ./peaks { Measure, Peak }
import ./study { Study }
import ./total_peaks { LoadCase, TotalMeasure, TotalPeak }

const load_columns = "time,force,fx,fy,mz"
const peak_columns = "floor,peak,direction,run"
const total_columns = "{load_columns},moment,mx,my"

fn load_cells(load: Load) -> Text { "{load.time},{load.force},{load.fx},{load.fy},{load.mz}" }

pub fn record_csv(record: [Load]) -> Text {
  var text = "{load_columns}\n"
  for load in record { text += "{load_cells(load)}\n" }
  text
}

fn total_cells(total: Total) -> Text {
  "{load_cells(total.load)},{total.moment},{total.mx},{total.my}"
}

pub fn base_csv(record: [Total]) -> Text {
  var text = "{total_columns}\n"
  for total in record { text += "{total_cells(total)}\n" }
  text
}

fn peak_cells(floor: Int, name: Str, header: Header) -> Text {
  "{floor},{name},{header.direction},{header.run}"
}

fn peaks_csv(peaks: [Peak]) -> Text {
  var text = "{peak_columns},{load_columns}\n"
  for peak in peaks.sorted_by(peak => peak.floor) {
    text += "{peak_cells(peak.floor, peak.measure.name, peak.header)},{load_cells(peak.load)}\n"
  }

  text
}

fn total_peaks_csv(peaks: [TotalPeak]) -> Text {
  var text = "{peak_columns},{total_columns}\n"
  for peak in peaks.sorted_by(peak => peak.floor) {
    text += "{peak_cells(peak.floor, peak.measure.name, peak.header)},{total_cells(peak.total)}\n"
  }

  text
}

fn load_cases_csv(cases: [LoadCase]) -> Text {
  var text = "{peak_columns},{load_columns}\n"
  for case in cases {
    for own in case.loads {
      text += "{peak_cells(own.floor, case.measure.name, case.header)},{load_cells(own.load)}\n"
    }
  }

  text
}

fn runs_csv(study: Study) -> Text {
  var text = "run,direction,q,scaled_to_q,samples,dead_taps\n"
  for run in study.runs {
    text += "{run.header.run},{run.header.direction},{run.header.q},{scaled_q(study)},"
    text += "{run.sample_count},{run.dead_taps.size}\n"
  }

  text
}

fn dead_taps_csv(study: Study) -> Text {
  var out = csv.Writer.for_programs(',', line_ending: :lf)
  out.write_row(["run", "tap", "face", "sensor", "fault", "covered_by", "area"])
  for run in study.runs {
    for dead in run.dead_taps {
      tap = study.model[dead.tap]
      sensor = if dead.sensor is some(number) { "{number}" } else { "off" }
      for share in dead.shares {
        neighbor = study.model[share.source].name
        out.write_row([
          "{run.header.run}",
          tap.name,
          tap.face,
          sensor,
          dead.fault.name,
          neighbor,
          share.area.text(),
        ])
      }
    }
  }

  out.take_text()
}

fn total_files(study: Study) -> List<(Text, Text)> {
  if study.layout.real is none { return [] }

  worst = TotalMeasure.all.flat_map(measure => study.worst_totals(measure))
  [
    ("total-worst.csv", total_peaks_csv(worst)),
    ("total-peaks.csv", total_peaks_csv(study.total_peaks)),
    ("load-cases.csv", load_cases_csv(study.worst_cases())),
  ]
}

// Returns the name and the text of each file that's about the whole log.
pub fn summary_files(study: Study) -> List<(Text, Text)> {
  [
    ("worst.csv", peaks_csv(Measure.all.flat_map(measure => study.worst(measure)))),
    ("peaks.csv", peaks_csv(study.peaks)),
    ("runs.csv", runs_csv(study)),
    ("dead-taps.csv", dead_taps_csv(study)),
    ("notices.txt", study.notices.map(notice => "{notice.message()}\n").join("")),
  ] + total_files(study)
}

fn scaled_q(study: Study) -> F64 {
  study.target_q else panic("a study with results has reduced a run")
}

// Keeps the table from being read as the whole story when it isn't.
fn footnotes(study: Study) -> Text {
  var text = ""
  dead = Set.of(study.runs.flat_map(run => run.dead_taps.map(each => each.tap)))
  if not dead.is_empty() {
    text += "Covered for {dead.size.with_noun("dead tap", "dead taps")}: see dead-taps.csv\n"
  }

  if not study.notices.is_empty() {
    text += "Some of the log was left out or not fully corrected: see notices.txt\n"
  }

  text
}

fn base_table(study: Study) -> Text {
  if study.layout.real is none { return "" }

  var rows: List<List<Text>> = [["peak", "direction", "run", "value"]]
  for case in study.worst_cases() {
    value = case.measure.value(case.base)
    rows.push([case.measure.name, "{case.header.direction}", "{case.header.run}", "{value}"])
  }

  "Worst direction at the base\n" + unicode.format_table(rows, [unicode.Align.right; 4])
}

// What's printed at the end: the worst direction for each floor, and for the base.
pub fn summary(study: Study) -> Text {
  var rows: List<List<Text>> = [["floor", "direction", "run", "force", "fx", "fy", "mz"]]
  for peak in study.worst(:force) {
    load = peak.load
    rows.push([
      "{peak.floor}",
      "{peak.header.direction}",
      "{peak.header.run}",
      "{load.force}",
      "{load.fx}",
      "{load.fy}",
      "{load.mz}",
    ])
  }

  "Worst direction for each floor, in N and N m, at a dynamic pressure of {scaled_q(study)} Pa\n"
    + unicode.format_table(rows, [unicode.Align.right; 7])
    + base_table(study)
    + footnotes(study)
}
