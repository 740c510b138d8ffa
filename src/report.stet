// The text of the results.
import csv
import unicode
import ./loads { Load }
import ./peaks { Measure, Peak }
import ./study { Study }
import ./totals { Total }

const load_columns = "time,force,fx,fy,mz"
const total_columns = "{load_columns},moment,mx,my"

fn load_cells(load: Load) -> Text { "{load.time},{load.force},{load.fx},{load.fy},{load.mz}" }

pub fn record_csv(record: [Load]) -> Text {
  var text = "{load_columns}\n"
  for load in record { text += "{load_cells(load)}\n" }
  text
}

fn total_cells(total: Total) -> Text {
  "{load_cells(total.load)},{total.moment},{total.mx},{total.my}"
}

pub fn base_csv(record: [Total]) -> Text {
  var text = "{total_columns}\n"
  for total in record { text += "{total_cells(total)}\n" }
  text
}

fn peaks_csv(peaks: [Peak]) -> Text {
  var text = "floor,peak,direction,run,{load_columns}\n"
  for peak in peaks.sorted_by(peak => peak.floor) {
    text += "{peak.floor},{peak.measure.name},{peak.header.direction},{peak.header.run},"
    text += "{load_cells(peak.load)}\n"
  }

  text
}

fn runs_csv(study: Study) -> Text {
  var text = "run,direction,q,scaled_to_q,samples,dead_taps\n"
  for run in study.runs {
    text += "{run.header.run},{run.header.direction},{run.header.q},{scaled_q(study)},"
    text += "{run.sample_count},{run.dead_taps.size}\n"
  }

  text
}

fn dead_taps_csv(study: Study) -> Text {
  var out = csv.Writer.for_programs(',', line_ending: :lf)
  out.write_row(["run", "tap", "face", "sensor", "fault", "covered_by", "area"])
  for run in study.runs {
    for dead in run.dead_taps {
      tap = study.model[dead.tap]
      sensor = if dead.sensor is some(number) { "{number}" } else { "off" }
      for share in dead.shares {
        neighbor = study.model[share.source].name
        out.write_row([
          "{run.header.run}",
          tap.name,
          tap.face,
          sensor,
          dead.fault.name,
          neighbor,
          share.area.text(),
        ])
      }
    }
  }

  out.take_text()
}

// Returns the name and the text of each file that's about the whole log.
pub fn summary_files(study: Study) -> List<(Text, Text)> {
  [
    ("worst.csv", peaks_csv(Measure.all.flat_map(measure => study.worst(measure)))),
    ("peaks.csv", peaks_csv(study.peaks)),
    ("runs.csv", runs_csv(study)),
    ("dead-taps.csv", dead_taps_csv(study)),
    ("notices.txt", study.notices.map(notice => "{notice.message()}\n").join("")),
  ]
}

fn scaled_q(study: Study) -> F64 {
  study.target_q else panic("a study with results has reduced a run")
}

// Keeps the table from being read as the whole story when it isn't.
fn footnotes(study: Study) -> Text {
  var text = ""
  dead = Set.of(study.runs.flat_map(run => run.dead_taps.map(each => each.tap)))
  if not dead.is_empty() {
    text += "Covered for {dead.size.with_noun("dead tap", "dead taps")}: see dead-taps.csv\n"
  }

  if not study.notices.is_empty() {
    text += "Some of the log was left out or not fully corrected: see notices.txt\n"
  }

  text
}

// What's printed at the end: the worst direction for each floor.
pub fn summary(study: Study) -> Text {
  var rows: List<List<Text>> = [["floor", "direction", "run", "force", "fx", "fy", "mz"]]
  for peak in study.worst(:force) {
    load = peak.load
    rows.push([
      "{peak.floor}",
      "{peak.header.direction}",
      "{peak.header.run}",
      "{load.force}",
      "{load.fx}",
      "{load.fy}",
      "{load.mz}",
    ])
  }

  "Worst direction for each floor, in N and N m, at a dynamic pressure of {scaled_q(study)} Pa\n"
    + unicode.format_table(rows, [unicode.Align.right; 7])
    + footnotes(study)
}
