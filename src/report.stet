// The text of the results.
import unicode
import ./loads { Load }
import ./study { Study }

const load_columns = "time,force,fx,fy,mz"

fn load_cells(load: Load) -> Text { "{load.time},{load.force},{load.fx},{load.fy},{load.mz}" }

pub fn record_csv(record: [Load]) -> Text {
  var text = "{load_columns}\n"
  for load in record { text += "{load_cells(load)}\n" }
  text
}

// What's printed at the end: the worst direction for each floor.
pub fn summary(study: Study) -> Text {
  var rows: List<List<Text>> = [["floor", "direction", "run", "force", "fx", "fy", "mz"]]
  for peak in study.worst(:force) {
    load = peak.load
    rows.push([
      "{peak.floor}",
      "{peak.header.direction}",
      "{peak.header.run}",
      "{load.force}",
      "{load.fx}",
      "{load.fy}",
      "{load.mz}",
    ])
  }

  q = study.target_q else panic("a study with results has had a header")
  "Worst direction for each floor, in N and N m, at a dynamic pressure of {q} Pa\n"
    + unicode.format_table(rows, [unicode.Align.right; 7])
}
