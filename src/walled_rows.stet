// Parses the tap table for use with real floors, where each row is both a wall and a tap.
//
// A flaw in any wall is refused before a flaw in any tap, so that a row that stops short of its
// heights is refused by its tap's name. `csv.decode` would stop at that row, so this goes through
// the rows itself, and puts off what's only wrong with a tap. WallRow and Row stay two records,
// since the refusal of a missing column lists the columns that its record doesn't use.
import csv
import ./building { WallRow }
import ./taps { Row, TableError }

pub type WalledRows {
  pub readonly walls: List<WallRow> = [],
  taps: List<Row> = [],

  // The first reason why a row can't be read as a tap.
  flaw: Text? = none,
}
  claim if @flaw is none { @walls.map(wall => wall.tap) == @taps.map(row => row.tap) }

fn WalledRows.put_off(edit self, flaw: Str) {
  if @flaw is none { @flaw = flaw }
}

// Given just the header, the library checks its columns, even if no row follows.
fn WalledRows.check_header(edit self, header: Str) {
  _ = building.read_rows<WallRow>(header)
  _ = taps.read_rows(header) catch e { return @put_off(e.message) }
}

fn WalledRows.add_row(edit self, reader: csv.LineReader) {
  if reader.row.size != reader.names.size {
    @put_off("{csv.ParseError { line: reader.line, kind: :wrong_cell_count }}")
  }

  // A spreadsheet saves a blank row as `,,`.
  if reader.row.all(cell => cell.is_empty()) { return }

  wall = reader.decode<WallRow>(building.cell_options) catch e {
    fail TableError { message: "{e}" }
  }

  row = reader.decode<Row>(taps.cell_options) catch e {
    @put_off("{e}")
    return @walls.push(wall)
  }

  // Both names are from the one cell, but only this lets the prover see that they're the same.
  @walls.push(WallRow { ..wall, tap: row.tap })
  @taps.push(row)
}

fn unreadable(reader: csv.LineReader, kind: csv.ErrorKind) -> TableError {
  TableError { message: "{csv.ParseError { line: reader.error_line(), kind }}" }
}

// Fails if the text isn't CSV, or a row can't be read as a wall.
pub fn WalledRows.parse(text: Str) -> WalledRows {
  var rows = WalledRows {}, reader = csv.named_line_reader_with(building.row_options), size = 0
  for line in text.split_inclusive('\n') {
    had_header = not reader.names.is_empty()
    size += line.size
    match reader.add_line(line) {
      :row => rows.add_row(reader)
      :need_input => if not had_header and not reader.names.is_empty() {
        rows.check_header(text[..size])
      }
      :invalid(kind) => fail unreadable(reader, kind)
    }
  }

  if reader.end() is :invalid(kind) { fail unreadable(reader, kind) }
  if reader.names.is_empty() { rows.check_header(text) }
  rows
}

// Fails with the flaw that was put off, if there was one.
pub fn WalledRows.tap_rows(self) -> [Row] {
  claim if succeeds { result.map(row => row.tap) == @walls.map(wall => wall.tap) }

  if @flaw is some(message) { fail TableError { message } }
  @taps
}
