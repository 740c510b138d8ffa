// The real floors, and the heights between which each tap's wall runs.
import csv
import ./taps { Coordinate, Meters, TableError }

pub data Span { bottom: Coordinate, top: Coordinate } where bottom < top

pub fn Span.height(self) -> Meters { @top - @bottom }

pub spec fn Span.units_shared_with(self, other: Span) -> Int {
  max(min(@top.units, other.top.units) - max(@bottom.units, other.bottom.units), 0)
}

// Returns the heights that are in both, or none if the two at most touch.
pub fn Span.overlap(self, other: Span) -> Span? {
  claim @units_shared_with(other) == if result is some(both) { both.height().units } else { 0 }

  bottom = max(@bottom, other.bottom)
  top = min(@top, other.top)
  if bottom < top { Span { bottom, top } } else { none }
}

pub data Level { floor: Int, span: Span }

pub data Wall { tap: Text, span: Span }

// From the lowest floor up, with no gap and no overlap.
pub spec fn are_stacked(levels: [Level]) -> Bool {
  levels.size > 0
    and every i in 1..levels.size { levels[i].span.bottom == levels[i - 1].span.top }
    and every i in 0..levels.size {
      every j in 0..i { levels[j].floor < levels[i].floor }
    }
}

spec fn is_inside(span: Span, levels: [Level]) -> Bool {
  levels.size > 0
    and levels[0].span.bottom <= span.bottom
    and span.top <= levels[levels.size - 1].span.top
}

spec fn units_taken(wall: Span, levels: [Level]) -> Int {
  levels.sum(level => wall.units_shared_with(level.span))
}

// `walls` has an item for each tap, in the table's order.
pub type Building { pub readonly levels: List<Level>, pub readonly walls: List<Wall> }
  claim are_stacked(@levels)
  claim every wall in @walls { is_inside(wall.span, @levels) }

  // No wall is lost or counted twice: the floors' pieces of it add up to exactly its height.
  claim every wall in @walls { units_taken(wall.span, @levels) == wall.span.height().units }

// Heights are read as text, so that a bad one can be blamed on its floor or its tap.
data LevelRow { floor: Int, bottom: Text?, top: Text? }
pub data WallRow { tap: taps.Name, bottom: Text?, top: Text? }

LevelRow is csv.Csv
WallRow is csv.Csv

fn error(owner: Str, problem: Str) -> TableError { TableError { message: "{owner}: {problem}" } }

// A row or a table that stops short of its heights gets as far as `read_span`, which names it.
pub const row_options = csv.Options { header_rules: csv.HeaderRules { allow_short_rows: true } }
pub const cell_options = csv.RecordOptions { trim_cells: true, allow_missing: ["bottom", "top"] }

pub fn read_rows<T: csv.Csv + Owned>(text: Str) -> List<T> {
  csv.decode_with<T>(text, row_options, records: cell_options) catch e {
    fail TableError { message: "{e}" }
  }
}

fn read_height(cell: Str) -> Coordinate? { taps.coordinate(try cell.to_float()) }

fn read_span(owner: Str, bottom_cell: Text?, top_cell: Text?) -> Span {
  missing = error(owner, "it needs both a bottom and a top")
  bad = error(owner, "bottom and top must be numbers within 2,000 m of the origin")
  bottom = read_height(bottom_cell else fail missing) else fail bad
  top = read_height(top_cell else fail missing) else fail bad
  if bottom >= top { fail error(owner, "bottom must be below top") }
  Span { bottom, top }
}

// Reads the floors' file, which is CSV with a header row.
pub fn read_levels(text: Str) -> List<Level> {
  claim if succeeds { are_stacked(result) }

  levels = read_rows<LevelRow>(text)
    .map(row => Level {
      floor: row.floor,
      span: read_span("floor {row.floor}", row.bottom, row.top),
    })
    .sorted_by(level => level.floor)
  check_stacking(levels)
  levels
}

fn check_stacking(levels: [Level]) {
  proved require every i in 0..levels.size {
    every j in 0..i { levels[j].floor <= levels[i].floor }
  }

  claim succeeds == are_stacked(levels)

  if levels.is_empty() { fail TableError { message: "the file has no floors" } }

  // Repeats come first, since one would also look like a gap or an overlap.
  for at in 1..levels.size {
    floor = levels[at].floor
    if floor == levels[at - 1].floor { fail error("floor {floor}", "it's listed twice") }
  }

  for at in 1..levels.size {
    lower = levels[at - 1]
    upper = levels[at]
    if upper.span.bottom != lower.span.top {
      problem = if upper.span.bottom > lower.span.top { "leave a gap" } else { "overlap" }
      fail error(
        "floors {lower.floor} and {upper.floor} {problem}",
        "one ends at {lower.span.top} m, and the next begins at {upper.span.bottom} m",
      )
    }
  }
}

pub fn walls_of(rows: [WallRow]) -> List<Wall> {
  claim if succeeds { result.map(wall => wall.tap) == rows.map(row => row.tap) }

  rows.map(row => Wall { tap: row.tap, span: read_span("tap {row.tap}", row.bottom, row.top) })
}

pub fn Building.new(take levels: List<Level>, take walls: List<Wall>) -> Building {
  proved require are_stacked(levels)
  claim succeeds == every wall in old walls { is_inside(wall.span, old levels) }
  claim if succeeds { result.levels == old levels and result.walls == old walls }

  bottom = levels[0].span.bottom
  top = levels[levels.size - 1].span.top
  for wall in walls {
    if wall.span.bottom < bottom or wall.span.top > top {
      fail error(
        "tap {wall.tap}",
        "its wall reaches outside the floors, which run from {bottom} m to {top} m",
      )
    }
  }

  prove every wall in walls { units_taken(wall.span, levels) == wall.span.height().units } by {
    take_as_one(wall.span, levels)
  }

  Building { levels, walls }
}

// Between them, stacked floors take as much of a wall as one floor of their whole height would.
proof fn take_as_one(wall: Span, levels: [Level]) {
  require are_stacked(levels)

  spec bottom = levels[0].span.bottom.units
  spec top = levels[levels.size - 1].span.top.units
  claim bottom < top
  claim units_taken(wall, levels)
    == max(min(wall.top.units, top) - max(wall.bottom.units, bottom), 0)

  if levels.size > 1 { take_as_one(wall, levels[..levels.size - 1]) }
}
