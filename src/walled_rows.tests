table Heading | text: Str {
  whole       | "tap,face,floor,x,y,z,facing,area,sensor,changes,bottom,top\n"
  after_a_gap | "\u{feff}\ntap,face,floor,x,y,z,facing,area,sensor,changes,bottom,top\r\n"
  no_heights  | "tap,face,floor,x,y,z,facing,area,sensor,changes\n"
  no_tap      | "name,face,floor,x,y,z,facing,area,sensor,changes,bottom,top\n"
  no_face     | "tap,wall,floor,x,y,z,facing,area,sensor,changes,bottom,top\n"
  two_tops    | "tap,face,floor,x,y,z,facing,area,sensor,changes, top,top\n"
  missing     | ""
}

table Line  | text: Str {
  good      | "A, west,1,0,0,1,180,1,1,,0,2\n"
  quoted    | "\"B\nC\",west,1,0,0,1,180,1,2,,0,2\r\n"
  no_name   | ",west,1,0,0,1,180,1,1,,0,2\n"
  bad_floor | "A,west,up,0,0,1,180,1,1,,0,2\n"
  short     | "A,west,1,0,0,1,180,1,1,\n"
  padded    | "A,west,1,0,0,1,180,1,1,,0,2,\n"
  long      | "A,west,1,0,0,1,180,1,1,,0,2,3\n"
  unclosed  | "\"A,west\n"
  empty     | "\n"
  blank     | ",,,,,,,,,,,\n"
  few_blank | ",,\n"
}

fn walls_then_taps(text: Str) -> Text {
  rows = WalledRows.parse(text) catch e { return "refused: {e.message}" }
  walls = "{rows.walls.map(wall => (wall.tap, wall.bottom else "", wall.top else ""))}"
  found = rows.tap_rows() catch e { return "{walls}, and then refused: {e.message}" }
  "{walls} {found.map(row => (row.tap, row.face, row.floor, row.sensor))}"
}

// The slow model leaves it all to the library, which reads the whole text twice.
fn model_walls_then_taps(text: Str) -> Text {
  rows = building.read_rows<WallRow>(text) catch e { return "refused: {e.message}" }
  walls = "{rows.map(wall => (wall.tap, wall.bottom else "", wall.top else ""))}"
  found = taps.read_rows(text) catch e { return "{walls}, and then refused: {e.message}" }
  "{walls} {found.map(row => (row.tap, row.face, row.floor, row.sensor))}"
}

test "one pass gives the rows and refusals of reading all the walls and then all the taps" (
  heading: Heading,
  lines: List<Line>,
  is_cut_off: Bool,
) {
  whole = heading.text + lines.map(line => line.text).join("")
  text = if is_cut_off { whole.trim_end() } else { whole[..] }
  expect walls_then_taps(text) == model_walls_then_taps(text)
}
