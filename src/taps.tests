const header = "tap,face,floor,x,y,z,facing,area,sensor,changes\n"

fn refusal(rows: Str) -> Text {
  _ = read_table("{header}{rows}") catch e { return e.message }
  "accepted"
}

test "a row becomes a tap, with its position rounded and its area exact" {
  taps = read_table("{header}N1, north, 3, 0.0333333333, 0.05, 0.4, 90, 0.001250001, 7, 2:9\n")
  position = Position { x: 0.03333, y: 0.05, z: 0.4 }
  tube = Tube { first_sensor: 7, changes: [tubing.Change { from_run: 2, sensor: 9 }] }
  expect taps == [
    Tap { name: "N1", face: "north", floor: 3, position, facing: 90.0, area: 0.001250001, tube },
  ]
}

test "a row's signs, fractions and capitals are kept" {
  tap = read_table("{header}b1,North,-2,-0.000016,0.000016,-2000,-22.5,1,off,\n")[0]
  expect (tap.name, tap.face, tap.floor, tap.facing) == ("b1", "North", -2, -22.5)
  expect tap.position == Position { x: -0.00002, y: 0.00002, z: -2000 }
}

test "floors are listed once each, from the lowest up" {
  expect floors(read_table("{header}a,n,10,0,0,0,0,1,1,\nb,n,2,0,0,0,0,1,2,\nc,n,10,0,0,0,0,1,3,"))
    == [2, 10]
}

test "a misspelled changes column isn't taken for no changes" {
  expect read_table("{header.replace("changes", "change")}a,n,1,0,0,0,0,1,1,2:3") fails TableError {
    ..,
  }
}

test refusal {
  ""                                       => "the table has no taps"
  "a,n,1,0,0,0,0,1,1,\na,s,1,0,0,0,0,1,2," => "tap a: it's listed twice"
  "a,n,1,0,2001,0,0,1,1,"                  => "tap a: x, y and z must be within 2,000 m of the origin"
  "a,n,1,0,0,0,NaN,1,1,"                   => "tap a: facing must be a number of degrees"
  "a,n,1,0,0,0,0,0,1,"                     => "area: must be more than 0, on line 2"
  "a,n,1,0,0,0,0,0.0000000015,1,"          => "area: must be a number with at most 9 decimal places, on line 2"
  "a,,1,0,0,0,0,1,1,"                      => "face: can't be blank, on line 2"
  "a,n,1,0,0,0,0"                          => "a row has a different number of cells than the header, on line 2"
  "a,n,1,0,0,0,0,1,1,4"                    => "tap a: a change must look like 4:17 or 4:off"
  "a,n,1,0,0,0,0,1,1,4:2\nb,n,1,0,0,0,0,1,2," => "taps a and b are both on sensor 2 in run 4"
}

// Spellings that have the same `wall` differ only in the case of the letters A to Z.
table Spelling | text: Str | wall: Int {
  lower        | "west"    | 1
  capital      | "West"    | 1
  mixed        | "wESt"    | 1
  numbered     | "west 2"  | 2
  shouted      | "WEST 2"  | 2
  joined       | "west2"   | 3
  accent       | "façade"  | 4
  big_letters  | "FAçADE"  | 4
  big_accent   | "faÇade"  | 5
}

test "a table is refused just if it spells a face in two cases, and both are named" (
  faces: [Spelling; 4],
) {
  // The taps' own names differ only in case, which is allowed.
  var rows = ""
  for at, name in ["ab", "aB", "Ab", "AB"] { rows += "{name},{faces[at].text},1,0,0,0,0,1,off,\n" }

  clashes = faces[..].flat_map(one => {
    faces
      .filter(other => other.wall == one.wall and other != one)
      .map(other => "faces {one.text} and {other.text} differ only in case")
  })

  if clashes.is_empty() {
    expect read_table("{header}{rows}").map(tap => tap.face) == faces[..].map(face => "{face.text}")
  } else {
    expect clashes.any(clash => refusal(rows).ends_with(clash))
  }
}
