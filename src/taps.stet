// The model's taps: where each one is, and how much of the wall it stands for.
import csv
import ./tubing { Sensor, Tube }

// Square meters. Areas are exact, so that sharing one out can't change a face's total.
pub type SquareMeters = Decimal(9)
pub type Area = SquareMeters where it > 0, "must be more than 0"

// The range keeps squared distances within an Int.
pub type Meters = Decimal(5)
pub type Coordinate = Meters where -2000 <= it <= 2000

pub data Position { x: Coordinate, y: Coordinate, z: Coordinate }

pub data Tap {
  name: Text,
  face: Text,
  floor: Int,
  position: Position,
  facing: F64,  // The wall's outward normal, in degrees counterclockwise from +x.
  area: Area,
  tube: Tube,
}

pub data TableError { message: Text }

pub type Name = Text where not it.is_empty(), "can't be blank"

pub data Row {
  tap: Name,
  face: Name,
  floor: Int,
  x: F64,
  y: F64,
  z: F64,
  facing: F64,
  area: Area,
  sensor: Text,
  changes: Text?,
}

Row is csv.Csv

// Rounds to 0.01 mm. Returns none for what Meters can't hold.
pub fn rounded(meters: F64) -> Meters? { Meters.from_float(meters, :half_even) }

pub fn coordinate(meters: F64) -> Coordinate? { Coordinate.of(try rounded(meters)) }

fn Row.position(self) -> Position? {
  Position { x: try coordinate(@x), y: try coordinate(@y), z: try coordinate(@z) }
}

fn Row.error(self, problem: Str) -> TableError { TableError { message: "tap {@tap}: {problem}" } }

fn Row.to_tap(self) -> Tap {
  position = @position() else fail @error("x, y and z must be within 2,000 m of the origin")
  if not @facing.is_finite() { fail @error("facing must be a number of degrees") }
  tube = Tube.read(@sensor, @changes else "") catch e { fail @error(e.message) }
  Tap { name: @tap, face: @face, floor: @floor, position, facing: @facing, area: @area, tube }
}

pub spec fn never_clash(taps: [Tap]) -> Bool { tubing.never_clash(taps.map(tap => tap.tube)) }

// Whether the table has this sensor in a `sensor` or `changes` cell, even for a run that never
// comes.
pub spec fn is_named(sensor: Sensor, taps: [Tap]) -> Bool {
  any tap in taps {
    tap.tube.first_sensor == sensor or any change in tap.tube.changes { change.sensor == sensor }
  }
}

// No wall is split into two faces just by the case of the letters A to Z.
pub spec fn spells_faces_alike(taps: [Tap]) -> Bool {
  every tap in taps {
    every other in taps {
      if tap.face.lower_ascii() == other.face.lower_ascii() { tap.face == other.face }
    }
  }
}

fn check_faces(taps: [Tap]) {
  claim succeeds == spells_faces_alike(taps)

  var spellings = Map<Text, Text>()
  for at, tap in taps {
    invariant every earlier in taps[..at] {
      spellings.get(earlier.face.lower_ascii()) == earlier.face
    }

    invariant every key, face in spellings {
      any earlier in taps { earlier.face == face and earlier.face.lower_ascii() == key }
    }

    first = spellings.get_or_insert(tap.face.lower_ascii(), tap.face)
    if first != tap.face {
      fail TableError {
        message: "tap {tap.name}: faces {first} and {tap.face} differ only in case",
      }
    }
  }
}

pub const cell_options = csv.RecordOptions { trim_cells: true }

// Parses the tap table, which is CSV with a header row.
pub fn read_rows(text: Str) -> List<Row> {
  csv.decode<Row>(text, ',', cell_options) catch e { fail TableError { message: "{e}" } }
}

pub fn read_table(text: Str) -> List<Tap> { of_rows(read_rows(text)) }

pub fn of_rows(rows: [Row]) -> List<Tap> {
  claim if succeeds { not result.is_empty() and never_clash(result) }
  claim if succeeds { spells_faces_alike(result) }
  claim if succeeds { result.map(tap => tap.name) == rows.map(row => row.tap) }

  if rows.is_empty() { fail TableError { message: "the table has no taps" } }

  var names = Set<Text>()
  for row in rows {
    if names.has(row.tap) { fail row.error("it's listed twice") }
    names.add(row.tap)
  }

  taps = rows.map(row => row.to_tap())
  tubing.check_for_clashes(taps.map(tap => tap.tube)) catch clash {
    pair = "taps {taps[clash.first].name} and {taps[clash.second].name}"
    fail TableError { message: "{pair} are both on sensor {clash.sensor} in run {clash.run}" }
  }

  check_faces(taps)
  taps
}

// Returns the floors that have taps, from the lowest up.
pub fn floors(taps: [Tap]) -> List<Int> {
  claim every tap in taps { result.has(tap.floor) }
  claim every floor in result {
    any tap in taps { tap.floor == floor }
  }

  claim every i in 0..result.size {
    every j in 0..i { result[j] < result[i] }
  }

  Set.of(taps.map(tap => tap.floor)).keys().sorted()
}
