import ./taps { Area, Coordinate }
import ./tubing { Tube }

fn tap_at(face: Str, x: Coordinate, z: Coordinate, area: Area = 1) -> Tap {
  position = Position { x, y: 0, z }
  Tap { name: "t", face, floor: 1, position, facing: 0.0, area, tube: Tube { first_sensor: none } }
}

fn share(source: Size, area: SquareMeters) -> Share { Share { source, area } }

test "the nearer neighbor gets more, and a tap beyond 1.5 times the nearest gets nothing" {
  wall = [tap_at("n", 0, 0), tap_at("n", -2, 0), tap_at("n", 0, 3), tap_at("n", 3.00001, 0)]
  expect share_areas(wall, [false, true, true, true], none)
    == [[share(1, 0.6), share(2, 0.4)], [share(1, 1)], [share(2, 1)], [share(3, 1)]]
}

test "weights follow distances that aren't a whole number of units" {
  wall = [tap_at("n", 0, 0), tap_at("n", 0.01, 0), tap_at("n", 0.01, 0.01)]
  expect share_areas(wall, [false, true, true], none)[0]
    == [share(1, 0.585786438), share(2, 0.414213562)]
}

test "many taps in one place share alike" {
  wall = List.filled(21, tap_at("n", 0, 0))
  shares = share_areas(wall, List.filled_by(21, at => at > 0), none)[0]
  expect shares.map(piece => piece.area) == List.filled(20, SquareMeters.units(50_000_000))
}

test "a dead neighbor, and a closer tap around the corner, are passed over" {
  wall = [tap_at("n", 0, 0), tap_at("e", 0.1, 0), tap_at("n", 1, 0), tap_at("n", 9, 0)]
  expect share_areas(wall, [false, true, false, true], none)[0] == [share(3, 1)]
}

test "an area that doesn't divide evenly still adds up" {
  wall = [tap_at("n", 0, 0), tap_at("n", 1, 0), tap_at("n", -1, 0), tap_at("n", 0, 1)]
  expect share_areas(wall, [false, true, true, true], none)[0]
    == [share(1, 0.333333334), share(2, 0.333333333), share(3, 0.333333333)]
}

test "taps in one place, or as far apart as can be, can cover for each other" {
  expect share_areas([tap_at("n", 5, 5), tap_at("n", 5, 5)], [false, true], none)[0]
    == [share(1, 1)]
  expect share_areas([tap_at("n", -2000, -2000), tap_at("n", 2000, 2000)], [false, true], none)[0]
    == [share(1, 1)]
}

test "a face with no working tap can't be covered" {
  expect share_areas([tap_at("n", 0, 0), tap_at("e", 1, 0)], [true, false], none) fails DeadFace {
    tap: 1,
  }
}

test "the reach only takes neighbors away, and a tap that's exactly at it stays" {
  wall = [tap_at("n", 0, 0), tap_at("n", -2, 0), tap_at("n", 1.8, 2.4), tap_at("n", 3.00001, 0)]
  working = [false, true, true, true]
  longest = Meters.units(Int.max_value())
  expect share_areas(wall, working, each(3, 4, longest))[0] == [share(1, 0.6), share(2, 0.4)]
  expect share_areas(wall, working, each(2, 2.99999))[0] == [share(1, 1)]
  expect share_areas(wall, working, 1.99999) fails OutOfReach { tap: 0 }
}

test "a dead tap, or one around the corner, is no help for being within reach" {
  wall = [tap_at("n", 0, 0), tap_at("e", 0.1, 0), tap_at("n", 1, 0), tap_at("n", 2, 0)]
  expect share_areas(wall, [false, true, false, true], 1.5) fails OutOfReach { tap: 0 }
}

type Face = north | east
data Spot { face: Face, x: i8, z: i8, area: u32, works: Bool }

fn wall_of(spots: [Spot]) -> List<Tap> {
  spots.map(spot => {
    tap_at(
      spot.face.name,
      Coordinate(spot.x),
      Coordinate(spot.z),
      SquareMeters.units(Int(spot.area) + 1),
    )
  })
}

test "each face's working taps end up with exactly its area" (spots: List<Spot>) {
  wall = wall_of(spots)
  shares = share_areas(wall, spots.map(spot => spot.works), none) catch DeadFace(dead) {
    expect not spots.any(spot => spot.face == spots[dead.tap].face and spot.works)
    return
  }

  for face in Face.all {
    held = shares.join([])
      .filter(piece => spots[piece.source].face == face and spots[piece.source].works)
    expect held.sum(piece => piece.area)
      == wall.filter(tap => tap.face == face.name).sum(tap => tap.area)
  }
}

type WholeMeters = Int where 1 <= it <= 400

test "a reach leaves just those of the usual neighbors that are within it" (
  spots: List<Spot>,
  meters: WholeMeters,
) {
  (wall, working) = (wall_of(spots), spots.map(spot => spot.works))
  usual = share_areas(wall, working, none) catch DeadFace(_) { return }
  kept = List.filled_by(spots.size, tap => {
    usual[tap].map(piece => piece.source).filter(source => {
      dx = F64(spots[source].x) - F64(spots[tap].x)
      dz = F64(spots[source].z) - F64(spots[tap].z)
      (dx * dx + dz * dz).sqrt() <= F64(meters)
    })
  })

  if kept.find_where(sources => sources.is_empty()) is some(first) {
    expect share_areas(wall, working, Meters(meters)) fails OutOfReach { tap: first }
    return
  }

  for tap, pieces in share_areas(wall, working, Meters(meters)) {
    expect pieces.map(piece => piece.source) == kept[tap]
    expect pieces.sum(piece => piece.area) == wall[tap].area
    if kept[tap].size == usual[tap].size { expect pieces == usual[tap] }
  }
}
