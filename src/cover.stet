// Covers for dead taps. A dead tap's patch of wall stays where it is, on its own floor, and is
// divided among its neighbors, each of which lends its pressure to one piece.
import ./taps { Meters, Position, SquareMeters, Tap }

// A piece of a tap's area, and the tap whose pressure acts on it, by its position in the table.
pub data Share { source: Size, area: SquareMeters }

// Every tap on the face of this one is dead.
pub data DeadFace { tap: Size }

// This dead tap's face has working taps, but they're all beyond the reach.
pub data OutOfReach { tap: Size }

// How far a dead tap's neighbors may be from it. Where it's optional, none means any distance.
pub type Reach = Meters where it > 0

spec fn square(n: Int) -> Int { n * n }

spec fn distance_squared(a: Position, b: Position) -> Int {
  opaque
  square(a.x.units - b.x.units) + square(a.y.units - b.y.units) + square(a.z.units - b.z.units)
}

fn squared_gap(taps: [Tap], from: Size, to: Size) -> Int {
  require from < taps.size, to < taps.size
  claim result == distance_squared(taps[from].position, taps[to].position)
  claim 0 <= result <= 480_000_000_000_000_000

  dx = taps[from].position.x.units - taps[to].position.x.units
  dy = taps[from].position.y.units - taps[to].position.y.units
  dz = taps[from].position.z.units - taps[to].position.z.units
  dx * dx + dy * dy + dz * dz
}

pub spec fn can_cover(taps: [Tap], working: [Bool], dead: Int, other: Int) -> Bool {
  0 <= other < taps.size and working[other] and taps[other].face == taps[dead].face
}

// A near tap is a working one on the same face that's at most 1.5 times as far away as any other.
spec fn is_near(taps: [Tap], working: [Bool], dead: Int, source: Int) -> Bool {
  can_cover(taps, working, dead, source) and every other in 0..taps.size {
    if can_cover(taps, working, dead, other) {
      4 * distance_squared(taps[dead].position, taps[source].position)
        <= 9 * distance_squared(taps[dead].position, taps[other].position)
    }
  }
}

pub spec fn is_within(reach: Reach?, a: Position, b: Position) -> Bool {
  reach is not some(limit) or distance_squared(a, b) <= square(limit.units)
}

// A neighbor is a near tap that's within reach.
spec fn is_neighbor(taps: [Tap], working: [Bool], reach: Reach?, dead: Int, source: Int) -> Bool {
  is_near(taps, working, dead, source)
    and is_within(reach, taps[dead].position, taps[source].position)
}

// Whether some working tap on this one's face is within reach of it. That may be the tap itself.
spec fn has_cover(taps: [Tap], working: [Bool], reach: Reach?, tap: Int) -> Bool {
  any other in 0..taps.size {
    can_cover(taps, working, tap, other)
      and is_within(reach, taps[tap].position, taps[other].position)
  }
}

fn reaches(reach: Reach?, squared: Int) -> Bool {
  limit = reach else return true
  squared <= i128(limit.units) * i128(limit.units)
}

fn near_taps(taps: [Tap], working: [Bool], dead: Size) -> List<Size> {
  require working.size == taps.size, dead < taps.size
  claim every source in result { is_near(taps, working, dead, source) }
  claim every other in 0..taps.size {
    if is_near(taps, working, dead, other) { result.has(other) }
  }

  claim result.is_empty()
    == every other in 0..taps.size { not can_cover(taps, working, dead, other) }

  var candidates = List<Size>()
  for other, tap in taps {
    invariant every candidate in candidates { can_cover(taps, working, dead, candidate) }
    invariant every seen in 0..other {
      if can_cover(taps, working, dead, seen) { candidates.has(seen) }
    }

    if working[other] and tap.face == taps[dead].face { candidates.push(other) }
  }

  nearest = candidates.min_by(other => squared_gap(taps, dead, other)) else return []
  candidates.filter(
    other => 4 * squared_gap(taps, dead, other) <= 9 * squared_gap(taps, dead, nearest)
  )
}

// Weights go by inverse distance, which between two neighbors is a straight-line interpolation.
// Taps at the very same position count as one unit apart.
fn weight_at(squared: Int) -> Int {
  claim result >= 1

  distance = F64(max(squared, 1)).sqrt()
  (1e18 / distance).to_int(low: 1) else panic("the root of an Int is far below 1e18")
}

fn shares_of(taps: [Tap], working: [Bool], reach: Reach?, tap: Size) -> List<Share> {
  require working.size == taps.size, tap < taps.size
  claim succeeds == has_cover(taps, working, reach, tap)
  claim (fails DeadFace) == every other in 0..taps.size { not can_cover(taps, working, tap, other) }
  claim if succeeds { is_shared_out(taps, working, reach, tap, result) }
  claim every face: Text {
    if succeeds {
      units_held(taps, working, face, result) == units_on(face, taps[tap])
    }
  }

  if working[tap] { return [Share { source: tap, area: taps[tap].area }] }

  near = near_taps(taps, working, tap)
  if near.is_empty() { fail DeadFace { tap } }

  neighbors = near.filter(other => reaches(reach, squared_gap(taps, tap, other)))
  if neighbors.is_empty() { fail OutOfReach { tap } }

  weights = neighbors.map(neighbor => weight_at(squared_gap(taps, tap, neighbor)))
  areas = taps[tap].area.split_by_weights(weights) else panic("every weight is positive")
  List.filled_by(neighbors.size, i => Share { source: neighbors[i], area: areas[i] })
}

spec fn units_in(shares: [Share]) -> Int { shares.sum(share => share.area.units) }

// A working tap keeps its area. A dead one's goes, all of it, to its neighbors and nowhere else,
// and none of them is passed over.
pub spec fn is_shared_out(
  taps: [Tap],
  working: [Bool],
  reach: Reach?,
  tap: Int,
  shares: [Share],
) -> Bool {
  units_in(shares) == taps[tap].area.units
    and every share in shares {
      share.area >= 0
        and if working[tap] {
          share.source == tap
        } else {
          is_neighbor(taps, working, reach, tap, share.source)
        }
    }
    and every other in 0..taps.size {
      if not working[tap] and is_neighbor(taps, working, reach, tap, other) {
        any share in shares { share.source == other }
      }
    }
}

// The part of these shares that's held by the working taps of one face.
spec fn units_held(taps: [Tap], working: [Bool], face: Text, shares: [Share]) -> Int {
  shares.sum(share => {
    is_held = share.source < taps.size
      and share.source < working.size
      and working[share.source]
      and taps[share.source].face == face
    if is_held { share.area.units } else { 0 }
  })
}

spec fn units_on(face: Text, tap: Tap) -> Int {
  if tap.face == face { tap.area.units } else { 0 }
}

// Between them, a face's working taps hold exactly the area that the table gives that face.
pub spec fn keeps_area(taps: [Tap], working: [Bool], face: Text, shares: [List<Share>]) -> Bool {
  shares.sum(pieces => units_held(taps, working, face, pieces))
    == taps.sum(tap => units_on(face, tap))
}

// Returns, for each tap, how its area is divided. `working` says which taps aren't dead.
pub fn share_areas(taps: [Tap], working: [Bool], reach: Reach?) -> List<List<Share>> {
  require working.size == taps.size
  claim if succeeds {
    result.size == taps.size
      and every tap in 0..taps.size { is_shared_out(taps, working, reach, tap, result[tap]) }
  }

  claim every face: Text {
    if succeeds { keeps_area(taps, working, face, result) }
  }

  // It only gives up if some tap has no working tap on its face that's within reach.
  claim succeeds == every tap in 0..taps.size { has_cover(taps, working, reach, tap) }

  var shares = List<List<Share>>()
  for tap in 0..taps.size { shares.push(shares_of(taps, working, reach, tap)) }

  shares
}
