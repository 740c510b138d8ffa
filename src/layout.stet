// Which floors get loads, and which pieces of wall each one takes.
import ./building { Building, Level, Span, Wall }
import ./taps { Tap }

// `part` is how much of a tap's wall this is, and `tap` is a position in the table. `arm` is the
// meters from the floor's bottom up to the piece's middle, or 0 if there are no real floors.
pub data Piece { tap: Size, part: F64, arm: F64 = 0.0 }

pub data Plan { floor: Int, pieces: List<Piece> }

// The floor has one piece of each wall that it shares some height with, in proportion to that
// height.
spec fn Plan.is_cut_from(self, level: Level, walls: [Wall]) -> Bool {
  @floor == level.floor
    and @pieces.map(piece => Int(piece.tap))
      == range_list(0, walls.size).filter(tap => walls[tap].span.units_shared_with(level.span) > 0)
    and every piece in @pieces {
      piece.tap < walls.size and identical(piece.part, part_of(walls[piece.tap].span, level.span))
    }
}

spec fn part_of(wall: Span, level: Span) -> F64 {
  F64(wall.units_shared_with(level)) / F64(wall.top.units - wall.bottom.units)
}

// `real` is none if the floors are those that the tap table names.
pub type Layout { pub readonly plans: List<Plan>, pub readonly real: Building? = none }
  // From the lowest floor up.
  claim every i in 0..@plans.size {
    every j in 0..i { @plans[j].floor < @plans[i].floor }
  }

  claim if @real is some(real) {
    @plans.size == real.levels.size
      and every at, level in real.levels { @plans[at].is_cut_from(level, real.walls) }
  }

// The floor has the whole wall of each tap that the table puts on it, and no other.
spec fn Plan.follows_table(self, model: [Tap]) -> Bool {
  @pieces.map(piece => Int(piece.tap))
      == range_list(0, model.size).filter(tap => model[tap].floor == @floor)
    and every piece in @pieces { piece.part == 1.0 }
}

spec fn Layout.has_floor(self, floor: Int) -> Bool {
  any plan in @plans { plan.floor == floor }
}

// Whether the walls that are laid out are those of just these taps.
pub spec fn Layout.is_for(self, model: [Tap]) -> Bool {
  opaque
  if @real is some(real) {
    real.walls.map(wall => wall.tap) == model.map(tap => tap.name)
  } else {
    every tap in model { @has_floor(tap.floor) }
      and every plan in @plans { plan.follows_table(model) and not plan.pieces.is_empty() }
  }
}

fn plan_by_table(floor: Int, model: [Tap]) -> Plan {
  claim result.floor == floor and result.follows_table(model)

  var pieces = List<Piece>()
  for at, tap in model {
    if tap.floor == floor { pieces.push(Piece { tap: at, part: 1.0 }) }
  }

  Plan { floor, pieces }
}

fn piece_of(tap: Size, wall: Span, level: Span) -> Piece? {
  shared = wall.overlap(level) else return none
  part = F64(shared.height().units) / F64(wall.height().units)
  Piece { tap, part, arm: F64(shared.bottom - level.bottom) + F64(shared.height()) / 2.0 }
}

// The floor takes the piece of each wall that's between its own bottom and top.
fn plan_by_height(level: Level, walls: [Wall]) -> Plan {
  claim result.is_cut_from(level, walls)

  var pieces = List<Piece>()
  for tap, wall in walls {
    if piece_of(tap, wall.span, level.span) is some(piece) { pieces.push(piece) }
  }

  Plan { floor: level.floor, pieces }
}

// The floors that the tap table names.
pub fn Layout.of_table(model: [Tap]) -> Layout {
  claim result.real is none and result.is_for(model)

  Layout { plans: taps.floors(model).map(floor => plan_by_table(floor, model)) }
}

// The real floors, whatever the tap table names.
pub fn Layout.of_building(model: [Tap], real: Building) -> Layout {
  proved require real.walls.map(wall => wall.tap) == model.map(tap => tap.name)
  claim result.real is some(kept) and identical(kept, real) and result.is_for(model)

  Layout { plans: real.levels.map(level => plan_by_height(level, real.walls)), real }
}

pub fn Layout.floors(self) -> List<Int> { @plans.map(plan => plan.floor) }
