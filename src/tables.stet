// Reads the tap table, and the floor table if there is one. This is where the order of their
// refusals is decided, and where each is told which table it's about.
import ./building { Building, Level }
import ./layout { Layout }
import ./taps { TableError, Tap }
import ./walled_rows { WalledRows }

pub data Tower { model: List<Tap>, layout: Layout }

pub spec fn Tower.is_sound(self) -> Bool {
  not @model.is_empty()
    and taps.never_clash(@model)
    and taps.spells_faces_alike(@model)
    and @layout.is_for(@model)
}

// With real floors, the walls are checked before the taps.
fn read_tap_table(text: Str, real_floors: List<Level>?) -> Tower {
  proved require real_floors is not some(levels) or building.are_stacked(levels)
  claim if succeeds { result.is_sound() }

  levels = real_floors else {
    model = taps.read_table(text)
    return Tower { model, layout: Layout.of_table(model) }
  }

  rows = WalledRows.parse(text)
  real = Building.new(levels, building.walls_of(rows.walls))
  model = taps.of_rows(rows.tap_rows())
  Tower { model, layout: Layout.of_building(model, real) }
}

// The floor table is checked before the tap table.
pub fn read(tap_table: Str, floor_table: Str?) -> Tower {
  claim if succeeds { result.is_sound() }

  var levels: List<Level>? = none
  if floor_table is some(text) {
    levels = building.read_levels(text) catch e {
      fail TableError { message: "floor table: {e.message}" }
    }
  }

  read_tap_table(tap_table, levels) catch e {
    fail TableError { message: "tap table: {e.message}" }
  }
}
