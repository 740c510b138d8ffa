import ./walled_rows { WalledRows }

fn level(floor: Int, bottom: Coordinate, top: Coordinate) -> Level {
  Level { floor, span: Span { bottom, top } }
}

test "floors may skip numbers and come in any order, and their heights are rounded" {
  text = "top, floor, bottom\n2000, 14, 3.333334\n0,-1,-2000\n\n3.333326,2,0.000004\n,,\n"
  expect read_levels(text) == [level(-1, -2000, 0), level(2, 0, 3.33333), level(14, 3.33333, 2000)]
}

fn floors_refusal(rows: Str) -> Text {
  _ = read_levels("floor,bottom,top\n{rows}") catch e { return e.message }
  "accepted"
}

test floors_refusal {
  "1,0,3"               => "accepted"
  ""                    => "the file has no floors"
  "1,0,3\n2,3,6\n1,0,3" => "floor 1: it's listed twice"
  "1,0,3\n2,6,9\n2,3,6" => "floor 2: it's listed twice"
  "1,0,3\n5,3.00001,6"  => "floors 1 and 5 leave a gap: one ends at 3.00000 m, and the next begins at 3.00001 m"
  "1,0,3\n5,2.99999,6"  => "floors 1 and 5 overlap: one ends at 3.00000 m, and the next begins at 2.99999 m"
  "1,3,6\n2,0,3"        => "floors 1 and 2 overlap: one ends at 6.00000 m, and the next begins at 0.00000 m"
  "7,,3"                => "floor 7: it needs both a bottom and a top"
  "7,0, "               => "floor 7: it needs both a bottom and a top"
  "7,0"                 => "floor 7: it needs both a bottom and a top"
  "7,0,roof"            => "floor 7: bottom and top must be numbers within 2,000 m of the origin"
  "7,NaN,3"             => "floor 7: bottom and top must be numbers within 2,000 m of the origin"
  "7,0,2000.00001"      => "floor 7: bottom and top must be numbers within 2,000 m of the origin"
  "7,-2000.00001,0"     => "floor 7: bottom and top must be numbers within 2,000 m of the origin"
  "7,3,0"               => "floor 7: bottom must be below top"
  "7,3,3.000004"        => "floor 7: bottom must be below top"
  "1.5,0,3"             => "floor: must be a whole number, on line 2"
  "1,0,3,5"             => "a row has a different number of cells than the header, on line 2"
}

fn walls_refusal(table: Str) -> Text {
  levels = read_levels("floor,bottom,top\n1,-1,3\n2,3,6\n")
  _ = Building.new(levels, walls_of(WalledRows.parse(table).walls)) catch e { return e.message }
  "accepted"
}

test walls_refusal {
  "tap,bottom,top\na,-1,6"               => "accepted"
  "tap,bottom,top\na,-1.000004,6.000004" => "accepted"
  "tap,bottom,top\na,0,1\nb,-1.00001,6"  => "tap b: its wall reaches outside the floors, which run from -1.00000 m to 6.00000 m"
  "tap,bottom,top\na,-1,6.00001"         => "tap a: its wall reaches outside the floors, which run from -1.00000 m to 6.00000 m"
  "tap,z\na,1"                           => "tap a: it needs both a bottom and a top"
  "tap,bottom,top\na,0,1\nb,1,"          => "tap b: it needs both a bottom and a top"
  "tap,bottom,top\na,0,1\nb,1"           => "tap b: it needs both a bottom and a top"
  "tap,bottom,top\na,0,3m"               => "tap a: bottom and top must be numbers within 2,000 m of the origin"
  "tap,bottom,top\na,1,1"                => "tap a: bottom must be below top"
}

test "a height may be written in just the ways that z may" {
  z = each(
    "1",
    "+1",
    "1.",
    ".5",
    "-.5",
    "1e2",
    "1E-2",
    "0.000015",
    "1_0",
    "0x1",
    "inf",
    "1 0",
    "1e9",
  )
  table = "tap,face,floor,x,y,z,facing,area,sensor,changes\na,n,1,0,0,{z},0,1,1,\n"
  model = taps.read_table(table) catch _ {
    expect read_height(z) is none
    return
  }

  expect read_height(z) == model[0].position.z
}
