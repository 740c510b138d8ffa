import ./tables

const table = """
  tap,face,floor,x,y,z,facing,area,sensor,changes,bottom,top
  Low,west,7,-5,2,14,180,80,1,,10,18
  High,west,3,-5,-1,22,180,40,2,,18,26
  """

fn parts(layout: Layout) -> Text {
  "{layout.plans.map(plan => (plan.floor, plan.pieces.map(piece => (piece.tap, piece.part, piece.arm))))}"
}

test "without real floors, each tap's whole wall is on the floor that the table gives" {
  expect parts(Layout.of_table(taps.read_table(table))) == "[(3, [(1, 1, 0)]), (7, [(0, 1, 0)])]"
}

test "each real floor takes the pieces between its own bottom and top" {
  floors = "floor,bottom,top\n-1,6,10\n11,10,14\n12,14,20\n14,20,26\n"
  expect parts(tables.read(table, floors).layout)
    == "[(-1, []), (11, [(0, 0.5, 2)]), (12, [(0, 0.5, 2), (1, 0.25, 5)]), (14, [(1, 0.75, 3)])]"
}
