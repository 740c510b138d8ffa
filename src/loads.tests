import ./cover
import ./taps { read_table }

// Floor 1 has a tap on each side of a box, and floor 2 has one above the west tap.
const box = """
  tap,face,floor,x,y,z,facing,area,sensor,changes
  W1,west,1,-1,0.5,1,180,2,1,
  E1,east,1,1,0.5,1,0,2,2,
  S1,south,1,0.25,-1,1,270,3,3,
  N1,north,1,0.25,1,1,90,3,4,
  W2,west,2,-1,-0.5,2,180,5,5,
  """

const all_working = [true; 5]

fn floor_of_box(number: Int, working: [Bool] = all_working, scale: F64 = 1.0) -> Floor {
  model = read_table(box)
  sensors = model.map(tap => tap.tube.first_sensor)
  plan = layout.Layout.of_table(model).plans[number - 1]
  Floor.new(plan, model, cover.share_areas(model, working, none), sensors, scale)
}

fn sample(pressures: [F64]) -> Scan { Scan { time: 1, pressures } }

test "pressure pushes inward and suction pulls outward, with a twist if they're off center" {
  expect floor_of_box(1).load_at(sample([10.0, -5.0, 0.0, 0.0, 99.0]))
    == Load { time: 1, force: 30, fx: 30, fy: 0, mz: -15 }
  expect floor_of_box(1).load_at(sample([-2.0, 0.0, 1.0, 0.0, 99.0]))
    == Load { time: 1, force: 5, fx: -4, fy: 3, mz: 2.75 }
}

test "the same pressure all around is no load" (pressure: i16) {
  expect floor_of_box(1).load_at(sample([F64(pressure); 5]))
    == Load { time: 1, force: 0, fx: 0, fy: 0, mz: 0 }
}

test "a covered tap's wall still loads its own floor, at its own position" {
  working = [true, true, true, true, false]
  readings = sample([10.0, 0.0, 0.0, 0.0, F64.nan()])
  expect floor_of_box(1, working).load_at(readings)
    == Load { time: 1, force: 20, fx: 20, fy: 0, mz: -10 }
  expect floor_of_box(2, working).load_at(readings)
    == Load { time: 1, force: 50, fx: 50, fy: 0, mz: 25 }
}

test "loads are scaled, and fail if that makes them too large" {
  samples = [sample([0.0, 0.0, 0.0, 0.0, 1.0])]
  expect floor_of_box(2, scale: 4.0).record(samples)[0].fx == 20
  expect floor_of_box(2, scale: each(1e12, 1e300)).record(samples) fails TooLarge {
    floor: 2,
    time: 1,
  }
}
