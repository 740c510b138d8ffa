import ./cover
import ./layout { Layout }
import ./loads { Amount, Load }
import ./tables
import ./taps { Tap }

const columns = "tap,face,floor,x,y,z,facing,area,sensor,changes,bottom,top\n"

fn floors_of(model: [Tap], planned: Layout) -> List<Floor> {
  shares = cover.share_areas(model, List.filled(model.size, true), none)
  sensors = model.map(tap => tap.tube.first_sensor)
  planned.plans.map(plan => Floor.new(plan, model, shares, sensors, 1.0))
}

data Tower { levels: List<Level>, floors: List<Floor> }

fn tower(tap_rows: Str, floor_rows: Str) -> Tower {
  given = tables.read(columns + tap_rows, "floor,bottom,top\n{floor_rows}")
  real = given.layout.real else panic("it was given floors")
  Tower { levels: real.levels, floors: floors_of(given.model, given.layout) }
}

fn Tower.totals(self, readings: [List<F64>]) -> Totals {
  samples = List.filled_by(readings.size, at => Scan { time: Time(at), pressures: readings[at] })
  add_up(Header { run: 1, direction: 0.0, q: 1.0 }, @levels, @floors, samples)
}

test "a push along +x overturns about +y, and one along +y about -x" {
  corner = tower("W,w,1,0,0,0,180,1,1,,4,10\nS,s,1,0,0,0,270,1,2,,5,9\n", "1,2,5\n2,5,6\n3,6,10")
  load = Load { time: 0, force: 5, fx: 3, fy: 4, mz: 0 }
  expect corner.totals([[3.0, 4.0]]).base == [Total { load, moment: 25, mx: -20, my: 15 }]
}

test "floors that peak at different times aren't added up, and each overturns about its own bottom" {
  pair = tower("A,w,1,0,0,0,180,1,1,,0,2\nB,w,1,0,0,0,180,1,2,,2,6\n", "1,0,2\n2,2,6")
  peaks = pair.totals([[40.0, 5.0], [10.0, 30.0], [30.0, 10.0]]).envelope.peaks
  found = peaks
    .filter(peak => peak.measure is :force | :moment)
    .map(
      peak => (
        peak.floor,
        peak.measure,
        F64(peak.instant.load.time),
        F64(peak.measure.value(peak.instant)),
      )
    )
  expect found == [
    (2, :force, 1.0, 30.0),
    (2, :moment, 1.0, 60.0),
    (1, :force, 0.0, 45.0),
    (1, :moment, 1.0, 130.0),
  ]
}

test "totals are added up before they're rounded" {
  thin = tower("W,w,1,0,0,0,180,0.0000012,1,,0,3\n", "1,0,1\n2,1,2\n3,2,3")
  expect thin.floors.all(floor => floor.load_at(Scan { time: 0, pressures: [1.0] })?.fx == 0)
  expect thin.totals([[1.0]]).base[0].load.fx == 0.000001
}

test "a total that's too large fails on any floor, even if the base's fits" {
  opposed = tower(
    "A,w,1,0,0,0,180,1,1,,0,0.1\nB,w,1,0,0,0,180,2,2,,0.1,0.3\n",
    "1,0,0.1\n2,0.1,0.2\n3,0.2,0.3",
  )
  expect opposed.totals([[-5e11, 5e11]]).base[0].load.fx == 500_000_000_000
  expect opposed.totals([[0.0, 0.0], [-6e11, 6e11]]) fails TooLarge { floor: 2, time: 1 }
}

test "a moment may be too large though mx and my both fit" {
  corner = tower("W,w,1,0,0,0,180,1,1,,0,200\nS,s,1,0,0,0,270,1,2,,0,200\n", "1,0,200")
  expect corner.totals([[7e9, 7e9]]).base.size == 1
  expect corner.totals([[8e9, 8e9]]) fails TooLarge { floor: 1, time: 0 }
}

// Heights are in meters, between -5 and 15.
type Height = Int where -5 <= it <= 14
data Patch { x: i8, y: i8, facing: u8, area: u8, ends: (Height, Height), pressure: i8 }
type Patches = List<Patch> where 1 <= it.size <= 6
type Slabs = List<Height> where it.size <= 8

fn Patch.bottom(self) -> Int { min(@ends.0, @ends.1) }
fn Patch.top(self) -> Int { max(@ends.0, @ends.1) + 1 }

fn is_near(amount: Amount, exact: F64, roundings: Int = 1) -> Bool {
  (F64(amount) - exact).abs() <= 0.51e-6 * F64(roundings)
}

test "however the floors cut the walls, none is lost or counted twice" (
  patches: Patches,
  slabs: Slabs,
) {
  var tap_rows = "", floor_rows = ""
  for at, patch in patches {
    tap_rows += "t{at},f,1,{patch.x / 4},{patch.y / 4},0,{2 * Int(patch.facing)},{Int(patch.area) + 1},"
    tap_rows += "{at + 1},,{patch.bottom()},{patch.top()}\n"
  }

  cuts = Set.of(slabs.map(slab => Int(slab)) + [-5, 15]).keys().sorted()
  for at in 1..cuts.size { floor_rows += "{at},{cuts[at - 1]},{cuts[at]}\n" }

  sample = Scan { time: 0, pressures: patches.map(patch => F64(patch.pressure)) }
  model = taps.read_table(columns + tap_rows)
  uncut = floors_of(model, Layout.of_table(model))[0].sums_at(sample)
  cut = tower(tap_rows, floor_rows)
  own = cut.floors.map(floor => floor.record([sample])[0])
  base = cut.totals([sample.pressures]).base[0]

  expect is_near(base.load.fx, uncut.fx) and is_near(own.sum(load => load.fx), uncut.fx, own.size)
  expect is_near(base.load.fy, uncut.fy) and is_near(own.sum(load => load.fy), uncut.fy, own.size)
  expect is_near(base.load.mz, uncut.mz) and is_near(own.sum(load => load.mz), uncut.mz, own.size)

  // Each wall overturns the base as if it were whole, and its force were at its middle.
  var mx = 0.0, my = 0.0
  for patch in patches {
    push = -F64(patch.pressure) * F64(Int(patch.area) + 1)
    facing = F64(2 * Int(patch.facing)).to_radians()
    arm = F64(patch.bottom() + patch.top()) / 2.0 + 5.0
    mx -= arm * push * facing.sin()
    my += arm * push * facing.cos()
  }

  expect is_near(base.mx, mx) and is_near(base.my, my) and is_near(base.moment, mx.hypot(my))
}
