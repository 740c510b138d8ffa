import ./cover { Share }
import ./health { Limits }
import ./scans { Scan, Time }

// Two taps on one wall swap tubes for run 2, and B is off from run 3.
const wall = """
  tap,face,floor,x,y,z,facing,area,sensor,changes
  A,west,1,-1,0,1,180,1,1,2:2
  B,west,2,-1,0,2,180,10,2,2:1 3:off
  """

const limits = Limits { flat_below: 0.01, max_drift: 0.2, stretch: 500 }

// Both sensors drift by 1 Pa a second, on top of these pressures.
fn run_of(number: Int, first: [F64], second: [F64], q: F64 = 100.0) -> Run {
  samples = List.filled_by(first.size, at => {
    Scan { time: Time(at + 1), pressures: [first[at] + F64(at + 1), second[at] + F64(at + 1)] }
  })

  zeros = [Scan { time: 0, pressures: [0.0, 0.0] }, Scan { time: 8, pressures: [8.0, 8.0] }]
  Run { header: Header { run: number, direction: 0.0, q }, samples, zeros }
}

fn reduced(run: Run, table: Str = wall, reach: Reach? = none) -> Reduced {
  model = taps.read_table(table)
  reduce(Setup(model, Layout.of_table(model), limits, reach), run, 100.0)
}

fn forces(run: Run) -> Text {
  "{reduced(run).records.map(record => record.instants.map(load => F64(load.fx)))}"
}

const gusts = [10.0, 40.0, 10.0]
const lulls = [30.0, 5.0, 20.0]

test "taps follow their tubes, and drift is taken out" {
  expect forces(run_of(1, gusts, lulls)) == "[[10, 40, 10], [300, 50, 200]]"
  expect forces(run_of(2, gusts, lulls)) == "[[30, 5, 20], [100, 400, 100]]"
}

test "a tap that's off or blocked is covered for" {
  expect forces(run_of(3, gusts, lulls)) == "[[30, 5, 20], [300, 50, 200]]"
  expect reduced(run_of(3, gusts, lulls)).dead_taps
    == [DeadTap { tap: 1, sensor: none, fault: :off, shares: [Share { source: 0, area: 10 }] }]

  blocked = run_of(2, gusts, [70.0, 70.0, 70.0])
  expect forces(blocked) == "[[10, 40, 10], [100, 400, 100]]"
  expect reduced(blocked).dead_taps
    == [DeadTap { tap: 0, sensor: 2, fault: :flat, shares: [Share { source: 1, area: 1 }] }]
}

test "a run is left out if a dead tap has no neighbor within reach" {
  // The taps are 1 m apart, and B is only dead in run 3.
  expect reduced(run_of(1, gusts, lulls), reach: 0.99999).dead_taps == []
  expect reduced(run_of(3, gusts, lulls), reach: 1).dead_taps[0].shares
    == [Share { source: 0, area: 10 }]
  expect reduced(run_of(3, gusts, lulls), reach: 0.99999) fails LeftOut {
    reason: "tap B is dead, and no working tap on its face is within reach",
  }

  expect reduced(run_of(3, gusts, [1.0, 1.0, 1.0]), reach: 0.99999) fails LeftOut {
    reason: "every tap on face west is dead",
  }
}

test "a run in a faster wind is scaled down" {
  expect forces(run_of(1, gusts, lulls, q: 200.0)) == "[[5, 20, 5], [150, 25, 100]]"
}

test "two taps that peak at different times aren't added up" {
  one_floor = wall.replace("B,west,2,-1,0,2,180,10", "B,west,1,-1,0,2,180,1")
  peak = reduced(run_of(1, gusts, lulls), one_floor).records[0].peaks()[0]
  expect peak.instant == Load { time: 2, force: 45, fx: 45, fy: 0, mz: 0 }  // Not 40 + 30.
}

test "a run that can't be trusted is left out" {
  expect reduced(run_of(1, [1.0, 9.0], [9.0, 1.0])) fails LeftOut {
    reason: "it has fewer than 3 samples",
  }

  expect reduced(Run { ..run_of(1, gusts, lulls), zeros: [] }) fails LeftOut {
    reason: "the log has no zero",
  }

  expect reduced(run_of(3, gusts, [1.0, 1.0, 1.0])) fails LeftOut {
    reason: "every tap on face west is dead",
  }

  expect reduced(run_of(1, gusts, [1.0, 2e11, 1.0])) fails LeftOut {
    reason: "the load on floor 2 at time 2.000000 is too large to record",
  }
}
