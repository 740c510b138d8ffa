// Which sensor each tap is piped to, run by run.

// Sensors are numbered from 1, in the order of a scan's values.
pub type Sensor = Int where it >= 1

pub type RunNumber = Int where it >= 1

// From this run on, the tube leads to this sensor, or to none if the tap is off.
pub data Change { from_run: RunNumber, sensor: Sensor? }

// The changes may be in any order.
pub data Tube { first_sensor: Sensor?, changes: List<Change> = [] }

pub table TubeError | message: Str {
  bad_sensor        | "a sensor must be a number from 1 up, or off"
  bad_change        | "a change must look like 4:17 or 4:off"
  repeated_run      | "it has two changes for one run"
}

// Two tubes, by their positions in the list, lead to one sensor.
pub data Clash { run: Int, sensor: Sensor, first: Int, second: Int }

fn read_sensor(word: Str) -> Sensor? {
  if word == "off" { return none }
  number = word.to_int() else fail TubeError.bad_sensor
  Sensor.of(number) else fail TubeError.bad_sensor
}

// Reads the table's two cells, such as "12" and "4:17 9:off".
pub fn Tube.read(sensor: Str, changes: Str) -> Tube {
  var tube = Tube { first_sensor: read_sensor(sensor) }
  for word in changes.words() {
    (run, some(target)) = word.cut(':') else fail TubeError.bad_change
    number = run.to_int() else fail TubeError.bad_change
    from_run = RunNumber.of(number) else fail TubeError.bad_change
    if tube.changes.any(change => change.from_run == from_run) { fail TubeError.repeated_run }
    tube.changes.push(Change { from_run, sensor: read_sensor(target) })
  }

  tube
}

// Whether `change` was made by this run, and no other has replaced it.
spec fn is_in_force(tube: Tube, change: Change, run: Int) -> Bool {
  change.from_run <= run
    and every other in tube.changes { not (change.from_run < other.from_run <= run) }
}

pub fn Tube.sensor_in(self, run: Int) -> Sensor? {
  claim if @changes.all(change => change.from_run > run) {
    result == @first_sensor
  } else {
    any change in @changes { is_in_force(self, change, run) and result == change.sensor }
  }

  made = @changes.filter(change => change.from_run <= run)
  latest = made.max_by(change => change.from_run) else return @first_sensor
  latest.sensor
}

// Everything that the table says this tube leads to, even in a run that never comes.
pub fn Tube.sensors(self) -> List<Sensor?> {
  [@first_sensor] + @changes.map(change => change.sensor)
}

spec fn are_apart_in(tubes: [Tube], run: RunNumber) -> Bool {
  every i in 0..tubes.size {
    every j in 0..i {
      tubes[i].sensor_in(run) is none or tubes[i].sensor_in(run) != tubes[j].sensor_in(run)
    }
  }
}

// No two tubes share a sensor in any run, whether or not a change names that run.
pub spec fn never_clash(tubes: [Tube]) -> Bool {
  every run: RunNumber { are_apart_in(tubes, run) }
}

// Returns each tube's sensor during a run.
pub fn wiring(tubes: [Tube], run: RunNumber) -> List<Sensor?> {
  claim succeeds == are_apart_in(tubes, run)
  claim if succeeds {
    result.size == tubes.size and every i, tube in tubes { result[i] == tube.sensor_in(run) }
  }

  // No tap is given another tap's pressure.
  claim if succeeds {
    every i in 0..result.size {
      every j in 0..i { result[i] is none or result[i] != result[j] }
    }
  }

  sensors = tubes.map(tube => tube.sensor_in(run))
  for second, piped in sensors {
    if piped is some(sensor) and sensors[..second].find(piped) is some(first) {
      fail Clash { run, sensor, first, second }
    }
  }

  sensors
}

// Fails if two tubes ever share a sensor, as when only half of a swap was written down.
pub fn check_for_clashes(tubes: [Tube]) {
  claim succeeds == never_clash(tubes)

  runs = Set.of(tubes.flat_map(tube => tube.changes.map(change => change.from_run)))
  _ = wiring(tubes, 1)
  for run in runs.keys().sorted() { _ = wiring(tubes, run) }

  prove every run: RunNumber {
    if has_change_in(tubes, run) { runs.has(run) }
  }

  prove every run: RunNumber {
    if runs.has(run) { are_apart_in(tubes, run) }
  }

  prove every run: RunNumber { are_apart_in(tubes, run) } by { stay_apart(tubes, run) }
}

spec fn has_change_in(tubes: [Tube], run: Int) -> Bool {
  any tube in tubes {
    any change in tube.changes { change.from_run == run }
  }
}

// A run with no change is piped as the one before it was, so it can't have the first clash.
proof fn stay_apart(tubes: [Tube], run: RunNumber) {
  require are_apart_in(tubes, 1)
  require every other: RunNumber {
    if has_change_in(tubes, other) { are_apart_in(tubes, other) }
  }

  decreases run
  claim are_apart_in(tubes, run)

  if run > 1 and not has_change_in(tubes, run) {
    stay_apart(tubes, run - 1)
    prove every tube in tubes { tube.sensor_in(run) == tube.sensor_in(run - 1) } by {
      prove tube.changes.filter(change => change.from_run <= run)
        == tube.changes.filter(change => change.from_run <= run - 1)
    }
  }
}
