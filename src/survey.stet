// Looks over one run's raw scans, to see which taps and sensors worked, and who covers for the
// rest.
import ./cover { Reach, Share }
import ./health { Fault, Limits }
import ./runs { Run }
import ./setup { Setup }
import ./taps { Tap }
import ./tubing { Sensor }

// Each list has an item for each tap.
pub data Survey { sensors: List<Sensor?>, faults: List<Fault?>, shares: List<List<Share>> }

// `tap` is a position in the table.
pub data DeadTap { tap: Size, sensor: Sensor?, fault: Fault, shares: List<Share> }

// Each tap is read from the sensor that it was piped to in this run, and judged by that sensor.
pub spec fn Survey.follows_tubes(self, model: [Tap], run: Run, limits: Limits) -> Bool {
  @sensors.size == model.size and @faults.size == model.size and every at, tap in model {
    @sensors[at] == tap.tube.sensor_in(run.header.run)
      and if @sensors[at] is some(sensor) {
        run.samples.size >= health.fewest_samples
          and @faults[at] == health.fault_of(run, sensor, limits)
      } else {
        @faults[at] == :off
      }
  }
}

// The areas that are shared out are those of just the taps that were found dead.
pub spec fn Survey.covers_for_faults(self, model: [Tap], reach: Reach?) -> Bool {
  working = @faults.map(fault => fault is none)
  working.size == model.size
    and @shares.size == model.size
    and every tap in 0..model.size {
      cover.is_shared_out(model, working, reach, tap, @shares[tap])
    }
    and every face: Text { cover.keeps_area(model, working, face, @shares) }
}

// Fails if a dead tap can't be covered for.
pub fn Survey.of(setup: Setup, run: Run) -> Survey {
  require run.samples.size >= health.fewest_samples
  claim tubing.wiring never failed
  claim if fails { cover.share_areas failed _ }
  claim if succeeds {
    result.follows_tubes(setup.model, run, setup.limits)
      and result.covers_for_faults(setup.model, setup.reach)
  }

  claim if succeeds { result.can_show_saturation(setup.model, run) }

  sensors = tubing.wiring(setup.model.map(tap => tap.tube), run.header.run) catch _ {
    panic("a table with a clash is refused when it's read")
  }

  faults = sensors.map(piped => {
    if piped is some(sensor) { health.fault_of(run, sensor, setup.limits) } else { Fault.off }
  })

  shares = cover.share_areas(setup.model, faults.map(fault => fault is none), setup.reach)
  Survey { sensors, faults, shares }
}

// Just the dead taps are reported, each with the shares that were really used.
pub spec fn Survey.is_told_by(self, dead_taps: [DeadTap]) -> Bool {
  dead_taps.map(dead => Int(dead.tap))
      == range_list(0, @faults.size).filter(tap => @faults[tap] is not none)
    and every dead in dead_taps {
      @faults.get(dead.tap) == some(some(dead.fault))
        and @sensors.get(dead.tap) == some(dead.sensor)
        and @shares.get(dead.tap) == dead.shares
    }
}

pub fn Survey.dead_taps(self) -> List<DeadTap> {
  claim @is_told_by(result)

  var dead_taps = List<DeadTap>()
  for tap, found in @faults {
    fault = found else continue
    dead_taps.push(DeadTap { tap, sensor: @sensors[tap], fault, shares: @shares[tap] })
  }

  dead_taps
}

spec fn saturates_in(run: Run, tap: Tap) -> Bool {
  tap.tube.sensor_in(run.header.run) is some(sensor)
    and health.saturates_at_times(run.samples, sensor)
}

// The names of the taps that both saturated and read normally in this run, in the table's order.
pub spec fn names_that_saturate(model: [Tap], run: Run) -> [Text] {
  model.filter(tap => saturates_in(run, tap)).map(tap => tap.name)
}

// A tap that saturates is out of range, so no other tap's readings need a second look.
pub spec fn Survey.can_show_saturation(self, model: [Tap], run: Run) -> Bool {
  @sensors.size == model.size and @faults.size == model.size and every at, tap in model {
    @sensors[at] == tap.tube.sensor_in(run.header.run)
      and if saturates_in(run, tap) { @faults[at] == :out_of_range }
  }
}

pub fn Survey.saturated_taps(self, setup: Setup, run: Run) -> List<Text> {
  proved require @can_show_saturation(setup.model, run)
  claim result == names_that_saturate(setup.model, run)

  var names = List<Text>()
  for at, tap in setup.model {
    if @faults[at] == :out_of_range
        and @sensors[at] is some(sensor)
        and health.has_saturated(run.samples, sensor) {
      names.push(tap.name)
    }
  }

  names
}

// The list has just the run's sensors that would count as working, and that the table never names.
pub spec fn are_unnamed_sensors(found: [Sensor], setup: Setup, run: Run) -> Bool {
  run.samples.size >= health.fewest_samples and every sensor: Sensor {
    found.has(sensor)
      == (sensor <= run.samples[0].pressures.size
        and not taps.is_named(sensor, setup.model)
        and health.fault_of(run, sensor, setup.limits) is none)
  }
}

pub fn find_unnamed_sensors(setup: Setup, run: Run) -> List<Sensor> {
  require run.samples.size >= health.fewest_samples
  claim are_unnamed_sensors(result, setup, run)

  var found = List<Sensor>()
  for sensor in 1..=run.samples[0].pressures.size {
    if not setup.names(sensor) and health.fault_of(run, sensor, setup.limits) is none {
      found.push(sensor)
    }
  }

  found
}
