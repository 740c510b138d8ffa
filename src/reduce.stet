// Takes one run from raw scans to floor loads.
import ./cover { DeadFace, OutOfReach, Reach, Share }
import ./health { Fault, Limits }
import ./loads { Floor, Load, Total }
import ./log { Header }
import ./peaks { Record }
import ./layout { Layout, Plan }
import ./runs { Run }
import ./scans { Scan }
import ./setup { Setup }
import ./taps { Tap }
import ./totals { Totals }
import ./tubing { Sensor }

// `tap` is a position in the table.
pub data DeadTap { tap: Size, sensor: Sensor?, fault: Fault, shares: List<Share> }

// What a run's loads were worked out from. The first three have an item for each tap.
pub data Workings {
  sensors: List<Sensor?>,
  faults: List<Fault?>,
  shares: List<List<Share>>,
  corrected: List<Scan>,
  floors: List<Floor>,
}

pub data Reduced {
  header: Header,
  sample_count: Int,
  dead_taps: List<DeadTap>,

  // The names of the dead taps that may have lost a peak by saturating, in the table's order.
  saturated_taps: List<Text>,

  // The sensors that worked in this run, though the table never names them.
  unnamed_sensors: List<Sensor>,

  // From the lowest floor up. Every record has a load for each sample.
  records: List<Record<Load>>,

  // Only real floors have totals.
  totals: Totals?,
  workings: ProofOnly<Workings>,
}

// The run can't give loads that could be trusted.
pub data LeftOut { reason: Text }

// Each tap is read from the sensor that it was piped to in this run, and judged by that sensor.
spec fn Workings.follows_tubes(self, model: [Tap], run: Run, limits: Limits) -> Bool {
  @sensors.size == model.size and @faults.size == model.size and every at, tap in model {
    @sensors[at] == tap.tube.sensor_in(run.header.run)
      and if @sensors[at] is some(sensor) {
        run.samples.size >= health.fewest_samples
          and @faults[at] == health.fault_of(run, sensor, limits)
      } else {
        @faults[at] == :off
      }
  }
}

// The areas that are shared out are those of just the taps that were found dead.
spec fn Workings.covers_for_faults(self, model: [Tap], reach: Reach?) -> Bool {
  working = @faults.map(fault => fault is none)
  working.size == model.size
    and @shares.size == model.size
    and every tap in 0..model.size {
      cover.is_shared_out(model, working, reach, tap, @shares[tap])
    }
    and every face: Text { cover.keeps_area(model, working, face, @shares) }
}

spec fn Workings.has_no_drift(self, run: Run) -> Bool {
  @corrected.size == run.samples.size
    and every at, raw in run.samples { runs.is_corrected(@corrected[at], raw, run.zeros) }
}

// Every floor has a record, made from those sensors, shares and corrected samples.
spec fn Workings.gives(
  self,
  records: [Record<Load>],
  model: [Tap],
  plans: [Plan],
  scale: F64,
) -> Bool {
  records.size == plans.size and every at, record in records {
    record.floor == plans[at].floor
      and loads.is_record_of(
        record.instants,
        plans[at],
        model,
        @shares,
        @sensors,
        scale,
        @corrected,
      )
  }
}

// Real floors have totals, made from the same terms and samples as their records.
spec fn Workings.gives_totals(
  self,
  added: Totals?,
  model: [Tap],
  layout: Layout,
  scale: F64,
) -> Bool {
  real = layout.real else return added is none
  added is some(found)
    and found.come_from(real.levels, @floors, @corrected)
    and @floors.size == layout.plans.size
    and every at, plan in layout.plans {
      @floors[at].follows(plan, model, @shares, @sensors, scale)
    }
}

// Just the dead taps are reported, each with the shares that were really used.
spec fn Workings.is_told_by(self, dead_taps: [DeadTap]) -> Bool {
  dead_taps.map(dead => Int(dead.tap))
      == range_list(0, @faults.size).filter(tap => @faults[tap] is not none)
    and every dead in dead_taps {
      @faults.get(dead.tap) == some(some(dead.fault))
        and @sensors.get(dead.tap) == some(dead.sensor)
        and @shares.get(dead.tap) == dead.shares
    }
}

spec fn saturates_in(run: Run, tap: Tap) -> Bool {
  tap.tube.sensor_in(run.header.run) is some(sensor)
    and health.saturates_at_times(run.samples, sensor)
}

// The list has just the run's sensors that would count as working, and that the table never names.
spec fn are_unnamed_sensors(found: [Sensor], setup: Setup, run: Run) -> Bool {
  run.samples.size >= health.fewest_samples and every sensor: Sensor {
    found.has(sensor)
      == (sensor <= run.samples[0].pressures.size
        and not taps.is_named(sensor, setup.model)
        and health.fault_of(run, sensor, setup.limits) is none)
  }
}

fn find_unnamed_sensors(setup: Setup, run: Run) -> List<Sensor> {
  require run.samples.size >= health.fewest_samples
  claim are_unnamed_sensors(result, setup, run)

  var found = List<Sensor>()
  for sensor in 1..=run.samples[0].pressures.size {
    if not setup.names(sensor) and health.fault_of(run, sensor, setup.limits) is none {
      found.push(sensor)
    }
  }

  found
}

pub spec fn Reduced.comes_from(self, setup: Setup, run: Run, target_q: F64) -> Bool {
  opaque
  (model, layout, limits, reach) = (setup.model, setup.layout, setup.limits, setup.reach)
  identical(@header, run.header)
    and @sample_count == run.samples.size
    and @workings.follows_tubes(model, run, limits)
    and @workings.covers_for_faults(model, reach)
    and @workings.has_no_drift(run)
    and @workings.gives(@records, model, layout.plans, target_q / run.header.q)
    and @workings.gives_totals(@totals, model, layout, target_q / run.header.q)
    and @workings.is_told_by(@dead_taps)
    and @saturated_taps == model.filter(tap => saturates_in(run, tap)).map(tap => tap.name)
    and are_unnamed_sensors(@unnamed_sensors, setup, run)
}

// No wall's load takes pressure from a tap that's beyond the reach of its own.
pub spec fn Reduced.stays_within(self, model: [Tap], reach: Reach?) -> Bool {
  opaque
  @workings.shares.size == model.size and every at, tap in model {
    every share in @workings.shares[at] {
      share.source < model.size
        and cover.is_within(reach, tap.position, model[share.source].position)
    }
  }
}

// Every floor's totals, from the top down. There are none without real floors.
pub spec fn Reduced.total_records(self) -> [Record<Total>] {
  added = @totals else return []
  added.envelope.records
}

// Every record is of this run, the totals are of these floors, and each floor keeps time with the
// base.
pub spec fn Reduced.is_in_step(self) -> Bool {
  every record in @records { identical(record.header, @header) }
    and every record in @total_records() { identical(record.header, @header) }
    and if @totals is some(added) {
      @total_records().size == @records.size and every at, record in @records {
        record.floor == @total_records()[@records.size - 1 - at].floor
          and record.instants.map(load => load.time) == added.base.map(total => total.load.time)
      }
    } else {
      true
    }
}

// Loads are scaled to what they'd be at the dynamic pressure `target_q`.
pub fn reduce(setup: Setup, take run: Run, target_q: F64) -> Reduced {
  claim tubing.wiring never failed
  claim if succeeds {
    result.records.map(record => record.floor) == setup.layout.floors() and result.is_in_step()
  }

  claim if succeeds {
    identical(result.header, (old run).header) and result.sample_count == (old run).samples.size
  }

  claim if succeeds and scans.are_in_order((old run).zeros) {
    result.comes_from(setup, old run, target_q)
  }

  claim if succeeds { result.stays_within(setup.model, setup.reach) }

  claim if succeeds {
    every sensor in result.unnamed_sensors { not taps.is_named(sensor, setup.model) }
  }

  // A run is only left out for one of these reasons.
  claim if fails {
    (old run).samples.size < health.fewest_samples
      or (old run).zeros.is_empty()
      or cover.share_areas failed _
      or Floor.record failed _
      or totals.add_up failed _
  }

  if run.samples.size < health.fewest_samples {
    fail LeftOut { reason: "it has fewer than {health.fewest_samples} samples" }
  }

  if run.zeros.is_empty() { fail LeftOut { reason: "the log has no zero" } }

  sensors = tubing.wiring(setup.model.map(tap => tap.tube), run.header.run) catch _ {
    panic("a table with a clash is refused when it's read")
  }

  faults = sensors.map(piped => {
    if piped is some(sensor) { health.fault_of(run, sensor, setup.limits) } else { Fault.off }
  })

  shares = cover.share_areas(setup.model, faults.map(fault => fault is none), setup.reach) catch e {
    reason = match e {
      DeadFace(dead) => "every tap on face {setup.model[dead.tap].face} is dead"
      OutOfReach(dead) =>
        "tap {setup.model[dead.tap].name} is dead, and no working tap on its face is within reach"
    }

    fail LeftOut { reason }
  }

  var saturated_taps = List<Text>()
  for at, tap in setup.model {
    invariant saturated_taps
      == setup.model[..at].filter(each => saturates_in(run, each)).map(each => each.name)

    if faults[at] == :out_of_range
        and sensors[at] is some(sensor)
        and health.has_saturated(run.samples, sensor) {
      saturated_taps.push(tap.name)
    }
  }

  unnamed_sensors = find_unnamed_sensors(setup, run)
  runs.remove_drift(edit run.samples, run.zeros)
  scale = target_q / run.header.q
  floors = setup.layout.plans.map(plan => Floor.new(plan, setup.model, shares, sensors, scale))
  var records = List<Record<Load>>()
  for floor in floors {
    record = floor.record(run.samples) catch e {
      fail LeftOut { reason: "the load on floor {e.floor} at time {e.time} is too large to record" }
    }

    records.push(Record { header: run.header, floor: floor.number, instants: record })
  }

  var added: Totals? = none
  if setup.layout.real is some(real) {
    added = totals.add_up(run.header, real.levels, floors, run.samples) catch e {
      fail LeftOut {
        reason: "the total on floor {e.floor} at time {e.time} is too large to record",
      }
    }
  }

  var dead_taps = List<DeadTap>()
  for tap, found in faults {
    fault = found else continue
    dead_taps.push(DeadTap { tap, sensor: sensors[tap], fault, shares: shares[tap] })
  }

  spec workings = Workings { sensors, faults, shares, corrected: run.samples, floors }
  prove workings.covers_for_faults(setup.model, setup.reach)
  prove workings.gives(records, setup.model, setup.layout.plans, scale)
  prove workings.gives_totals(added, setup.model, setup.layout, scale)
  prove workings.is_told_by(dead_taps)
  Reduced {
    header: run.header,
    sample_count: run.samples.size,
    dead_taps,
    saturated_taps,
    unnamed_sensors,
    records,
    totals: added,
    workings: proof_only(workings),
  }
}
