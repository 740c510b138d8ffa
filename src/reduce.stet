// Takes one run from raw scans to floor loads.
import ./cover { DeadFace, OutOfReach, Reach }
import ./health
import ./layout { Layout, Plan }
import ./loads { Floor, Load, TooLarge, Total }
import ./log { Header }
import ./peaks { Record }
import ./runs { Run }
import ./scans { Scan }
import ./setup { Setup }
import ./survey { DeadTap, Survey }
import ./taps { Tap }
import ./totals { Totals }
import ./tubing { Sensor }

// What a run's loads were worked out from.
pub data Workings { survey: Survey, corrected: List<Scan>, floors: List<Floor> }

pub data Reduced {
  header: Header,
  sample_count: Int,
  dead_taps: List<DeadTap>,

  // The names of the dead taps that may have lost a peak by saturating, in the table's order.
  saturated_taps: List<Text>,

  // The sensors that worked in this run, though the table never names them.
  unnamed_sensors: List<Sensor>,

  // From the lowest floor up. Every record has a load for each sample.
  records: List<Record<Load>>,

  // Only real floors have totals.
  totals: Totals?,
  workings: ProofOnly<Workings>,
}

// The run can't give loads that could be trusted.
pub data LeftOut { reason: Text }

spec fn Workings.has_no_drift(self, run: Run) -> Bool {
  @corrected.size == run.samples.size
    and every at, raw in run.samples { runs.is_corrected(@corrected[at], raw, run.zeros) }
}

// Every floor has a record, made from those sensors, shares and corrected samples.
spec fn Workings.gives(
  self,
  records: [Record<Load>],
  model: [Tap],
  plans: [Plan],
  scale: F64,
) -> Bool {
  records.size == plans.size and every at, record in records {
    record.floor == plans[at].floor
      and loads.is_record_of(
        record.instants,
        plans[at],
        model,
        @survey.shares,
        @survey.sensors,
        scale,
        @corrected,
      )
  }
}

// Real floors have totals, made from the same terms and samples as their records.
spec fn Workings.gives_totals(
  self,
  added: Totals?,
  model: [Tap],
  layout: Layout,
  scale: F64,
) -> Bool {
  real = layout.real else return added is none
  added is some(found)
    and found.come_from(real.levels, @floors, @corrected)
    and @floors.size == layout.plans.size
    and every at, plan in layout.plans {
      @floors[at].follows(plan, model, @survey.shares, @survey.sensors, scale)
    }
}

pub spec fn Reduced.comes_from(self, setup: Setup, run: Run, target_q: F64) -> Bool {
  opaque
  (model, layout, limits, reach) = (setup.model, setup.layout, setup.limits, setup.reach)
  identical(@header, run.header)
    and @sample_count == run.samples.size
    and @workings.survey.follows_tubes(model, run, limits)
    and @workings.survey.covers_for_faults(model, reach)
    and @workings.has_no_drift(run)
    and @workings.gives(@records, model, layout.plans, target_q / run.header.q)
    and @workings.gives_totals(@totals, model, layout, target_q / run.header.q)
    and @workings.survey.is_told_by(@dead_taps)
    and @saturated_taps == survey.names_that_saturate(model, run)
    and survey.are_unnamed_sensors(@unnamed_sensors, setup, run)
}

// No wall's load takes pressure from a tap that's beyond the reach of its own.
pub spec fn Reduced.stays_within(self, model: [Tap], reach: Reach?) -> Bool {
  opaque
  @workings.survey.shares.size == model.size and every at, tap in model {
    every share in @workings.survey.shares[at] {
      share.source < model.size
        and cover.is_within(reach, tap.position, model[share.source].position)
    }
  }
}

// Every floor's totals, from the top down. There are none without real floors.
pub spec fn Reduced.total_records(self) -> [Record<Total>] {
  added = @totals else return []
  added.envelope.records
}

// Every record is of this run. The totals are of the same floors, each of which keeps time with the
// base.
pub spec fn Reduced.is_in_step(self) -> Bool {
  if not every record in @records { identical(record.header, @header) } { return false }

  added = @totals else return true
  every record in added.envelope.records { identical(record.header, @header) }
    and added.envelope.records.size == @records.size
    and every at, record in @records {
      record.floor == added.envelope.records[@records.size - 1 - at].floor
        and record.instants.map(load => load.time) == added.base.map(total => total.load.time)
    }
}

// Returns the survey of a run, unless that can't be trusted.
fn survey_of(setup: Setup, run: Run) -> Survey {
  if run.samples.size < health.fewest_samples {
    fail LeftOut { reason: "it has fewer than {health.fewest_samples} samples" }
  }

  if run.zeros.is_empty() { fail LeftOut { reason: "the log has no zero" } }

  Survey.of(setup, run) catch e {
    reason = match e {
      DeadFace(dead) => "every tap on face {setup.model[dead.tap].face} is dead"
      OutOfReach(dead) =>
        "tap {setup.model[dead.tap].name} is dead, and no working tap on its face is within reach"
    }

    fail LeftOut { reason }
  }
}

fn too_large(what: Str, e: TooLarge) -> LeftOut {
  LeftOut { reason: "the {what} on floor {e.floor} at time {e.time} is too large to record" }
}

fn records_of(floors: [Floor], run: Run) -> List<Record<Load>> {
  var records = List<Record<Load>>()
  for floor in floors {
    instants = floor.record(run.samples) catch e { fail too_large("load", e) }
    records.push(Record { header: run.header, floor: floor.number, instants })
  }

  records
}

fn totals_of(layout: Layout, floors: [Floor], run: Run) -> Totals? {
  real = try layout.real
  totals.add_up(run.header, real.levels, floors, run.samples) catch e { fail too_large("total", e) }
}

// Loads are scaled to what they'd be at the dynamic pressure `target_q`.
pub fn reduce(setup: Setup, take run: Run, target_q: F64) -> Reduced {
  claim tubing.wiring never failed
  claim if succeeds {
    result.records.map(record => record.floor) == setup.layout.floors() and result.is_in_step()
  }

  claim if succeeds {
    identical(result.header, (old run).header) and result.sample_count == (old run).samples.size
  }

  claim if succeeds and scans.are_in_order((old run).zeros) {
    result.comes_from(setup, old run, target_q)
  }

  claim if succeeds { result.stays_within(setup.model, setup.reach) }

  claim if succeeds {
    every sensor in result.unnamed_sensors { not taps.is_named(sensor, setup.model) }
  }

  // A run is only left out for one of these reasons.
  claim if fails {
    (old run).samples.size < health.fewest_samples
      or (old run).zeros.is_empty()
      or cover.share_areas failed _
      or Floor.record failed _
      or totals.add_up failed _
  }

  // Sensors are judged by their raw readings, so this comes before the drift is taken out.
  found = survey_of(setup, run)
  saturated_taps = found.saturated_taps(setup, run)
  unnamed_sensors = survey.find_unnamed_sensors(setup, run)

  runs.remove_drift(edit run.samples, run.zeros)
  scale = target_q / run.header.q
  floors =
    setup.layout.plans.map(plan => Floor.new(plan, setup.model, found.shares, found.sensors, scale))
  records = records_of(floors, run)
  added = totals_of(setup.layout, floors, run)

  spec workings = Workings { survey: found, corrected: run.samples, floors }
  prove workings.gives(records, setup.model, setup.layout.plans, scale)
  prove workings.gives_totals(added, setup.model, setup.layout, scale)
  Reduced {
    header: run.header,
    sample_count: run.samples.size,
    dead_taps: found.dead_taps(),
    saturated_taps,
    unnamed_sensors,
    records,
    totals: added,
    workings: proof_only(workings),
  }
}
