// Takes one run from raw scans to floor loads.
import ./cover { Share }
import ./health { Fault, Limits }
import ./loads { Floor, Load }
import ./log { Header }
import ./peaks { Measure, Peak }
import ./runs { Run }
import ./taps { Tap }
import ./tubing { Sensor }

pub data FloorRecord { floor: Int, loads: List<Load> }

// `tap` is a position in the table.
pub data DeadTap { tap: Size, sensor: Sensor?, fault: Fault, shares: List<Share> }

pub data Reduced {
  header: Header,
  sample_count: Int,
  dead_taps: List<DeadTap>,

  // From the lowest floor up. Every record has a load for each sample.
  records: List<FloorRecord>,
}

// The run can't give loads that could be trusted.
pub data LeftOut { reason: Text }

// Loads are scaled to what they'd be at the dynamic pressure `target_q`.
pub fn reduce(model: [Tap], take run: Run, limits: Limits, target_q: F64) -> Reduced {
  proved require taps.never_clash(model)
  claim tubing.wiring never failed

  if run.samples.size < health.fewest_samples {
    fail LeftOut { reason: "it has fewer than {health.fewest_samples} samples" }
  }

  if run.zeros.is_empty() { fail LeftOut { reason: "the log has no zero" } }

  sensors = tubing.wiring(model.map(tap => tap.tube), run.header.run) catch _ {
    panic("a table with a clash is refused when it's read")
  }

  faults = sensors.map(piped => {
    if piped is some(sensor) { health.fault_of(run, sensor, limits) } else { Fault.off }
  })

  shares = cover.share_areas(model, faults.map(fault => fault is none)) catch dead {
    fail LeftOut { reason: "every tap on face {model[dead.tap].face} is dead" }
  }

  runs.remove_drift(edit run.samples, run.zeros)
  var records = List<FloorRecord>()
  for number in taps.floors(model) {
    floor = Floor.new(number, model, shares, sensors, scale: target_q / run.header.q)
    record = floor.record(run.samples) catch e {
      fail LeftOut { reason: "the load on floor {e.floor} at time {e.time} is too large to record" }
    }

    records.push(FloorRecord { floor: number, loads: record })
  }

  var dead_taps = List<DeadTap>()
  for tap, found in faults {
    fault = found else continue
    dead_taps.push(DeadTap { tap, sensor: sensors[tap], fault, shares: shares[tap] })
  }

  Reduced { header: run.header, sample_count: run.samples.size, dead_taps, records }
}

// Returns every measure's peak for each floor.
pub fn Reduced.peaks(self) -> List<Peak> {
  var found = List<Peak>()
  for record in @records {
    for measure in Measure.all {
      load = peaks.peak_of(record.loads, measure)
      found.push(Peak { header: @header, floor: record.floor, measure, load })
    }
  }

  found
}
