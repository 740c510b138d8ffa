// Decides which taps are dead during a run. Floats compare a reading with a limit wherever their
// rounding can't matter, and exact.stet settles the rest.
import ./bounds { Bounds, rounding }
import ./exact { PartOfQ }
import ./line_fit { least_fluctuation }
import ./runs { Run }
import ./scans { Scan }
import ./tubing { Sensor }

// A straight line fits any two readings, so it takes three to see a fluctuation.
pub const fewest_samples = 3

pub type Stretch = Int where it >= fewest_samples

pub type Fault =
  | off  // The table says that the tap has no sensor.
  | out_of_range  // The sensor saturated, or gave no reading.
  | zero_jumped  // Its zeros are too far apart for drift, as when a tube traps pressure.
  | flat  // It doesn't feel the wind's gusts, so the tube is blocked or the sensor is stuck.

// `flat_below` and `max_drift` are fractions of the run's dynamic pressure.
pub data Limits { flat_below: F64, max_drift: F64, stretch: Stretch }

fn one_sensor(scans: [Scan], column: Int) -> List<Scan> {
  scans.map(scan => Scan { time: scan.time, pressures: [scan.pressures[column]] })
}

fn is_flat_as_read(samples: [Scan], column: Int, size: Stretch, limit: PartOfQ) -> Bool {
  least_fluctuation(samples, column, size).are_under(limit.least_rms())
    else exact.raw_rms_is_under(samples, column, size, limit)
}

// Drift bends at a zero that's among the samples, so no one line takes it out. Such samples are
// judged again once they've been corrected.
fn is_flat_across_a_zero(
  samples: [Scan],
  zeros: [Scan],
  column: Int,
  size: Stretch,
  limit: PartOfQ,
) -> Bool {
  around = runs.zeros_around(samples, zeros)
  if not around.any(zero => samples[0].time < zero.time < samples[samples.size - 1].time) {
    return false
  }

  var corrected = one_sensor(samples, column)
  runs.remove_drift(edit corrected, one_sensor(around, column))
  largest_zero = around.map(zero => zero.pressures[column].abs()).max() else panic("one was found")
  rms = least_fluctuation(corrected, 0, size).widened(rounding(largest_zero))
  rms.are_under(limit.least_rms())
    else exact.corrected_rms_is_under(samples, around, column, size, limit)
}

// Every stretch is judged, wherever it starts, so that a tube that blocks partway through is caught
// too. They're taken `size` at a time, and a run that's shorter than a stretch is judged whole.
fn has_flat_stretch(run: Run, column: Int, limits: Limits) -> Bool {
  size = min(limits.stretch, run.samples.size)
  limit = PartOfQ { part: limits.flat_below, q: run.header.q }
  for from in 0..=run.samples.size - size by size {
    samples = run.samples[from..].first_items(2 * size - 1)
    if is_flat_as_read(samples, column, size, limit) { return true }
    if is_flat_across_a_zero(samples, run.zeros, column, size, limit) { return true }
  }

  false
}

fn is_jump(before: F64, after: F64, limit: PartOfQ) -> Bool {
  move = (after - before).abs()
  written = Bounds { low: move, high: move }.widened(rounding(before.abs() + after.abs()))
  written.are_above(limit.largest_move()) else exact.move_is_over(before, after, limit)
}

fn has_zero_jump(run: Run, column: Int, limits: Limits) -> Bool {
  limit = PartOfQ { part: limits.max_drift, q: run.header.q }
  for at in 1..run.zeros.size {
    if is_jump(run.zeros[at - 1].pressures[column], run.zeros[at].pressures[column], limit) {
      return true
    }
  }

  false
}

fn has_gap(scans: [Scan], column: Int) -> Bool {
  scans.any(scan => not scan.pressures[column].is_finite())
}

// Whether a zero has moved by more than `pascals`, beyond any doubt. The numbers are written out
// here, and not shared with the code, so that a slip there can't loosen the claim on `fault_of` as
// well.
spec fn surely_moves_past(pascals: F64, before: F64, after: F64) -> Bool {
  // A float's rounding can be off by 1.1e-16 of its size, so 4e-15 allows for more than 30 of them.
  // Floats lose more digits than that below 1e-308, where 1e-300 covers all that they could lose.
  doubt = 4e-15 * (before.abs() + after.abs()) + 1e-300

  // A tap may be past a limit by 0.4 millionths of it, so that one that's exactly on it is safe.
  (after - before).abs() - doubt > pascals * 1.0000004
}

// Returns why a sensor can't be trusted during a run, or none if it's working.
pub fn fault_of(run: Run, sensor: Sensor, limits: Limits) -> Fault? {
  require run.samples.size >= fewest_samples
  claim result != :off
  claim (result == :out_of_range) == any scan in run.zeros + run.samples {
    not (scan.pressures.get(sensor - 1) else 0.0).is_finite()
  }

  // A working sensor's zero never moves by more than the limit, but for the leeway and rounding.
  claim if result is none {
    every at in 1..run.zeros.size {
      (before, after) =
        (run.zeros[at - 1].pressures[sensor - 1], run.zeros[at].pressures[sensor - 1])
      not surely_moves_past(limits.max_drift * run.header.q, before, after)
    }
  }

  column = sensor - 1
  if has_gap(run.zeros, column) or has_gap(run.samples, column) { return :out_of_range }
  if has_flat_stretch(run, column, limits) { return :flat }
  if has_zero_jump(run, column, limits) { return :zero_jumped }
  none
}

// Whether a gust may have gone beyond the sensor's range. One that never reads inside it is just
// broken.
pub fn has_saturated(samples: [Scan], sensor: Sensor) -> Bool {
  claim result == saturates_at_times(samples, sensor)

  samples.any(sample => sample.pressures[sensor - 1] == scans.saturated)
    and samples.any(sample => sample.pressures[sensor - 1].is_finite())
}

pub spec fn saturates_at_times(samples: [Scan], sensor: Sensor) -> Bool {
  any gust in samples { gust.pressures.get(sensor - 1) == scans.saturated }
    and any calm in samples {
      calm.pressures.get(sensor - 1) is some(pressure) and pressure.is_finite()
    }
}
