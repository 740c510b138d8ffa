// Decides which taps are dead during a run.
import ./runs { Run }
import ./scans { Scan }
import ./tubing { Sensor }

// A straight line fits any two readings, so it takes three to see a fluctuation.
pub const fewest_samples = 3

pub type Stretch = Int where it >= fewest_samples

pub type Fault =
  | off  // The table says that the tap has no sensor.
  | out_of_range  // The sensor saturated, or gave no reading.
  | zero_jumped  // Its zeros are too far apart for drift, as when a tube traps pressure.
  | flat  // It doesn't feel the wind's gusts, so the tube is blocked or the sensor is stuck.

// `flat_below` and `max_drift` are fractions of the run's dynamic pressure.
pub data Limits { flat_below: F64, max_drift: F64, stretch: Stretch }

// The root mean square of a sensor's readings about their best straight line. Measuring from a line
// keeps drift or a slow leak from passing for wind.
fn fluctuation(samples: [Scan], column: Int) -> F64 {
  count = F64(samples.size)
  var mean_time = 0.0, mean_pressure = 0.0
  for sample in samples {
    mean_time += F64(sample.time - samples[0].time) / count
    mean_pressure += sample.pressures[column] / count
  }

  var time_squares = 0.0, products = 0.0, pressure_squares = 0.0
  for sample in samples {
    time = F64(sample.time - samples[0].time) - mean_time
    pressure = sample.pressures[column] - mean_pressure
    time_squares += time * time
    products += time * pressure
    pressure_squares += pressure * pressure
  }

  // Rounding can leave a perfect line's remainder just below zero.
  ((pressure_squares - products * products / time_squares).abs() / count).sqrt()
}

fn one_sensor(scans: [Scan], column: Int) -> List<Scan> {
  scans.map(scan => Scan { time: scan.time, pressures: [scan.pressures[column]] })
}

fn is_flat(samples: [Scan], zeros: [Scan], column: Int, least_rms: F64) -> Bool {
  if fluctuation(samples, column) < least_rms { return true }

  // Drift bends at a zero that's among the samples, so no one line takes it out.
  around = runs.zeros_around(samples, zeros)
  if not around.any(zero => samples[0].time < zero.time < samples[samples.size - 1].time) {
    return false
  }

  var corrected = one_sensor(samples, column)
  runs.remove_drift(edit corrected, one_sensor(around, column))
  fluctuation(corrected, 0) < least_rms
}

// The run is judged in equal parts, so that a tube that blocks partway through is caught too.
fn has_flat_stretch(run: Run, column: Int, limits: Limits) -> Bool {
  size = run.samples.size
  parts = max(size / limits.stretch, 1)
  for part in 0..parts {
    samples = run.samples[part * size / parts..(part + 1) * size / parts]
    if is_flat(samples, run.zeros, column, limits.flat_below * run.header.q) { return true }
  }

  false
}

fn has_zero_jump(run: Run, column: Int, limits: Limits) -> Bool {
  for at in 1..run.zeros.size {
    jump = run.zeros[at].pressures[column] - run.zeros[at - 1].pressures[column]
    if jump.abs() > limits.max_drift * run.header.q { return true }
  }

  false
}

fn has_gap(scans: [Scan], column: Int) -> Bool {
  scans.any(scan => scan.pressures[column].is_nan())
}

// Returns why a sensor can't be trusted during a run, or none if it's working.
pub fn fault_of(run: Run, sensor: Sensor, limits: Limits) -> Fault? {
  require run.samples.size >= fewest_samples
  claim result != :off
  claim (result == :out_of_range)
    == any scan in run.zeros + run.samples { (scan.pressures.get(sensor - 1) else 0.0).is_nan() }

  // A working sensor's zero never moves by more than the limit.
  claim if result is none {
    every at in 1..run.zeros.size {
      jump = run.zeros[at].pressures[sensor - 1] - run.zeros[at - 1].pressures[sensor - 1]
      not (jump.abs() > limits.max_drift * run.header.q)
    }
  }

  column = sensor - 1
  if has_gap(run.zeros, column) or has_gap(run.samples, column) { return :out_of_range }
  if has_flat_stretch(run, column, limits) { return :flat }
  if has_zero_jump(run, column, limits) { return :zero_jumped }
  none
}
