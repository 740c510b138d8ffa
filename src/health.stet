// Decides which taps are dead during a run.
import ./exact { Limit }
import ./runs { Run }
import ./scans { Scan }
import ./tubing { Sensor }

// A straight line fits any two readings, so it takes three to see a fluctuation.
pub const fewest_samples = 3

pub type Stretch = Int where it >= fewest_samples

pub type Fault =
  | off  // The table says that the tap has no sensor.
  | out_of_range  // The sensor saturated, or gave no reading.
  | zero_jumped  // Its zeros are too far apart for drift, as when a tube traps pressure.
  | flat  // It doesn't feel the wind's gusts, so the tube is blocked or the sensor is stuck.

// `flat_below` and `max_drift` are fractions of the run's dynamic pressure.
pub data Limits { flat_below: F64, max_drift: F64, stretch: Stretch }

// Where a measure of the written numbers has to lie, given what floats made of it.
data Bounds { low: F64, high: F64 }

fn Bounds.widened(self, by: F64) -> Bounds { Bounds { low: @low - by, high: @high + by } }

// These two return none if it's too close to call, or if the floats overflowed.
fn Bounds.are_above(self, pascals: F64) -> Bool? {
  if @low > pascals { true } else if @high < pascals { false } else { none }
}

fn Bounds.are_under(self, pascals: F64) -> Bool? { not (try @are_above(pascals)) }

// A bound on the error that 30 roundings can leave in numbers of this size, even if they underflow.
fn rounding(size: F64) -> F64 { 4e-15 * size + 1e-300 }

// What it takes to fit a straight line to some readings.
data Sums {
  time: F64 = 0.0,
  pressure: F64 = 0.0,
  time_squares: F64 = 0.0,
  products: F64 = 0.0,
  pressure_squares: F64 = 0.0,
}

// Measuring from one of the stretch's own samples keeps a late time or a high pressure from
// drowning the fluctuation in rounding.
fn Sums.of_one(sample: Scan, origin: Scan, column: Int) -> Sums {
  time = F64(sample.time.units - origin.time.units)
  pressure = sample.pressures[column] - origin.pressures[column]
  Sums {
    time,
    pressure,
    time_squares: time * time,
    products: time * pressure,
    pressure_squares: pressure * pressure,
  }
}

fn Sums.plus(self, other: Sums) -> Sums {
  Sums {
    time: @time + other.time,
    pressure: @pressure + other.pressure,
    time_squares: @time_squares + other.time_squares,
    products: @products + other.products,
    pressure_squares: @pressure_squares + other.pressure_squares,
  }
}

// The mean square of `count` readings about their best straight line. Measuring from a line keeps
// drift or a slow leak from passing for wind.
fn Sums.mean_square(self, count: F64) -> F64 {
  time_spread = count * @time_squares - @time * @time
  joint_spread = count * @products - @time * @pressure
  pressure_spread = count * @pressure_squares - @pressure * @pressure

  // Rounding can leave a perfect line's remainder just below zero.
  (pressure_spread - joint_spread / time_spread * joint_spread).abs() / (count * count)
}

// The least RMS of any `size` samples in a row. There are so few samples that all such stretches
// have one in common, so each is put together from its part up to that one and its part after.
fn least_fluctuation(samples: [Scan], column: Int, size: Stretch) -> Bounds {
  require size <= samples.size < 2 * size

  common = samples[size - 1]
  var heads = List.filled(size, Sums {})
  for from in reverse 0..size - 1 {
    heads[from] = heads[from + 1].plus(Sums.of_one(samples[from], common, column))
  }

  var tail = Sums {}, least = F64.infinity()
  for from, last in samples[size - 1..] {
    tail = tail.plus(Sums.of_one(last, common, column))
    least = min(least, heads[from].plus(tail).mean_square(F64(size)))
  }

  // A sum of n terms rounds n times, and taking out the line can leave that error and little else.
  error = rounding(F64(size) * (heads[0].pressure_squares + tail.pressure_squares))
  Bounds { low: max(least - error, 0.0).sqrt(), high: (least + error).sqrt() }.widened(
    rounding(common.pressures[column].abs())
  )
}

fn one_sensor(scans: [Scan], column: Int) -> List<Scan> {
  scans.map(scan => Scan { time: scan.time, pressures: [scan.pressures[column]] })
}

fn goes_flat(samples: [Scan], zeros: [Scan], column: Int, size: Stretch, limit: Limit) -> Bool {
  is_flat_as_read = least_fluctuation(samples, column, size).are_under(limit.least_rms())
    else exact.goes_flat(samples, [], column, size, limit)
  if is_flat_as_read { return true }

  // Drift bends at a zero that's among the samples, so no one line takes it out.
  around = runs.zeros_around(samples, zeros)
  if not around.any(zero => samples[0].time < zero.time < samples[samples.size - 1].time) {
    return false
  }

  var corrected = one_sensor(samples, column)
  runs.remove_drift(edit corrected, one_sensor(around, column))
  largest_zero = around.map(zero => zero.pressures[column].abs()).max() else panic("one was found")
  bounds = least_fluctuation(corrected, 0, size).widened(rounding(largest_zero))
  bounds.are_under(limit.least_rms()) else exact.goes_flat(samples, around, column, size, limit)
}

// Every stretch is judged, wherever it starts, so that a tube that blocks partway through is caught
// too. They're taken `size` at a time, and a run that's shorter than a stretch is judged whole.
fn has_flat_stretch(run: Run, column: Int, limits: Limits) -> Bool {
  size = min(limits.stretch, run.samples.size)
  limit = Limit { part: limits.flat_below, q: run.header.q }
  for from in 0..=run.samples.size - size by size {
    samples = run.samples[from..].first_items(2 * size - 1)
    if goes_flat(samples, run.zeros, column, size, limit) { return true }
  }

  false
}

fn is_jump(before: F64, after: F64, limit: Limit) -> Bool {
  move = (after - before).abs()
  bounds = Bounds { low: move, high: move }.widened(rounding(before.abs() + after.abs()))
  bounds.are_above(limit.largest_move()) else exact.is_jump(before, after, limit)
}

fn has_zero_jump(run: Run, column: Int, limits: Limits) -> Bool {
  limit = Limit { part: limits.max_drift, q: run.header.q }
  for at in 1..run.zeros.size {
    if is_jump(run.zeros[at - 1].pressures[column], run.zeros[at].pressures[column], limit) {
      return true
    }
  }

  false
}

fn has_gap(scans: [Scan], column: Int) -> Bool {
  scans.any(scan => not scan.pressures[column].is_finite())
}

// Returns why a sensor can't be trusted during a run, or none if it's working.
pub fn fault_of(run: Run, sensor: Sensor, limits: Limits) -> Fault? {
  require run.samples.size >= fewest_samples
  claim result != :off
  claim (result == :out_of_range) == any scan in run.zeros + run.samples {
    not (scan.pressures.get(sensor - 1) else 0.0).is_finite()
  }

  // A working sensor's zero never moves by more than the limit, but for the leeway and rounding.
  claim if result is none {
    every at in 1..run.zeros.size {
      (before, after) =
        (run.zeros[at - 1].pressures[sensor - 1], run.zeros[at].pressures[sensor - 1])
      least_move = (after - before).abs() - (4e-15 * (before.abs() + after.abs()) + 1e-300)
      not (least_move > limits.max_drift * run.header.q * 1.0000004)
    }
  }

  column = sensor - 1
  if has_gap(run.zeros, column) or has_gap(run.samples, column) { return :out_of_range }
  if has_flat_stretch(run, column, limits) { return :flat }
  if has_zero_jump(run, column, limits) { return :zero_jumped }
  none
}

// Whether a gust may have gone beyond the sensor's range. One that never reads inside it is just
// broken.
pub fn has_saturated(samples: [Scan], sensor: Sensor) -> Bool {
  claim result == saturates_at_times(samples, sensor)

  samples.any(sample => sample.pressures[sensor - 1] == scans.saturated)
    and samples.any(sample => sample.pressures[sensor - 1].is_finite())
}

pub spec fn saturates_at_times(samples: [Scan], sensor: Sensor) -> Bool {
  any gust in samples { gust.pressures.get(sensor - 1) == scans.saturated }
    and any calm in samples {
      calm.pressures.get(sensor - 1) is some(pressure) and pressure.is_finite()
    }
}
