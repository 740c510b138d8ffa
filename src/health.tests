import ./log { Header }
import ./scans { Time }

// With q at 100 Pa, a sensor is flat below 1 Pa, and its zero may move by 20 Pa.
const limits = Limits { flat_below: 0.01, max_drift: 0.2, stretch: 4 }

// Sensor 1 is stuck throughout, and sensor 2 is the one that's judged.
fn scans_of(pressures: [F64]) -> List<Scan> {
  List.filled_by(pressures.size, at => Scan { time: Time(at), pressures: [7.0, pressures[at]] })
}

fn judge(samples: [F64], zeros: [F64] = [0.0, 0.0], q: F64 = 100.0) -> Fault? {
  header = Header { run: 1, direction: 0.0, q }
  fault_of(Run { header, samples: scans_of(samples), zeros: scans_of(zeros) }, 2, limits)
}

const gusts = [40.0, 55.0, 30.0, 45.0]

test "a tap works if it fluctuates enough, whatever its mean" {
  expect judge(gusts) is none
  expect judge([1.0, -1.0, -1.0, 1.0]) is none
  expect judge([0.99, -0.99, -0.99, 0.99]) == :flat
}

test "a stuck sensor is flat, even if it drifts or leaks" (level: i16, slope: i8, extra: u8) {
  readings = List.filled_by(3 + Int(extra), at => F64(level) / 7.0 + F64(slope) * F64(at) / 3.0)
  expect judge(readings) == :flat
}

test "a tube that's blocked for part of a run is flat" {
  expect judge([40.0, 55.0, 30.0, 45.0, 45.0, 45.0, 45.0, 45.0, 45.0]) == :flat
  expect judge([40.0, 40.0, 40.0, 40.0, 40.0, 55.0, 30.0, 45.0]) == :flat
}

// The sensor's zero rises by 16 Pa up to a zero in the middle of the run, and then falls back.
fn judge_around_a_zero(samples: [F64; 4]) -> Fault? {
  scans = scans_of([0.0, samples[0], samples[1], 0.0, 16.0, 0.0, samples[2], samples[3], 0.0])
  run = Run {
    header: Header { run: 1, direction: 0.0, q: 100.0 },
    samples: [scans[1], scans[2], scans[6], scans[7]],
    zeros: [scans[0], scans[4], scans[8]],
  }

  fault_of(run, 2, limits)
}

test "drift that bends at a zero during the run doesn't pass for wind" {
  expect judge_around_a_zero([29.0, 33.0, 33.0, 29.0]) == :flat  // It traps 25 Pa, and drifts.
  expect judge_around_a_zero([25.0, 25.0, 25.0, 25.0]) == :flat  // It's stuck, unlike its zeros.
  expect judge_around_a_zero([40.0, 55.0, 30.0, 45.0]) is none
}

test "a blocked stretch is found wherever it and the bend in its drift lie" {
  (from, bend) = (each(0..=8), each(0..11))
  zeros = [
    Scan { time: 0, pressures: [0.0] },
    Scan { time: Time(2 * bend + 2), pressures: [F64(10 * bend + 10)] },
    Scan { time: 24, pressures: [F64(20 * bend - 100)] },
  ]

  samples = List.filled_by(12, at => {
    drift = F64(5 * min(2 * at + 1, 4 * bend + 3 - 2 * at))
    pressure = if from <= at < from + 4 { 90.0 } else { gusts[at % 4] }
    Scan { time: Time(2 * at + 1), pressures: [pressure + drift] }
  })

  run = Run { header: Header { run: 1, direction: 0.0, q: 100.0 }, samples, zeros }
  expect fault_of(run, 1, limits) == :flat
}

test "both limits are parts of the run's own Q" {
  expect judge([4.01, -4.01, -4.01, 4.01], q: 400.0) is none
  expect judge([3.99, -3.99, -3.99, 3.99], q: 400.0) == :flat
  expect judge(gusts, [0.0, 79.9], q: 400.0) is none
  expect judge(gusts, [0.0, 80.1], q: 400.0) == :zero_jumped
}

test "every stretch of a run is judged, by all of its own samples and no others" {
  from = each(0..=24)
  var readings = List.filled(7, gusts).flat_map(part => copy part[..])
  for at in 0..4 { readings[from + at] = 90.0 }
  expect judge(readings) == :flat

  readings[from + each(0..4)] = 10.0
  expect judge(readings) is none
}

// The RMS about the best straight line, by the textbook's two passes.
fn model_rms(samples: [Scan]) -> F64 {
  count = F64(samples.size)
  points = samples.map(sample => (F64(sample.time - samples[0].time), sample.pressures[0]))
  mean_x = points.sum(((x, _)) => x) / count
  mean_y = points.sum(((_, y)) => y) / count
  centered = points.map(((x, y)) => (x - mean_x, y - mean_y))
  slope = centered.sum(((x, y)) => x * y) / centered.sum(((x, _)) => x * x)
  (centered.sum(((x, y)) => (y - slope * x).powi(2)) / count).sqrt()
}

// A reading, and the microseconds since the one before it, less one.
data Step { gap: u32, pressure: i16 }

type ShortStretch = Int where 3 <= it <= 9

test "a tap is flat just if its quietest stretch is, wherever that lies" (
  first_steps: [Step; 3],
  later_steps: List<Step>,
  stretch: ShortStretch,
) {
  var samples = List<Scan>(), time: Time = 1_800_000_000
  for step in first_steps[..] + later_steps {
    time += scans.Seconds.units(Int(step.gap) + 1)
    samples.push(Scan { time, pressures: [F64(step.pressure) / 16.0] })
  }

  size = min(stretch, samples.size)
  var quietest = F64.infinity()
  for from in 0..=samples.size - size {
    quietest = min(quietest, model_rms(samples[from..from + size]))
  }

  run = Run { header: Header { run: 1, direction: 0.0, q: 1.0 }, samples, zeros: [] }
  expect fault_of(run, 1, Limits { ..limits, stretch, flat_below: quietest + 0.001 }) == :flat
  expect fault_of(run, 1, Limits { ..limits, stretch, flat_below: quietest - 0.001 }) is none
}

test "a leak is flat though the samples are unevenly spaced" (gaps: [u8; 6], start: u32) {
  var samples = List<Scan>(), micros = 0
  for gap in gaps {
    micros += 1000 * (Int(gap) + 1)
    time = Time(start) + scans.Seconds.units(micros)
    samples.push(Scan { time, pressures: [300.0 - F64(micros) / 5000.0] })
  }

  expect is_flat_as_read(samples, 0, samples.size, PartOfQ { part: 1e-4, q: 1.0 })
}

test "a run's last samples are flat only if they fill a stretch" {
  expect judge([40.0, 55.0, 30.0, 45.0, 45.0, 45.0, 45.0]) == :flat
  expect judge([40.0, 55.0, 45.0, 30.0, 45.0, 45.0, 45.0]) is none
}

test "one lost reading, in a sample or a zero, kills the tap" {
  lost = each(F64.nan(), scans.saturated)
  expect judge([40.0, 55.0, 30.0, lost]) == :out_of_range
  expect judge(gusts, zeros: [0.0, lost]) == :out_of_range
}

test "a zero that jumps isn't taken for drift" {
  expect judge(gusts, zeros: [100.0, 120.0]) is none
  expect judge(gusts, zeros: [0.0, 0.0, each(20.5, -20.5)]) == :zero_jumped
}

type Digits = Int where 1 <= it <= 999
type Exponent = Int where -140 <= it <= 140
type ExtraPlaces = Int where 0 <= it <= 6

// A limit as it's written, and how many more places than that the readings have. They're made from
// whole counts of their last place, so the right answer needs no floats.
data WrittenLimit {
  part: Digits,
  part_exponent: Exponent,
  q: Digits,
  q_exponent: Exponent,
  extra_places: ExtraPlaces,
}

// With a limit's count added, this still has at most 15 digits.
type Offset = Int where -400_000_000_000_000 <= it <= 400_000_000_000_000

fn WrittenLimit.count(self) -> Int { @part * @q * Int(10).pow(@extra_places) }

// The least count that's at least a millionth of the limit.
fn WrittenLimit.millionth(self) -> Int { @count().ceil_div(1_000_000) }

fn WrittenLimit.fraction(self) -> F64 { F64.from_decimal(@part, @part_exponent) }

fn WrittenLimit.header(self) -> Header {
  Header { run: 1, direction: 0.0, q: F64.from_decimal(@q, @q_exponent) }
}

fn WrittenLimit.pascals(self, count: Int) -> F64 {
  F64.from_decimal(count, @part_exponent + @q_exponent - @extra_places)
}

test "a zero may move by exactly the limit, but not by a millionth more, whatever its size" (
  limit: WrittenLimit,
  start: Offset,
  falls: Bool,
) {
  // The gusts come after the zeros, and would only be flat below 1 Pa.
  samples = scans_of(gusts).map(scan => Scan { ..scan, time: scan.time + 3 })
  chosen = Limits { ..limits, flat_below: 1.0 / limit.header().q, max_drift: limit.fraction() }
  for beyond in [-1, 0, limit.millionth(), limit.count()] {
    move = if falls { -limit.count() - beyond } else { limit.count() + beyond }
    zeros = scans_of([start, start, start + move].map(count => limit.pascals(count)))
    fault = fault_of(Run { header: limit.header(), samples, zeros }, 2, chosen)
    expect fault == if beyond > 0 { some(Fault.zero_jumped) } else { none }
  }
}

test "gusts that are too faint to square as floats still aren't flat" {
  expect judge([0.0, 1e-162, 0.0], q: 1e-162) is none
}

test "a leak that's steep enough to drown in rounding is still flat" {
  expect judge([-34_665_069.0, -103_995_207.0, -173_325_345.0, -242_655_483.0]) == :flat
}

// Counts for each second. They're small enough that a reading has at most 15 digits.
type Slope = Int where -1_000_000_000_000 <= it <= 1_000_000_000_000
type Repeats = Int where 1 <= it <= 10

// A stretch that wobbles about a straight line, with gusts before and after it. With a `bend`, the
// sensor also drifts down to a zero in the middle of the stretch, and then back up.
data Wobble { level: Offset, slope: Slope, repeats: Repeats, starts_at: Repeats, bend: Slope? }

// The wobble has an RMS of exactly `rms` counts, as it has no mean and no slope of its own.
fn Wobble.run(self, limit: WrittenLimit, rms: Int) -> Run {
  gusts_before = List.filled_by(@starts_at - 1, at => (at % 2 * 100 + 100) * limit.count())
  wobble = List.filled(@repeats, [rms, -rms, -rms, rms]).flat_map(part => copy part[..])
  winds = gusts_before + wobble + [100 * limit.count()]

  (middle, end) = (2 * gusts_before.size + wobble.size, 2 * winds.size)
  var run = Run { header: limit.header(), samples: [], zeros: [] }
  for second in 0..=end {
    time = Time(1_800_000_000 + second)
    drift = @level + ((@bend else 0) * (second - middle)).abs()
    if second % 2 == 1 {
      count = drift + @slope * second + winds[second / 2]
      run.samples.push(Scan { time, pressures: [limit.pascals(count)] })
    } else if @bend is not none and [0, middle, end].has(second) {
      run.zeros.push(Scan { time, pressures: [limit.pascals(drift)] })
    }
  }

  run
}

test "a tap may fluctuate by exactly the limit, but not by a millionth less, whatever it rides on" (
  limit: WrittenLimit,
  wobble: Wobble,
) {
  chosen = Limits { flat_below: limit.fraction(), max_drift: 1e300, stretch: 4 * wobble.repeats }
  for short in [-1, 0, limit.millionth(), limit.count()] {
    fault = fault_of(wobble.run(limit, limit.count() - short), 1, chosen)
    expect fault == if short > 0 { some(Fault.flat) } else { none }
  }
}
