// Compares readings with a limit by the numbers as they were written, and not as floats hold them.
// It's slow, so it's only for the cases that rounding leaves in doubt.
import big { Integer }
import ./runs
import ./scans { Scan }

// A limit, as a part of a run's dynamic pressure. Both are above 0.
pub data PartOfQ { part: F64, q: F64 }

// Readings are counted in billionths of the limit.
const whole = 1_000_000_000

// How far past a limit a tap may be. It's far more than counting can lose, so one that's exactly on
// the limit is safe, and well under a millionth, so one that's past it by that much is caught.
const leeway = 400

// The pascals at which a zero's move becomes a jump.
pub fn PartOfQ.largest_move(self) -> F64 { @part * @q * (F64(whole + leeway) / F64(whole)) }

// The pascals of RMS at which a tap becomes flat.
pub fn PartOfQ.least_rms(self) -> F64 { @part * @q * (F64(whole - leeway) / F64(whole)) }

// A number's digits and its power of ten. A float gives back any 15 digits just as they were read.
fn written(number: F64) -> (Int, Int) {
  number.decimal_digits() else panic("a sensor with a gap isn't judged against a limit")
}

fn times_ten_to(digits: Int, power: Int) -> Integer {
  Integer.from_int(10).pow(power).mul_int(digits)
}

fn quotient(dividend: Integer, divisor: Integer) -> Integer {
  (dividend.div_rem_floor(divisor) else panic("limits and spans of time are above 0")).quotient
}

fn PartOfQ.billionths_in(self, pressure: F64) -> Integer {
  ((digits, power), (part, part_power), (q, q_power)) =
    (written(pressure), written(@part), written(@q))
  shift = power - part_power - q_power
  dividend = times_ten_to(digits, max(shift, 0)).mul_int(whole)
  divisor = times_ten_to(part, max(-shift, 0)).mul_int(q)
  quotient(dividend, divisor)
}

// Whether two readings are farther apart than the limit and its leeway.
pub fn move_is_over(before: F64, after: F64, limit: PartOfQ) -> Bool {
  move = limit.billionths_in(after).sub(limit.billionths_in(before))
  move.abs().compare(Integer.from_int(whole + leeway)) > 0
}

// What a sensor would have read with no wind, by the nearest zero on each side of this sample.
fn PartOfQ.drift_in(self, sample: Scan, zeros: [Scan], column: Int) -> Integer {
  match runs.zeros_around([sample], zeros) {
    [] => panic("drift is only taken out if there's a zero")
    [only] => @billionths_in(only.pressures[column])
    [before, after, ..] => {
      start = @billionths_in(before.pressures[column])
      rise = @billionths_in(after.pressures[column]).sub(start)
      span = Integer.from_int(after.time.units - before.time.units)
      start.add(quotient(rise.mul_int(sample.time.units - before.time.units), span))
    }
  }
}

// The sum of x times y in each stretch of `size` pairs, about their means, and times `size`.
fn spreads(xs: [Integer], ys: [Integer], size: Int) -> List<Integer> {
  var x_sum = Integer.from_int(0), y_sum = Integer.from_int(0), products = Integer.from_int(0)
  var found = List<Integer>()
  for last in 0..xs.size {
    x_sum = x_sum.add(xs[last])
    y_sum = y_sum.add(ys[last])
    products = products.add(xs[last].mul(ys[last]))
    first = last + 1 - size
    if first < 0 { continue }

    found.push(products.mul_int(size).sub(x_sum.mul(y_sum)))
    x_sum = x_sum.sub(xs[first])
    y_sum = y_sum.sub(ys[first])
    products = products.sub(xs[first].mul(ys[first]))
  }

  found
}

// Whether any `size` samples in a row have too small an RMS about their best straight line.
// `pressures` has each sample's, in billionths of the limit.
fn rms_is_under(samples: [Scan], pressures: [Integer], size: Int) -> Bool {
  times = samples.map(sample => Integer.from_int(sample.time.units))
  joint_spreads = spreads(times, pressures, size)
  pressure_spreads = spreads(pressures, pressures, size)

  // The mean square is (pressure_spread - joint_spread^2 / time_spread) / size^2.
  allowed = Integer.from_int(whole - leeway).mul_int(size).pow(2)
  for at, time_spread in spreads(times, times, size) {
    excess = pressure_spreads[at].sub(allowed).mul(time_spread)
    if excess.compare(joint_spreads[at].pow(2)) < 0 { return true }
  }

  false
}

// Whether any stretch of the readings, as they are, has an RMS that's under the limit.
pub fn raw_rms_is_under(samples: [Scan], column: Int, size: Int, limit: PartOfQ) -> Bool {
  rms_is_under(samples, samples.map(sample => limit.billionths_in(sample.pressures[column])), size)
}

// Whether any stretch has an RMS that's under the limit, once the zeros' drift is taken out.
pub fn corrected_rms_is_under(
  samples: [Scan],
  zeros: [Scan],
  column: Int,
  size: Int,
  limit: PartOfQ,
) -> Bool {
  require not zeros.is_empty()

  pressures = samples.map(sample => {
    limit.billionths_in(sample.pressures[column]).sub(limit.drift_in(sample, zeros, column))
  })

  rms_is_under(samples, pressures, size)
}
