// Compares readings with a limit by the numbers as they were written, and not as floats hold them.
// It's slow, so it's only for the cases that rounding leaves in doubt.
import big { Integer }

// A part of a run's dynamic pressure. Both are above 0.
pub data Limit { part: F64, q: F64 }

// Readings are counted in billionths of the limit.
const whole = 1_000_000_000

// A tap has to be half a millionth past a limit to be dead. That's far more than counting can lose,
// so one that's exactly on the limit is safe, and one that's a millionth past it is caught.
const leeway = 500

// The pascals at which a zero's move becomes a jump.
pub fn Limit.as_ceiling(self) -> F64 { @part * @q * (F64(whole + leeway) / F64(whole)) }

// A number's digits and its power of ten. A float gives back any 15 digits just as they were read.
fn written(number: F64) -> (Int, Int) {
  number.decimal_digits() else panic("a sensor with a gap isn't judged against a limit")
}

fn times_ten_to(digits: Int, power: Int) -> Integer {
  Integer.from_int(10).pow(power).mul_int(digits)
}

fn Limit.billionths_in(self, pressure: F64) -> Integer {
  ((digits, power), (part, part_power), (q, q_power)) =
    (written(pressure), written(@part), written(@q))
  shift = power - part_power - q_power
  dividend = times_ten_to(digits, max(shift, 0)).mul_int(whole)
  divisor = times_ten_to(part, max(-shift, 0)).mul_int(q)
  (dividend.div_rem_floor(divisor) else panic("a limit is above 0")).quotient
}

pub fn is_jump(before: F64, after: F64, limit: Limit) -> Bool {
  move = limit.billionths_in(after).sub(limit.billionths_in(before))
  move.abs().compare(Integer.from_int(whole + leeway)) > 0
}
