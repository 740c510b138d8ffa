// Shows that correcting a sample leaves no drift to be counted as load, in spite of rounding.
part of runs

// What a sensor that feels no wind reads, if its zero moves by `rate` pascals each microsecond.
spec fn drifted(start: Scan, column: Int, rate: F64, time: Time) -> F64 {
  reading(start, column) + rate * F64(time.units - start.time.units)
}

// Steady drift of up to a megapascal between two zeros leaves at most a micropascal behind.
pub proof fn steady_drift_is_no_load(
  zeros: [Scan],
  raw: Scan,
  corrected: Scan,
  column: Int,
  rate: F64,
) {
  require is_corrected(corrected, raw, zeros), 0 <= column < raw.pressures.size
  claim if zero_before(zeros, raw.time) is some(before)
      and zero_after(zeros, raw.time) is some(after) {
    is_steady = reading(before, column).abs() <= 1e6
      and rate.abs() <= 1e6
      and (rate * F64(after.time.units - before.time.units)).abs() <= 1e6
      and reading(raw, column) == drifted(before, column, rate, raw.time)
      and reading(after, column) == drifted(before, column, rate, after.time)
    if is_steady { corrected.pressures[column].abs() <= 1e-6 }
  }

  if zero_before(zeros, raw.time) is some(before) and zero_after(zeros, raw.time) is some(after) {
    span = F64(after.time.units - before.time.units)
    elapsed = F64(raw.time.units - before.time.units)
    start = reading(before, column)
    if start.abs() <= 1e6 and rate.abs() <= 1e6 and (rate * span).abs() <= 1e6 {
      line_is_close(start, rate, elapsed, span, reading(raw, column), reading(after, column))
    }
  }
}

proof fn line_is_close(start: F64, rate: F64, elapsed: F64, span: F64, now: F64, end: F64) {
  require 1.0 <= span <= 1e19, 0.0 <= elapsed <= span
  require start.abs() <= 1e6, rate.abs() <= 1e6, (rate * span).abs() <= 1e6
  claim if now == start + rate * elapsed and end == start + rate * span {
    (now - (start + (end - start) * (elapsed / span))).abs() <= 1e-6
  }

  prove 0.0 <= elapsed / span <= 1.001
  prove (rate * elapsed).abs() <= 2e6
  prove (rate * span * (elapsed / span) - rate * elapsed).abs() <= 1e-7 by { cases rate >= 0.0 }
  prove (start + rate * span - start - rate * span).abs() <= 1e-8
}

// With a zero on only one side, a sensor that still reads that zero is corrected to nothing.
pub proof fn steady_offset_is_no_load(zeros: [Scan], raw: Scan, corrected: Scan, column: Int) {
  require is_corrected(corrected, raw, zeros), 0 <= column < raw.pressures.size
  require reading(raw, column).abs() <= 1e6
  claim match (zero_before(zeros, raw.time), zero_after(zeros, raw.time)) {
    (some(only), none) | (none, some(only)) =>
      reading(only, column) != reading(raw, column) or corrected.pressures[column] == 0.0
    else => true
  }
}
