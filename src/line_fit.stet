// Measures how much a sensor's readings fluctuate about their best straight line, in floats.
import ./bounds { Bounds, rounding }
import ./scans { Scan }

// The sums that it takes to fit a straight line to some readings.
data LineFit {
  time: F64 = 0.0,
  pressure: F64 = 0.0,
  time_squares: F64 = 0.0,
  products: F64 = 0.0,
  pressure_squares: F64 = 0.0,
}

// Measuring from one of the stretch's own samples keeps a late time or a high pressure from
// drowning the fluctuation in rounding.
fn LineFit.of_one(sample: Scan, origin: Scan, column: Int) -> LineFit {
  time = F64(sample.time.units - origin.time.units)
  pressure = sample.pressures[column] - origin.pressures[column]
  LineFit {
    time,
    pressure,
    time_squares: time * time,
    products: time * pressure,
    pressure_squares: pressure * pressure,
  }
}

fn LineFit.plus(self, other: LineFit) -> LineFit {
  LineFit {
    time: @time + other.time,
    pressure: @pressure + other.pressure,
    time_squares: @time_squares + other.time_squares,
    products: @products + other.products,
    pressure_squares: @pressure_squares + other.pressure_squares,
  }
}

// The mean square of `count` readings about their best straight line. Measuring from a line keeps
// drift or a slow leak from passing for wind.
fn LineFit.mean_square(self, count: F64) -> F64 {
  time_spread = count * @time_squares - @time * @time
  joint_spread = count * @products - @time * @pressure
  pressure_spread = count * @pressure_squares - @pressure * @pressure

  // Rounding can leave a perfect line's remainder just below zero.
  (pressure_spread - joint_spread / time_spread * joint_spread).abs() / (count * count)
}

// The least RMS of any `size` samples in a row. There are so few samples that all such stretches
// have one in common, so each is put together from its part up to that one and its part after.
pub fn least_fluctuation(samples: [Scan], column: Int, size: Int) -> Bounds {
  require 0 < size <= samples.size < 2 * size

  common = samples[size - 1]
  var heads = List.filled(size, LineFit {})
  for from in reverse 0..size - 1 {
    heads[from] = heads[from + 1].plus(LineFit.of_one(samples[from], common, column))
  }

  var tail = LineFit {}, least = F64.infinity()
  for from, last in samples[size - 1..] {
    tail = tail.plus(LineFit.of_one(last, common, column))
    least = min(least, heads[from].plus(tail).mean_square(F64(size)))
  }

  // A sum of n terms rounds n times, and taking out the line can leave that error and little else.
  error = rounding(F64(size) * (heads[0].pressure_squares + tail.pressure_squares))
  Bounds { low: max(least - error, 0.0).sqrt(), high: (least + error).sqrt() }.widened(
    rounding(common.pressures[column].abs())
  )
}
