// Adds up everything on and above each floor, one instant at a time.
import ./building { Level }
import ./loads { Floor, Sums, TooLarge, Total }
import ./log { Header }
import ./scans { Scan, Time }
import ./total_peaks { TotalMeasure, TotalPeak }

// One run's totals. `base` has the lowest floor's at each sample, and `peaks` has every measure's
// for each floor.
pub data Totals { base: List<Total>, peaks: List<TotalPeak> }

// What's above a floor acts at its top, and so also overturns it about its bottom.
fn stacked(own: Sums, height: F64, above: Sums) -> Sums {
  Sums {
    fx: own.fx + above.fx,
    fy: own.fy + above.fy,
    mz: own.mz + above.mz,
    mx: own.mx + above.mx - height * above.fy,
    my: own.my + above.my + height * above.fx,
  }
}

// Returns none if any part is beyond what an Amount holds.
fn rounded(sums: Sums, time: Time) -> Total? {
  Total {
    load: try sums.load(time),
    moment: try loads.amount((sums.mx * sums.mx + sums.my * sums.my).sqrt()),
    mx: try loads.amount(sums.mx),
    my: try loads.amount(sums.my),
  }
}

// Adds a floor's loads to `sums`, which has those of the floors above it, unrounded, at each
// sample. Returns its totals.
fn add_floor(level: Level, floor: Floor, samples: [Scan], edit sums: [Sums]) -> List<Total> {
  require sums.size == samples.size

  height = F64(level.span.height())
  var record = List<Total>()
  for at, sample in samples {
    sums[at] = stacked(floor.sums_at(sample), height, sums[at])
    record.push(rounded(sums[at], sample.time)
      else fail TooLarge { floor: level.floor, time: sample.time })
  }

  record
}

fn peaks_of(header: Header, floor: Int, record: [Total]) -> List<TotalPeak> {
  TotalMeasure.all.map(measure => {
    TotalPeak { header, floor, measure, total: record[total_peaks.find_peak(record, measure)] }
  })
}

// `floors` has an item for each level. They're added from the top down, so that each one's totals
// can be dropped once its peaks are found.
pub fn add_up(header: Header, levels: [Level], floors: [Floor], samples: [Scan]) -> Totals {
  require floors.size == levels.size

  var sums = List.filled(samples.size, loads.no_load)
  var record = List<Total>(), peaks = List<TotalPeak>()
  for at, level in reverse levels {
    record = add_floor(level, floors[at], samples, edit sums)
    peaks.append(peaks_of(header, level.floor, record))
  }

  Totals { base: record, peaks }
}
