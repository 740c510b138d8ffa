// Adds up everything on and above each floor, one instant at a time.
import ./building { Level }
import ./loads { Floor, Sums, TooLarge, Total }
import ./log { Header }
import ./scans { Scan, Time }
import ./total_peaks { TotalMeasure, TotalPeak }

pub data TotalRecord { floor: Int, totals: List<Total> }

// Whether there's a peak for this floor and measure that no total in the record is worse than.
pub spec fn TotalRecord.is_within(self, found: [TotalPeak], measure: TotalMeasure) -> Bool {
  any peak in found {
    peak.floor == @floor
      and peak.measure == measure
      and every total in @totals { not total_peaks.is_worse(measure, total, peak.total) }
  }
}

// Whether this peak's total is one that its floor really had.
pub spec fn has_total_of(records: [TotalRecord], peak: TotalPeak) -> Bool {
  any record in records { record.floor == peak.floor and record.totals.has(peak.total) }
}

// One run's totals.
pub type Totals {
  // The lowest floor's, at each sample.
  pub readonly base: List<Total>,
  pub readonly peaks: List<TotalPeak>,

  // Every floor's, from the lowest up. Only the base's are kept in memory.
  pub readonly records: ProofOnly<List<TotalRecord>>,
}
  claim @records.size > 0 and @base == @records[0].totals

  // Each peak comes from one instant, and no instant had a worse one.
  claim every peak in @peaks { has_total_of(@records, peak) }
  claim every record in @records {
    every measure: TotalMeasure { record.is_within(@peaks, measure) }
  }

// The unrounded loads of the floor at `from` and of each one above it, once each, at the one
// sample.
spec fn carried(levels: [Level], floors: [Floor], from: Int, sample: Scan) -> Sums {
  decreases levels.size - from

  if not (0 <= from < min(levels.size, floors.size)) { return loads.no_load }

  own = floors[from].unrounded(sample)
  above = carried(levels, floors, from + 1, sample)
  height = F64(levels[from].span.height())
  Sums {
    fx: own.fx + above.fx,
    fy: own.fy + above.fy,
    mz: own.mz + above.mz,
    mx: own.mx + above.mx - height * above.fy,
    my: own.my + above.my + height * above.fx,
  }
}

spec fn is_rounded(total: Total, sums: Sums, time: Time) -> Bool {
  opaque
  total.load.time == time
    and sums.rounds_to(total.load)
    and loads.amount(sums.mx) == total.mx
    and loads.amount(sums.my) == total.my
    and loads.amount((sums.mx * sums.mx + sums.my * sums.my).sqrt()) == total.moment
}

spec fn TotalRecord.adds_up(
  self,
  levels: [Level],
  floors: [Floor],
  from: Int,
  samples: [Scan],
) -> Bool {
  0 <= from < levels.size
    and @floor == levels[from].floor
    and @totals.size == samples.size
    and every at, sample in samples {
      is_rounded(@totals[at], carried(levels, floors, from, sample), sample.time)
    }
}

// Every floor has a total at each sample.
pub spec fn Totals.come_from(self, levels: [Level], floors: [Floor], samples: [Scan]) -> Bool {
  @records.size == levels.size
    and every from, record in @records { record.adds_up(levels, floors, from, samples) }
}

// What's above a floor acts at its top, and so also overturns it about its bottom.
fn stacked(own: Sums, height: F64, above: Sums) -> Sums {
  Sums {
    fx: own.fx + above.fx,
    fy: own.fy + above.fy,
    mz: own.mz + above.mz,
    mx: own.mx + above.mx - height * above.fy,
    my: own.my + above.my + height * above.fx,
  }
}

// Returns none if any part is beyond what an Amount holds.
fn rounded(sums: Sums, time: Time) -> Total? {
  claim if result is some(total) { is_rounded(total, sums, time) }
  claim if sums.fits()
      and sums.mx.abs() <= 9e11
      and sums.my.abs() <= 9e11
      and (sums.mx * sums.mx + sums.my * sums.my).sqrt() <= 9e11 {
    result is not none
  }

  Total {
    load: try sums.load(time),
    moment: try loads.amount((sums.mx * sums.mx + sums.my * sums.my).sqrt()),
    mx: try loads.amount(sums.mx),
    my: try loads.amount(sums.my),
  }
}

// Adds a floor's loads to `sums`, which has those of the floors above it, unrounded, at each
// sample. Returns its totals.
fn add_floor(level: Level, floor: Floor, samples: [Scan], edit sums: [Sums]) -> List<Total> {
  require sums.size == samples.size
  claim if succeeds {
    sums.size == samples.size and result.size == samples.size and every at, sample in samples {
      identical(
        sums[at],
        stacked(floor.unrounded(sample), F64(level.span.height()), (old sums)[at]),
      ) and is_rounded(result[at], sums[at], sample.time)
    }
  }

  claim if fails { last rounded returned none }

  height = F64(level.span.height())
  var record = List<Total>()
  for at, sample in samples {
    sums[at] = stacked(floor.sums_at(sample), height, sums[at])
    record.push(rounded(sums[at], sample.time)
      else fail TooLarge { floor: level.floor, time: sample.time })
  }

  record
}

fn peaks_of(header: Header, floor: Int, record: [Total]) -> List<TotalPeak> {
  claim every peak in result {
    identical(peak.header, header) and peak.floor == floor and record.has(peak.total)
  }

  claim every measure: TotalMeasure {
    TotalRecord { floor, totals: record }.is_within(result, measure)
  }

  TotalMeasure.all.map(measure => {
    TotalPeak { header, floor, measure, total: record[total_peaks.find_peak(record, measure)] }
  })
}

// `floors` has an item for each level. They're added from the top down, so that each one's totals
// can be dropped once its peaks are found.
pub fn add_up(header: Header, levels: [Level], floors: [Floor], samples: [Scan]) -> Totals {
  require floors.size == levels.size, not levels.is_empty()
  claim if succeeds { result.come_from(levels, floors, samples) }
  claim if succeeds {
    result.base.map(total => total.load.time) == samples.map(sample => sample.time)
  }

  claim if succeeds {
    every peak in result.peaks { identical(peak.header, header) }
  }

  claim if fails { add_floor failed _ }

  var sums = List.filled(samples.size, loads.no_load)
  var record = List<Total>(), peaks = List<TotalPeak>()
  spec var records: [TotalRecord] = []
  for at, level in reverse levels {
    invariant sums.size == samples.size
      and every i, sample in samples { identical(sums[i], carried(levels, floors, at, sample)) }

    invariant records.size == levels.size - at
      and every i, done in records { done.adds_up(levels, floors, at + i, samples) }

    invariant records.is_empty() or record == records[0].totals

    record = add_floor(level, floors[at], samples, edit sums)
    peaks.append(peaks_of(header, level.floor, record))
    spec records = [TotalRecord { floor: level.floor, totals: record }] + records
  }

  Totals { base: record, peaks, records: proof_only(records) }
}
