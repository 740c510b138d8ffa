// Adds up everything on and above each floor, one instant at a time.
import ./building { Level }
import ./envelope { Envelope }
import ./loads { Floor, Sums, TooLarge, Total }
import ./log { Header }
import ./peaks { Record }
import ./scans { Scan, Time }

// One run's totals.
pub type Totals {
  // The lowest floor's, at each sample.
  pub readonly base: List<Total>,

  // Every floor's peaks, from the top floor down.
  pub readonly envelope: Envelope<Total>,
}
  claim @envelope.records.last() is some(lowest) and lowest.instants == @base

// The unrounded loads of the floor at `from` and of each one above it, once each, at the one
// sample.
spec fn carried(levels: [Level], floors: [Floor], from: Int, sample: Scan) -> Sums {
  decreases levels.size - from

  if not (0 <= from < min(levels.size, floors.size)) { return loads.no_load }

  own = floors[from].unrounded(sample)
  above = carried(levels, floors, from + 1, sample)
  height = F64(levels[from].span.height())
  Sums {
    fx: own.fx + above.fx,
    fy: own.fy + above.fy,
    mz: own.mz + above.mz,
    mx: own.mx + above.mx - height * above.fy,
    my: own.my + above.my + height * above.fx,
  }
}

spec fn is_rounded(total: Total, sums: Sums, time: Time) -> Bool {
  opaque
  total.load.time == time
    and sums.rounds_to(total.load)
    and loads.amount(sums.mx) == total.mx
    and loads.amount(sums.my) == total.my
    and loads.amount((sums.mx * sums.mx + sums.my * sums.my).sqrt()) == total.moment
}

spec fn adds_up(
  record: Record<Total>,
  levels: [Level],
  floors: [Floor],
  from: Int,
  samples: [Scan],
) -> Bool {
  0 <= from < levels.size
    and record.floor == levels[from].floor
    and record.instants.size == samples.size
    and every at, sample in samples {
      is_rounded(record.instants[at], carried(levels, floors, from, sample), sample.time)
    }
}

// Every floor has a total at each sample.
pub spec fn Totals.come_from(self, levels: [Level], floors: [Floor], samples: [Scan]) -> Bool {
  @envelope.records.size == levels.size and every down, record in @envelope.records {
    adds_up(record, levels, floors, levels.size - 1 - down, samples)
  }
}

// What's above a floor acts at its top, and so also overturns it about its bottom.
fn stacked(own: Sums, height: F64, above: Sums) -> Sums {
  Sums {
    fx: own.fx + above.fx,
    fy: own.fy + above.fy,
    mz: own.mz + above.mz,
    mx: own.mx + above.mx - height * above.fy,
    my: own.my + above.my + height * above.fx,
  }
}

// Returns none if any part is beyond what an Amount holds.
fn rounded(sums: Sums, time: Time) -> Total? {
  claim if result is some(total) { is_rounded(total, sums, time) }
  claim if sums.fits()
      and sums.mx.abs() <= 9e11
      and sums.my.abs() <= 9e11
      and (sums.mx * sums.mx + sums.my * sums.my).sqrt() <= 9e11 {
    result is not none
  }

  Total {
    load: try sums.load(time),
    moment: try loads.amount((sums.mx * sums.mx + sums.my * sums.my).sqrt()),
    mx: try loads.amount(sums.mx),
    my: try loads.amount(sums.my),
  }
}

// Adds a floor's loads to `sums`, which has those of the floors above it, unrounded, at each
// sample. Returns its totals.
fn add_floor(level: Level, floor: Floor, samples: [Scan], edit sums: [Sums]) -> List<Total> {
  require sums.size == samples.size
  claim if succeeds {
    sums.size == samples.size and result.size == samples.size and every at, sample in samples {
      identical(
        sums[at],
        stacked(floor.unrounded(sample), F64(level.span.height()), (old sums)[at]),
      ) and is_rounded(result[at], sums[at], sample.time)
    }
  }

  claim if fails { last rounded returned none }

  height = F64(level.span.height())
  var record = List<Total>()
  for at, sample in samples {
    sums[at] = stacked(floor.sums_at(sample), height, sums[at])
    record.push(rounded(sums[at], sample.time)
      else fail TooLarge { floor: level.floor, time: sample.time })
  }

  record
}

// `floors` has an item for each level. They're added from the top down, so that each one's totals
// can be dropped once its peaks are found.
pub fn add_up(header: Header, levels: [Level], floors: [Floor], samples: [Scan]) -> Totals {
  require floors.size == levels.size, not levels.is_empty()
  claim if succeeds { result.come_from(levels, floors, samples) }
  claim if succeeds {
    result.base.map(total => total.load.time) == samples.map(sample => sample.time)
  }

  claim if succeeds {
    every record in result.envelope.records { identical(record.header, header) }
  }

  claim if fails { add_floor failed _ }

  var sums = List.filled(samples.size, loads.no_load)
  var lowest = List<Total>(), envelope = Envelope<Total>.new()
  for at, level in reverse levels {
    invariant sums.size == samples.size
      and every i, sample in samples { identical(sums[i], carried(levels, floors, at, sample)) }

    invariant envelope.records.size == levels.size - at and every down, done in envelope.records {
      adds_up(done, levels, floors, levels.size - 1 - down, samples)
    }

    invariant envelope.records.last() is not some(done) or done.instants == lowest

    instants = add_floor(level, floors[at], samples, edit sums)
    record = Record { header, floor: level.floor, instants }
    envelope.add(record)
    lowest = take record.instants
  }

  Totals { base: lowest, envelope }
}
