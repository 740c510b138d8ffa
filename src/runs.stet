// Gathers the log's scans into runs, and takes the sensors' drift out of them.
part proofs/drift

import ./log { Header }
import ./scans { Scan, Time }

// One wind direction's raw scans, in order of time. `zeros` go from the last one before the
// samples to the first one after them, as far as the log has those.
pub data Run { header: Header, samples: List<Scan>, zeros: List<Scan> }

// Holds each run only until the zero after it arrives, so that a long log needn't fit in memory.
pub type Collector { pub readonly waiting: List<Run> = [], pub readonly zeros: List<Scan> = [] }
  claim scans.are_in_order(@zeros)
  claim every run in @waiting { scans.are_in_order(run.samples) }

pub fn Collector.new() -> Collector { Collector {} }

// Whether it holds no scan from this time on.
pub spec fn Collector.ends_before(self, time: Time) -> Bool {
  every zero in @zeros { zero.time < time } and every run in @waiting {
    every sample in run.samples { sample.time < time }
  }
}

pub spec fn Collector.has_started(self, earlier: Collector, header: Header) -> Bool {
  identical(@zeros, earlier.zeros)
    and identical(@waiting, earlier.waiting + [Run { header, samples: [], zeros: [] }])
}

pub fn Collector.start_run(edit self, header: Header) {
  @waiting.push(Run { header, samples: [], zeros: [] })
}

pub spec fn Collector.has_added_zero(self, earlier: Collector, zero: Scan) -> Bool {
  identical(@zeros, earlier.zeros + [zero]) and identical(@waiting, earlier.waiting)
}

pub fn Collector.add_zero(edit self, take zero: Scan) {
  proved require @ends_before(zero.time)

  @zeros.push(zero)
}

// The sample has gone to the latest run, and to no other.
pub spec fn Collector.has_added_sample(self, earlier: Collector, sample: Scan) -> Bool {
  identical(@zeros, earlier.zeros)
    and not @waiting.is_empty()
    and @waiting.size == earlier.waiting.size
    and every at, run in earlier.waiting {
      added: List<Scan> = if at == @waiting.size - 1 { [sample] } else { [] }
      identical(@waiting[at].header, run.header)
        and identical(@waiting[at].samples, run.samples + added)
    }
}

pub fn Collector.add_sample(edit self, take sample: Scan) {
  proved require @ends_before(sample.time)
  claim @has_added_sample(old self, old sample)

  edit run = @waiting.last() else panic("the parser refuses a sample before the first header")
  run.samples.push(sample)
}

// Among `zeros`, each sample has the same nearest ones as it has among `all`.
pub spec fn has_nearest(zeros: [Scan], all: [Scan], samples: [Scan]) -> Bool {
  every sample in samples {
    identical(zero_before(zeros, sample.time), zero_before(all, sample.time))
      and identical(zero_after(zeros, sample.time), zero_after(all, sample.time))
  }
}

// Removes the oldest run, if nothing that's still to come in the log could affect it.
pub fn Collector.take_finished(edit self, log_has_ended: Bool) -> Run? {
  claim identical(@zeros, old @zeros)
  claim if result is some(run) {
    (old @waiting).first() is some(oldest)
      and identical(run.header, oldest.header)
      and identical(run.samples, oldest.samples)
      and identical(@waiting, (old @waiting)[1..])
      and scans.are_in_order(run.zeros)
      and has_nearest(run.zeros, @zeros, run.samples)
  } else {
    identical(@waiting, old @waiting) and (@waiting.is_empty() or not log_has_ended)
  }

  // It waits for the run's last sample, and for the zero after that.
  claim if not log_has_ended and result is some(run) {
    not @waiting.is_empty()
      and every sample in run.samples { zero_after(@zeros, sample.time) is not none }
  }

  oldest = try @waiting.first()
  if not log_has_ended and (@waiting.size == 1 or ends_after(oldest.samples, @zeros)) {
    return none
  }

  var run = @waiting.remove(0)
  run.zeros = copy zeros_around(run.samples, @zeros)
  run
}

// Whether there's a sample with no zero after it.
fn ends_after(samples: [Scan], zeros: [Scan]) -> Bool {
  sample = samples.last() else return false
  zero = zeros.last() else return true
  zero.time < sample.time
}

fn count_before(zeros: [Scan], time: Time) -> Int {
  zeros.partition_point(zero => zero.time < time)
}

// Returns the zeros from the last one before these samples to the first one after them.
pub fn zeros_around(samples: [Scan], zeros: [Scan]) -> [Scan] {
  claim if scans.are_in_order(samples) and scans.are_in_order(zeros) {
    scans.are_in_order(result) and has_nearest(result, zeros, samples)
  }

  first = samples.first() else return zeros[..0]
  last = samples[samples.size - 1]
  from = max(count_before(zeros, first.time) - 1, 0)
  upto = min(count_before(zeros, last.time) + 1, zeros.size)
  zeros[from..upto]
}

// Whether every sample has a zero on both sides, so that its drift is known.
pub fn Run.is_between_zeros(self) -> Bool {
  claim if scans.are_in_order(@samples) and scans.are_in_order(@zeros) and not @samples.is_empty() {
    result == every sample in @samples {
      zero_before(@zeros, sample.time) is not none and zero_after(@zeros, sample.time) is not none
    }
  }

  sample = @samples.first() else return false
  zero = @zeros.first() else return false
  zero.time < sample.time and not ends_after(@samples, @zeros)
}

spec fn zero_before(zeros: [Scan], time: Time) -> Scan? {
  zeros.last_where(zero => zero.time < time)
}

spec fn zero_after(zeros: [Scan], time: Time) -> Scan? {
  zeros.first_where(zero => zero.time >= time)
}

spec fn reading(scan: Scan, column: Int) -> F64 { scan.pressures.get(column) else F64.nan() }

spec fn on_line(before: Scan, after: Scan, time: Time, column: Int) -> F64 {
  span = F64(after.time.units - before.time.units)
  progress = if span == 0.0 { 0.0 } else { F64(time.units - before.time.units) / span }
  reading(before, column) + (reading(after, column) - reading(before, column)) * progress
}

// What a sensor would have read with no wind. That's on the straight line between the zeros before
// and after this time, or is the nearest zero if there's one on only one side.
spec fn drift_at(zeros: [Scan], time: Time, column: Int) -> F64 {
  match (zero_before(zeros, time), zero_after(zeros, time)) {
    (some(before), some(after)) => on_line(before, after, time, column)
    (some(only), none) | (none, some(only)) => on_line(only, only, time, column)
    (none, none) => F64.nan()
  }
}

// Every reading has had its own sensor's drift taken out, once.
pub spec fn is_corrected(corrected: Scan, raw: Scan, zeros: [Scan]) -> Bool {
  corrected.time == raw.time
    and corrected.pressures.size == raw.pressures.size
    and every column, pressure in raw.pressures {
      identical(corrected.pressures[column], pressure - drift_at(zeros, raw.time, column))
    }
}

pub fn remove_drift(edit samples: [Scan], zeros: [Scan]) {
  require not zeros.is_empty()
  claim if scans.are_in_order(zeros) {
    every i, raw in old samples { is_corrected(samples[i], raw, zeros) }
  }

  for at, edit sample in samples {
    invariant every i in at..samples.size { identical(samples[i], (old samples)[i]) }
    invariant if scans.are_in_order(zeros) {
      every i in 0..at { is_corrected(samples[i], (old samples)[i], zeros) }
    }

    spec raw = sample
    earlier_count = count_before(zeros, sample.time)
    before = zeros[max(earlier_count - 1, 0)]
    after = zeros[min(earlier_count, zeros.size - 1)]

    span = F64(after.time.units - before.time.units)
    progress = if span == 0.0 { 0.0 } else { F64(sample.time.units - before.time.units) / span }
    for i, edit pressure in sample.pressures {
      invariant every j in i..raw.pressures.size {
        identical(sample.pressures[j], raw.pressures[j])
      }

      invariant every j in 0..i {
        identical(sample.pressures[j], raw.pressures[j] - on_line(before, after, raw.time, j))
      }

      pressure -= before.pressures[i] + (after.pressures[i] - before.pressures[i]) * progress
    }
  }
}
