// Finds peaks, both of a floor's own loads and of its totals. A peak is always one whole instant of
// a record, so its forces and moments acted together. The peaks of separate taps or floors come at
// different times, and are never added up.
import ./loads { Amount, Load, Total }
import ./log { Header }

pub table Measure | seeks_least: Bool | is_overturning: Bool {
  force           | false             | false
  fx_max          | false             | false
  fx_min          | true              | false
  fy_max          | false             | false
  fy_min          | true              | false
  mz_max          | false             | false
  mz_min          | true              | false
  moment          | false             | true
  mx_max          | false             | true
  mx_min          | true              | true
  my_max          | false             | true
  my_min          | true              | true
}

// What acts at one instant. Every kind is ranked as a total is. Both the code and the claims below
// call these two, so each kind claims what they return.
pub trait Instant: Copy + Owned + Equal {
  as_total(self) -> Total
  has_peak(measure: Measure) -> Bool
}

Total is Instant {
  fn as_total(self) -> Total {
    claim result == self

    self
  }

  fn has_peak(_measure: Measure) -> Bool {
    claim result

    true
  }
}

// A floor's own loads have no overturning, and so have only seven of the twelve peaks.
Load is Instant {
  fn as_total(self) -> Total {
    claim result.load == self

    Total { load: self, moment: 0, mx: 0, my: 0 }
  }

  fn has_peak(measure: Measure) -> Bool {
    claim result == (measure is :force | :fx_max | :fx_min | :fy_max | :fy_min | :mz_max | :mz_min)

    not measure.is_overturning
  }
}

// What one floor had at each sample of one run.
pub data Record<T> { header: Header, floor: Int, instants: List<T> }

pub data Peak<T> { header: Header, floor: Int, measure: Measure, instant: T }

pub spec fn is_worse<T: Instant>(measure: Measure, one: T, other: T) -> Bool {
  (a, b) = (one.as_total(), other.as_total())
  match measure {
    :force => a.load.force > b.load.force
    :fx_max => a.load.fx > b.load.fx
    :fx_min => a.load.fx < b.load.fx
    :fy_max => a.load.fy > b.load.fy
    :fy_min => a.load.fy < b.load.fy
    :mz_max => a.load.mz > b.load.mz
    :mz_min => a.load.mz < b.load.mz
    :moment => a.moment > b.moment
    :mx_max => a.mx > b.mx
    :mx_min => a.mx < b.mx
    :my_max => a.my > b.my
    :my_min => a.my < b.my
  }
}

pub fn Measure.value(self, total: Total) -> Amount {
  match self {
    :force => total.load.force
    :fx_max | :fx_min => total.load.fx
    :fy_max | :fy_min => total.load.fy
    :mz_max | :mz_min => total.load.mz
    :moment => total.moment
    :mx_max | :mx_min => total.mx
    :my_max | :my_min => total.my
  }
}

fn Measure.severity(self, total: Total) -> Int {
  if @seeks_least { -@value(total).units } else { @value(total).units }
}

// Returns the position of the worst instant. A tie goes to the earliest.
pub fn find_peak<T: Instant>(instants: [T], measure: Measure) -> Int {
  require not instants.is_empty()
  claim 0 <= result < instants.size
  claim every instant in instants { not is_worse(measure, instant, instants[result]) }
  claim every at in 0..result { is_worse(measure, instants[result], instants[at]) }

  instants.find_max_by(instant => measure.severity(instant.as_total()))
    else panic("the record isn't empty")
}

// Whether this peak is an instant that its floor really had, in the run that it names.
pub spec fn Record.has<T: Instant>(self, peak: Peak<T>) -> Bool {
  identical(peak.header, @header) and peak.floor == @floor and @instants.has(peak.instant)
}

// Whether there's a peak for this floor and measure that no instant in the record is worse than.
pub spec fn Record.is_within<T: Instant>(self, found: [Peak<T>], measure: Measure) -> Bool {
  not T.has_peak(measure) or any peak in found {
    peak.floor == @floor
      and peak.measure == measure
      and every instant in @instants { not is_worse(measure, instant, peak.instant) }
  }
}

// Returns the record's peak by each of its measures.
pub fn Record.peaks<T: Instant>(self) -> List<Peak<T>> {
  claim every peak in result { @has(peak) }
  claim every measure: Measure { @is_within(result, measure) }

  Measure.all.filter(measure => T.has_peak(measure)).map(measure => {
    Peak {
      header: @header,
      floor: @floor,
      measure,
      instant: @instants[find_peak(@instants, measure)],
    }
  })
}

// Returns the worst of the peaks that are for this measure. A tie goes to the earliest.
pub fn worst_of<T: Instant>(peaks: [Peak<T>], measure: Measure) -> Peak<T>? {
  claim (result is none) == peaks.all(peak => peak.measure != measure)
  claim if result is some(worst) {
    worst.measure == measure and any peak in peaks { identical(peak, worst) }
  }

  claim if result is some(worst) {
    every peak in peaks {
      if peak.measure == measure { not is_worse(measure, peak.instant, worst.instant) }
    }
  }

  rivals = peaks.filter(peak => peak.measure == measure)
  rivals.max_by(peak => measure.severity(peak.instant.as_total()))
}

// Returns each floor's worst peak by this measure, from the lowest floor up.
pub fn worst_by_floor<T: Instant>(peaks: [Peak<T>], measure: Measure) -> List<Peak<T>> {
  claim every worst in result {
    worst.measure == measure and any peak in peaks { identical(peak, worst) }
  }

  claim every peak in peaks {
    peak.measure != measure or any worst in result {
      worst.floor == peak.floor and not is_worse(measure, peak.instant, worst.instant)
    }
  }

  claim every i in 0..result.size {
    every j in 0..i { result[j].floor < result[i].floor }
  }

  by_floor = peaks.filter(peak => peak.measure == measure).group_by(peak => peak.floor)
  floors = by_floor.keys().sorted()
  prove every floor in floors {
    by_floor.get(floor) is some(group) and every kept in group {
      kept.floor == floor and any peak in peaks { identical(peak, kept) }
    }
  }

  prove every peak in peaks {
    peak.measure != measure
      or (floors.has(peak.floor)
        and by_floor.get(peak.floor) is some(group)
        and any kept in group { identical(kept, peak) })
  }

  floors.map(floor => {
    worst_of(by_floor[floor], measure) else panic("a floor is only listed if it has a peak")
  })
}
