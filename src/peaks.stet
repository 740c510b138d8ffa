// Finds peak loads. A peak is always a whole Load from the record, so its forces and its twist
// acted together. The taps' own peaks, which come at different times, are never added up.
import ./loads { Load }
import ./log { Header }

pub type Measure = force | fx_max | fx_min | fy_max | fy_min | mz_max | mz_min

pub data Peak { header: Header, floor: Int, measure: Measure, load: Load }

pub spec fn is_worse(measure: Measure, a: Load, b: Load) -> Bool {
  match measure {
    :force => a.force > b.force
    :fx_max => a.fx > b.fx
    :fx_min => a.fx < b.fx
    :fy_max => a.fy > b.fy
    :fy_min => a.fy < b.fy
    :mz_max => a.mz > b.mz
    :mz_min => a.mz < b.mz
  }
}

fn Measure.severity(self, load: Load) -> Int {
  match self {
    :force => load.force.units
    :fx_max => load.fx.units
    :fx_min => -load.fx.units
    :fy_max => load.fy.units
    :fy_min => -load.fy.units
    :mz_max => load.mz.units
    :mz_min => -load.mz.units
  }
}

// Returns the worst instant in a floor's record. A tie goes to the earliest.
pub fn peak_of(record: [Load], measure: Measure) -> Load {
  require not record.is_empty()
  claim record.has(result)
  claim every load in record { not is_worse(measure, load, result) }

  record.max_by(load => measure.severity(load)) else panic("the record isn't empty")
}

// Returns the worst of a floor's peaks over all runs. A tie goes to the earliest.
pub fn worst_of(peaks: [Peak], floor: Int, measure: Measure) -> Peak? {
  claim (result is none) == peaks.all(peak => peak.floor != floor or peak.measure != measure)
  claim if result is some(worst) {
    worst.floor == floor
      and worst.measure == measure
      and any peak in peaks { identical(peak, worst) }
  }

  claim if result is some(worst) {
    every peak in peaks {
      if peak.floor == floor and peak.measure == measure {
        not is_worse(measure, peak.load, worst.load)
      }
    }
  }

  rivals = peaks.filter(peak => peak.floor == floor and peak.measure == measure)
  rivals.max_by(peak => measure.severity(peak.load))
}
