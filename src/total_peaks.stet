// Finds the peaks of totals. A peak is always a whole Total from one instant. The floors' own
// peaks, which come at different times, are never added up.
import ./loads { Amount, Load, Total }
import ./log { Header }

pub table TotalMeasure | seeks_least: Bool {
  force                | false
  fx_max               | false
  fx_min               | true
  fy_max               | false
  fy_min               | true
  mz_max               | false
  mz_min               | true
  moment               | false
  mx_max               | false
  mx_min               | true
  my_max               | false
  my_min               | true
}

pub data TotalPeak { header: Header, floor: Int, measure: TotalMeasure, total: Total }

pub data FloorLoad { floor: Int, load: Load }

// A peak at the base, and every floor's own load at that instant, from the lowest floor up.
pub data LoadCase { header: Header, measure: TotalMeasure, base: Total, loads: List<FloorLoad> }

pub spec fn is_worse(measure: TotalMeasure, a: Total, b: Total) -> Bool {
  match measure {
    :force => a.load.force > b.load.force
    :fx_max => a.load.fx > b.load.fx
    :fx_min => a.load.fx < b.load.fx
    :fy_max => a.load.fy > b.load.fy
    :fy_min => a.load.fy < b.load.fy
    :mz_max => a.load.mz > b.load.mz
    :mz_min => a.load.mz < b.load.mz
    :moment => a.moment > b.moment
    :mx_max => a.mx > b.mx
    :mx_min => a.mx < b.mx
    :my_max => a.my > b.my
    :my_min => a.my < b.my
  }
}

pub fn TotalMeasure.value(self, total: Total) -> Amount {
  match self {
    :force => total.load.force
    :fx_max | :fx_min => total.load.fx
    :fy_max | :fy_min => total.load.fy
    :mz_max | :mz_min => total.load.mz
    :moment => total.moment
    :mx_max | :mx_min => total.mx
    :my_max | :my_min => total.my
  }
}

fn TotalMeasure.severity(self, total: Total) -> Int {
  if @seeks_least { -@value(total).units } else { @value(total).units }
}

// Returns the position of the worst instant in a floor's totals. A tie goes to the earliest.
pub fn find_peak(record: [Total], measure: TotalMeasure) -> Int {
  require not record.is_empty()
  claim 0 <= result < record.size
  claim every total in record { not is_worse(measure, total, record[result]) }
  claim every at in 0..result { is_worse(measure, record[result], record[at]) }

  record.find_max_by(total => measure.severity(total)) else panic("the record isn't empty")
}

// Returns the worst of a floor's peaks over all runs. A tie goes to the earliest.
pub fn worst_of(peaks: [TotalPeak], floor: Int, measure: TotalMeasure) -> TotalPeak? {
  claim (result is none) == peaks.all(peak => peak.floor != floor or peak.measure != measure)
  claim if result is some(worst) {
    worst.floor == floor
      and worst.measure == measure
      and any peak in peaks { identical(peak, worst) }
  }

  claim if result is some(worst) {
    every peak in peaks {
      if peak.floor == floor and peak.measure == measure {
        not is_worse(measure, peak.total, worst.total)
      }
    }
  }

  rivals = peaks.filter(peak => peak.floor == floor and peak.measure == measure)
  rivals.max_by(peak => measure.severity(peak.total))
}

// Returns the case with the worst base over all runs. A tie goes to the earliest.
pub fn worst_case(cases: [LoadCase], measure: TotalMeasure) -> LoadCase? {
  claim (result is none) == cases.all(case => case.measure != measure)
  claim if result is some(worst) {
    worst.measure == measure and any case in cases { identical(case, worst) }
  }

  claim if result is some(worst) {
    every case in cases {
      if case.measure == measure { not is_worse(measure, case.base, worst.base) }
    }
  }

  rivals = cases.filter(case => case.measure == measure)
  rivals.max_by(case => measure.severity(case.base))
}
