// Finds the load cases: every floor's own load at each instant when the base is at its worst.
import ./loads { Load, Total }
import ./peaks { Instant, Measure, Peak }
import ./reduce { Reduced }

pub data FloorLoad { floor: Int, load: Load }

// The base at one instant, and every floor's own load then, from the lowest floor up.
pub data LoadCase { base: Total, loads: List<FloorLoad> }

pub LoadCase is Instant {
  fn as_total(self) -> Total {
    claim result == @base

    @base
  }

  fn has_peak(measure: Measure) -> Bool {
    claim result

    Total.has_peak(measure)
  }
}

// Whether this case is one sample of the run that it names, at the base and on every floor.
spec fn has_instant_of(reduced: Reduced, peak: Peak<LoadCase>) -> Bool {
  case = peak.instant
  identical(peak.header, reduced.header)
    and case.loads.map(own => own.floor) == reduced.records.map(record => record.floor)
    and every own in case.loads { own.load.time == case.base.load.time }
    and reduced.totals is some(added)
    and any at, total in added.base {
      total == case.base
        and every i, own in case.loads { reduced.records[i].instants.get(at) == own.load }
    }
}

// Whether there's a case for this measure that no instant at the base is worse than.
spec fn base_is_within(reduced: Reduced, cases: [Peak<LoadCase>], measure: Measure) -> Bool {
  added = reduced.totals else return true
  any case in cases {
    case.measure == measure
      and every total in added.base { not peaks.is_worse(measure, total, case.instant.base) }
  }
}

// Returns a case for each of the base's peaks in this run, if it has totals.
fn cases_of(reduced: Reduced) -> List<Peak<LoadCase>> {
  proved require reduced.is_in_step()
  claim every case in result { has_instant_of(reduced, case) }
  claim every measure: Measure { base_is_within(reduced, result, measure) }

  added = reduced.totals else return []
  Measure.all.map(measure => {
    at = peaks.find_peak(added.base, measure)
    own = reduced.records.map(record => FloorLoad {
      floor: record.floor,
      load: record.instants[at],
    })

    instant = LoadCase { base: added.base[at], loads: own }
    Peak { header: reduced.header, floor: reduced.records[0].floor, measure, instant }
  })
}

pub type LoadCases {
  cases: List<Peak<LoadCase>> = [],

  // Every run that was added. These aren't kept in memory.
  pub readonly reductions: ProofOnly<List<Reduced>> = proof_only([]),
}
  claim every case in @cases {
    any reduced in @reductions { has_instant_of(reduced, case) }
  }

  claim every reduced in @reductions {
    every measure: Measure { base_is_within(reduced, @cases, measure) }
  }

pub fn LoadCases.new() -> LoadCases { LoadCases {} }

pub fn LoadCases.add(edit self, reduced: Reduced) {
  proved require reduced.is_in_step()
  claim identical(@reductions, old @reductions + [reduced])

  @cases.append(cases_of(reduced))
  @reductions = proof_only(@reductions + [reduced])
}

// Returns the load case for each of the base's worst peaks in turn.
pub fn LoadCases.worst(self) -> List<Peak<LoadCase>> {
  // Each is one instant on every floor, and no instant of any run was worse at the base.
  claim every case in result {
    any reduced in @reductions { has_instant_of(reduced, case) }
  }

  claim every case in result {
    every reduced in @reductions { base_is_within(reduced, [case], case.measure) }
  }

  // No measure lacks its case.
  claim every reduced in @reductions {
    every measure: Measure { base_is_within(reduced, result, measure) }
  }

  worst = Measure.all.filter_map(measure => peaks.worst_of(@cases, measure))
  prove every case in @cases {
    peaks.worst_of(@cases, case.measure) is some(found)
      and any kept in worst { identical(kept, found) }
  }

  prove every case in @cases {
    any kept in worst {
      kept.measure == case.measure and not peaks.is_worse(case.measure, case.instant, kept.instant)
    }
  }

  worst
}
