// Adds up the pressures on a floor's walls into its loads.
import ./cover { Share }
import ./scans { Scan, Time }
import ./taps { Tap }
import ./tubing { Sensor }

// Newtons, or newton meters. Peaks are chosen among these rounded values, so that each one can be
// found in the printed record.
pub type Micros = Decimal(6)
pub type Amount = Micros where -1_000_000_000_000 <= it <= 1_000_000_000_000

// What acts on one floor at one instant. `force` is the size of (fx, fy), and `mz` is the twist
// about the z axis, counterclockwise from above.
pub data Load { time: Time, force: Amount, fx: Amount, fy: Amount, mz: Amount }

pub data TooLarge { floor: Int, time: Time }

// What one pascal at a sensor adds to the loads.
data Term { column: Int, fx: F64, fy: F64, mz: F64 }

// A floor as it's piped and covered during one run.
pub type Floor { pub readonly number: Int, terms: List<Term> }

// `shares` and `sensors` have an item for each tap. Every load is multiplied by `scale`.
pub fn Floor.new(
  number: Int,
  taps: [Tap],
  shares: [List<Share>],
  sensors: [Sensor?],
  scale: F64,
) -> Floor {
  var terms = List<Term>()
  for at, tap in taps {
    if tap.floor != number { continue }
    for share in shares[at] {
      sensor = sensors[share.source] else panic("a tap with no sensor is dead, and so is no source")

      // Pressure pushes against the outward normal.
      push = -scale * F64(share.area)
      fx = push * tap.facing.to_radians().cos()
      fy = push * tap.facing.to_radians().sin()
      mz = F64(tap.position.x) * fy - F64(tap.position.y) * fx
      terms.push(Term { column: sensor - 1, fx, fy, mz })
    }
  }

  Floor { number, terms }
}

fn amount(value: F64) -> Amount? { Amount.of(Micros.units(try (value * 1e6).round().to_int())) }

// Returns none if the load is beyond what an Amount holds.
pub fn Floor.load_at(self, sample: Scan) -> Load? {
  claim if result is some(load) { load.time == sample.time }

  var fx = 0.0, fy = 0.0, mz = 0.0
  for term in @terms {
    pressure = sample.pressures[term.column]
    fx += pressure * term.fx
    fy += pressure * term.fy
    mz += pressure * term.mz
  }

  force = try amount((fx * fx + fy * fy).sqrt())
  Load { time: sample.time, force, fx: try amount(fx), fy: try amount(fy), mz: try amount(mz) }
}

// Returns the floor's force record.
pub fn Floor.record(self, samples: [Scan]) -> List<Load> {
  // Each load comes from the readings of one sample alone, and no sample is skipped.
  claim if succeeds {
    result.size == samples.size and every i, sample in samples { @load_at(sample) == result[i] }
  }

  var loads = List<Load>()
  for sample in samples {
    loads.push(@load_at(sample) else fail TooLarge { floor: @number, time: sample.time })
  }

  loads
}
