// Adds up the pressures on a floor's walls into its loads.
import ./cover { Share }
import ./layout { Piece, Plan }
import ./scans { Scan, Time }
import ./taps { Tap }
import ./tubing { Sensor }

// Newtons, or newton meters. Peaks are chosen among these rounded values, so that each one can be
// found in the printed record.
pub type Micros = Decimal(6)
pub type Amount = Micros where -1_000_000_000_000 <= it <= 1_000_000_000_000

// What acts on one floor at one instant. `force` is the size of (fx, fy), and `mz` is the twist
// about the z axis, counterclockwise from above.
pub data Load { time: Time, force: Amount, fx: Amount, fy: Amount, mz: Amount }

// What a floor and those above it carry at one instant. `moment` is the size of (mx, my), the
// overturning about that floor's bottom.
pub data Total { load: Load, moment: Amount, mx: Amount, my: Amount }

pub data TooLarge { floor: Int, time: Time }

// Loads before they're rounded. `mx` and `my` are the overturning about the floor's bottom.
pub data Sums { fx: F64, fy: F64, mz: F64, mx: F64, my: F64 }

pub const no_load = Sums { fx: 0.0, fy: 0.0, mz: 0.0, mx: 0.0, my: 0.0 }

// What one pascal at a sensor adds to the loads.
data Term { column: Int, fx: F64, fy: F64, mz: F64, mx: F64, my: F64 }

// A floor as it's piped and covered during one run.
pub type Floor { pub readonly number: Int, terms: List<Term> }

// A share is spread over its own tap's wall, and is read from its source's sensor.
spec fn term_for(tap: Tap, piece: Piece, share: Share, sensors: [Sensor?], scale: F64) -> Term {
  push = -scale * F64(share.area) * piece.part
  fx = push * tap.facing.to_radians().cos()
  fy = push * tap.facing.to_radians().sin()
  sensor = if share.source < sensors.size { sensors[share.source] else 0 } else { 0 }
  mz = F64(tap.position.x) * fy - F64(tap.position.y) * fx
  Term { column: sensor - 1, fx, fy, mz, mx: -piece.arm * fy, my: piece.arm * fx }
}

// One term for each share of each piece's tap, and no others.
spec fn terms_on(
  pieces: [Piece],
  taps: [Tap],
  shares: [List<Share>],
  sensors: [Sensor?],
  scale: F64,
) -> [Term] {
  piece = pieces.last() else return []
  earlier = terms_on(pieces[..pieces.size - 1], taps, shares, sensors, scale)
  if piece.tap >= taps.size or piece.tap >= shares.size { return earlier }
  earlier + shares[piece.tap].map(share => term_for(taps[piece.tap], piece, share, sensors, scale))
}

// The loads of these terms, with every pressure from the one sample.
spec fn total(terms: [Term], sample: Scan) -> Sums {
  term = terms.last() else return no_load
  earlier = total(terms[..terms.size - 1], sample)
  pressure = sample.pressures.get(term.column) else F64.nan()
  Sums {
    fx: earlier.fx + pressure * term.fx,
    fy: earlier.fy + pressure * term.fy,
    mz: earlier.mz + pressure * term.mz,
    mx: earlier.mx + pressure * term.mx,
    my: earlier.my + pressure * term.my,
  }
}

pub spec fn Sums.rounds_to(self, load: Load) -> Bool {
  amount(@fx) == load.fx
    and amount(@fy) == load.fy
    and amount(@mz) == load.mz
    and amount((@fx * @fx + @fy * @fy).sqrt()) == load.force
}

spec fn is_total(load: Load, terms: [Term], sample: Scan) -> Bool {
  opaque
  load.time == sample.time and total(terms, sample).rounds_to(load)
}

// Whether `record` has this floor's load at each sample.
pub spec fn is_record_of(
  record: [Load],
  plan: Plan,
  taps: [Tap],
  shares: [List<Share>],
  sensors: [Sensor?],
  scale: F64,
  samples: [Scan],
) -> Bool {
  terms = terms_on(plan.pieces, taps, shares, sensors, scale)
  record.size == samples.size and every i, load in record { is_total(load, terms, samples[i]) }
}

pub spec fn Floor.follows(
  self,
  plan: Plan,
  taps: [Tap],
  shares: [List<Share>],
  sensors: [Sensor?],
  scale: F64,
) -> Bool {
  @number == plan.floor and identical(@terms, terms_on(plan.pieces, taps, shares, sensors, scale))
}

// The floor's own loads at this sample, which its record has rounded.
pub spec fn Floor.unrounded(self, sample: Scan) -> Sums { total(@terms, sample) }

// `shares` and `sensors` have an item for each tap. Every load is multiplied by `scale`.
pub fn Floor.new(
  plan: Plan,
  taps: [Tap],
  shares: [List<Share>],
  sensors: [Sensor?],
  scale: F64,
) -> Floor {
  claim result.follows(plan, taps, shares, sensors, scale)

  var terms = List<Term>()
  for piece in plan.pieces {
    tap = taps[piece.tap]
    spec earlier = terms
    for done, share in shares[piece.tap] {
      invariant identical(
        terms,
        earlier + shares[piece.tap][..done].map(each => term_for(tap, piece, each, sensors, scale)),
      )

      sensor = sensors[share.source] else panic("a tap with no sensor is dead, and so is no source")

      // Pressure pushes against the outward normal.
      push = -scale * F64(share.area) * piece.part
      fx = push * tap.facing.to_radians().cos()
      fy = push * tap.facing.to_radians().sin()
      mz = F64(tap.position.x) * fy - F64(tap.position.y) * fx
      terms.push(Term { column: sensor - 1, fx, fy, mz, mx: -piece.arm * fy, my: piece.arm * fx })
    }
  }

  Floor { number: plan.floor, terms }
}

pub fn amount(value: F64) -> Amount? {
  claim if value.abs() <= 9e11 { result is not none }
  claim if value.abs() <= 1e6 and result is some(rounded) {
    (F64(rounded.units) - value * 1e6).abs() <= 0.51
  }

  Amount.of(Micros.units(try (value * 1e6).round().to_int()))
}

// Whether each part of the load is a number, and is well within what an Amount holds.
pub spec fn Sums.fits(self) -> Bool {
  @fx.abs() <= 9e11
    and @fy.abs() <= 9e11
    and @mz.abs() <= 9e11
    and (@fx * @fx + @fy * @fy).sqrt() <= 9e11
}

// Returns none if the load is beyond what an Amount holds.
pub fn Sums.load(self, time: Time) -> Load? {
  claim if result is some(load) { load.time == time and @rounds_to(load) }
  claim if @fits() { result is not none }

  force = try amount((@fx * @fx + @fy * @fy).sqrt())
  Load { time, force, fx: try amount(@fx), fy: try amount(@fy), mz: try amount(@mz) }
}

pub fn Floor.sums_at(self, sample: Scan) -> Sums {
  claim identical(result, @unrounded(sample))

  var sums = no_load
  for term in @terms {
    pressure = sample.pressures[term.column]
    sums.fx += pressure * term.fx
    sums.fy += pressure * term.fy
    sums.mz += pressure * term.mz
    sums.mx += pressure * term.mx
    sums.my += pressure * term.my
  }

  sums
}

// Returns none if the load is beyond what an Amount holds.
pub fn Floor.load_at(self, sample: Scan) -> Load? {
  claim if result is some(load) { load.time == sample.time }
  claim if result is some(load) { is_total(load, @terms, sample) }
  claim if total(@terms, sample).fits() { result is not none }

  @sums_at(sample).load(sample.time)
}

// Returns the floor's force record.
pub fn Floor.record(self, samples: [Scan]) -> List<Load> {
  // Each load comes from the readings of one sample alone, and no sample is skipped.
  claim if succeeds {
    result.size == samples.size and every i, sample in samples { @load_at(sample) == result[i] }
  }

  claim if succeeds {
    every i, load in result { is_total(load, @terms, samples[i]) }
  }

  claim succeeds == every sample in samples { @load_at(sample) is not none }

  var loads = List<Load>()
  for sample in samples {
    loads.push(@load_at(sample) else fail TooLarge { floor: @number, time: sample.time })
  }

  loads
}
