// A scan is one reading from every sensor, all taken at the same instant.

pub type Seconds = Decimal(6)
pub type Time = Seconds where it >= 0

pub type SensorCount = Int where it >= 1

// `range` is the pressure, in pascals, at which the sensors saturate.
pub data Scanner { sensor_count: SensorCount, range: F64 }

// Stands for a reading that reached the range, on either side.
pub const saturated = F64.infinity()

// Pressures are in pascals, in the order of the sensors. One that can't be trusted is `saturated`,
// or NaN if there was no reading, so that nothing that's computed from it is finite.
pub data Scan { time: Time, pressures: List<F64> }

// The scanner dropped this frame. If it were used, it would kill every tap.
pub spec fn is_blank(scan: Scan) -> Bool {
  every pressure in scan.pressures { pressure.is_nan() }
}

pub spec fn are_in_order(scans: [Scan]) -> Bool {
  every i in 0..scans.size {
    every j in 0..i { scans[j].time < scans[i].time }
  }
}

pub type Defect = wrong_count(found: Int, expected: Int) | bad_time | bad_value(sensor: Int) | blank

pub fn Defect.message(self) -> Text {
  match self {
    :wrong_count(found, expected) => "it has {found.with_noun("value", "values")}, not {expected}"
    :bad_time => "its time isn't a number of seconds from 0 up"
    :bad_value(sensor) => "value {sensor} isn't a number"
    :blank => "every value is NaN"
  }
}

fn read_time(word: [u8]) -> Time? {
  Time.of(try Seconds.from_float(try word.to_float(), :half_even))
}

fn Scanner.read_pressure(self, word: [u8]) -> F64? {
  // A reading is kept as it was written, unless the sensor had saturated.
  claim if word.to_float() is some(written) {
    result is some(kept)
      and if -@range < written < @range { identical(kept, written) } else { kept == saturated }
  } else {
    (result is not none) == word.equals_no_case_ascii("nan") and (result else F64.nan()).is_nan()
  }

  pressure = word.to_float()
    else return if word.equals_no_case_ascii("nan") { F64.nan() } else { none }
  if pressure.abs() < @range { pressure } else { saturated }
}

// Whether this is a time, and then exactly one readable value for each sensor, not all of them NaN.
pub spec fn Scanner.can_read(self, body: [u8]) -> Bool {
  opaque
  words = body.word_list()
  words.size - 1 == @sensor_count
    and read_time(words[0]) is not none
    and every i in 1..words.size { @read_pressure(words[i]) is not none }
    and any i in 1..words.size { words[i].to_float() is not none }
}

// Each sensor has the value that was written in its own place.
pub spec fn Scanner.reads_as(self, body: [u8], scan: Scan) -> Bool {
  opaque
  words = body.word_list()
  words.size - 1 == @sensor_count
    and read_time(words[0]) == scan.time
    and scan.pressures.size == @sensor_count
    and every i, pressure in scan.pressures {
      @read_pressure(words[i + 1]) is some(written) and identical(pressure, written)
    }
}

// Reads a time and then the values, from all of a record's rows.
pub fn Scanner.read_scan(self, body: [u8]) -> Scan {
  claim if body.words().list().size - 1 != @sensor_count { fails }
  claim succeeds == @can_read(body)  // No good scan is lost.
  claim if succeeds {
    result.pressures.size == @sensor_count and @reads_as(body, result) and not is_blank(result)
  }

  words = body.words().list()
  if words.is_empty() { fail Defect.bad_time }
  if words.size - 1 != @sensor_count { fail Defect.wrong_count(words.size - 1, @sensor_count) }

  time = read_time(words[0]) else fail Defect.bad_time
  var pressures = List<F64>()
  pressures.reserve(@sensor_count)
  for sensor in 1..words.size {
    pressures.push(@read_pressure(words[sensor]) else fail Defect.bad_value(sensor))
  }

  if pressures.all(pressure => pressure.is_nan()) { fail Defect.blank }

  Scan { time, pressures }
}

pub fn Scanner.finds_blank(self, body: [u8]) -> Bool {
  _ = @read_scan(body) catch defect { return defect is :blank }
  false
}
