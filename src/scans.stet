// A scan is one reading from every sensor, all taken at the same instant.

pub type Seconds = Decimal(6)
pub type Time = Seconds where it >= 0

pub type SensorCount = Int where it >= 1

// `range` is the pressure, in pascals, at which the sensors saturate.
pub data Scanner { sensor_count: SensorCount, range: F64 }

// Pressures are in pascals, in the order of the sensors. One that can't be trusted is NaN, so that
// whatever is computed from it is NaN too.
pub data Scan { time: Time, pressures: List<F64> }

pub spec fn are_in_order(scans: [Scan]) -> Bool {
  every i in 0..scans.size {
    every j in 0..i { scans[j].time < scans[i].time }
  }
}

pub type Defect = wrong_count(found: Int, expected: Int) | bad_time | bad_value(sensor: Int)

pub fn Defect.message(self) -> Text {
  match self {
    :wrong_count(found, expected) => "it has {found.with_noun("value", "values")}, not {expected}"
    :bad_time => "its time isn't a number of seconds from 0 up"
    :bad_value(sensor) => "value {sensor} isn't a number"
  }
}

fn read_time(word: [u8]) -> Time? {
  Time.of(try Seconds.from_float(try word.to_float(), :half_even))
}

fn Scanner.read_pressure(self, word: [u8]) -> F64? {
  pressure = word.to_float()
    else return if word.equals_no_case_ascii("nan") { F64.nan() } else { none }
  if pressure.abs() < @range { pressure } else { F64.nan() }
}

// Reads a time and then the values, from all of a record's rows.
pub fn Scanner.read_scan(self, body: [u8]) -> Scan {
  claim if body.words().list().size - 1 != @sensor_count { fails }

  // No good scan is lost.
  claim if body.words().list().size - 1 == @sensor_count {
    succeeds
      == (read_time(body.words().list()[0]) is not none
        and every i in 1..=@sensor_count { @read_pressure(body.words().list()[i]) is not none })
  }

  // Each sensor gets the value that was written in its own place.
  claim if succeeds {
    result.pressures.size == @sensor_count and every i, pressure in result.pressures {
      @read_pressure(body.words().list()[i + 1]) is some(written) and identical(pressure, written)
    }
  }

  words = body.words().list()
  if words.is_empty() { fail Defect.bad_time }
  if words.size - 1 != @sensor_count { fail Defect.wrong_count(words.size - 1, @sensor_count) }

  time = read_time(words[0]) else fail Defect.bad_time
  var pressures = List<F64>()
  pressures.reserve(@sensor_count)
  for sensor in 1..words.size {
    pressures.push(@read_pressure(words[sensor]) else fail Defect.bad_value(sensor))
  }

  Scan { time, pressures }
}
