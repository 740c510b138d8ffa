fn scan(time: Time, pressure: F64) -> Scan { Scan { time, pressures: [pressure] } }

fn header(run: Int) -> Header { Header { run, direction: 0.0, q: 1.0 } }

fn corrected(time: Time, pressure: F64, zeros: [Scan]) -> F64 {
  var samples: List<Scan> = [scan(time, pressure)]
  remove_drift(edit samples, zeros)
  samples[0].pressures[0]
}

test "drift follows the line between the nearest zeros, and is held beyond them" {
  zeros = [scan(10, 2.0), scan(18, 6.0), scan(20, -6.0)]
  expect corrected(12, 50.0, zeros) == 47.0
  expect corrected(19, 50.0, zeros) == 50.0
  expect corrected(1, 50.0, zeros) == 48.0
  expect corrected(1_000_000, 50.0, zeros) == 56.0
}

test "a sensor that only drifts steadily reads nothing" (offset: i8, rate: i8, tick: u8) {
  time = Time(Int(tick) + 1)
  zeros = [scan(0, F64(offset)), scan(300, F64(offset) + 300.0 * F64(rate))]
  expect corrected(time, F64(offset) + F64(time) * F64(rate), zeros).abs() < 1e-9
}

test "a run is handed over once it has ended and has a zero after it" {
  var collector = Collector.new()
  collector.start_run(header(1))
  collector.add_sample(scan(1, 0.0))
  collector.start_run(header(2))
  expect collector.take_finished(false) is none

  collector.add_zero(scan(2, 0.0))
  expect collector.take_finished(false)?.header == header(1)
  expect collector.take_finished(false) is none
  expect collector.take_finished(true)?.header == header(2)
  expect collector.take_finished(true) is none
}

type Step = header | zero | sample

test "each run gets its own samples, and just the zeros around them" (later_steps: List<Step>) {
  steps: List<Step> = [Step.header] + later_steps
  var collector = Collector.new(), finished = List<Run>()
  for at, step in steps {
    match step {
      :header => collector.start_run(header(at + 1))
      :zero => collector.add_zero(scan(Time(at), 0.0))
      :sample => collector.add_sample(scan(Time(at), 0.0))
    }

    while collector.take_finished(at == steps.size - 1) is some(run) { finished.push(run) }
  }

  expect finished.size == steps.count(step => step is :header)
  for run in finished {
    var times = List<Int>(), at = Int(run.header.run)
    while at < steps.size and steps[at] is not :header {
      if steps[at] is :sample { times.push(at) }
      at += 1
    }

    expect run.samples == times.map(time => scan(Time(time), 0.0))
    (some(first), some(last)) = (times.first(), times.last()) else continue
    opening = steps[..first].find_last_where(step => step is :zero)
    closing = steps[last..].find(:zero)
    var zeros = List<Scan>()
    for time in (opening else first)..=(last + (closing else 0)) {
      if steps[time] is :zero { zeros.push(scan(Time(time), 0.0)) }
    }

    expect run.zeros == zeros
    expect run.is_between_zeros() == (opening is not none and closing is not none)
  }
}
