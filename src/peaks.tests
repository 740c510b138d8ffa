import ./scans { Time }

fn load(time: Time, force: Amount, fx: Amount = 0, fy: Amount = 0, mz: Amount = 0) -> Load {
  Load { time, force, fx, fy, mz }
}

// A total whose force, fx, fy, mz, moment, mx and my are these, in that order.
fn total(time: Time, parts: [Amount]) -> Total {
  Total {
    load: load(time, parts[0], parts[1], parts[2], parts[3]),
    moment: parts[4],
    mx: parts[5],
    my: parts[6],
  }
}

fn header_of(run: Int) -> Header { Header { run, direction: 0.0, q: 1.0 } }

fn peak_instants<T: Instant>(instants: [T]) -> List<T> {
  Record { header: header_of(1), floor: 1, instants }.peaks().map(peak => peak.instant)
}

fn own_peak(run: Int, floor: Int, force: Amount, measure: Measure = :force) -> Peak<Load> {
  Peak { header: header_of(run), floor, measure, instant: load(0, force) }
}

fn total_peak(run: Int, floor: Int, moment: Amount, measure: Measure = :moment) -> Peak<Total> {
  Peak { header: header_of(run), floor, measure, instant: total(0, [0, 0, 0, 0, moment, 0, 0]) }
}

test "each of a load's seven measures picks its own instant" {
  record: List<Load> = [
    load(0, 10, fx: 8, fy: -6),
    load(1, 9, fx: 9),
    load(2, 3, fx: -3),
    load(3, 2, fy: 2),
    load(4, 7, fy: -7),
    load(5, 0, mz: 1),
    load(6, 0, mz: -1),
  ]

  expect peak_instants(record) == record
}

test "each of a total's twelve measures picks its own instant" {
  record: List<Total> = [
    total(0, [9, 0, 0, 0, 0, 0, 0]),
    total(1, [0, 1, 0, 0, 0, 0, 0]),
    total(2, [0, -2, 0, 0, 0, 0, 0]),
    total(3, [0, 0, 1, 0, 0, 0, 0]),
    total(4, [0, 0, -2, 0, 0, 0, 0]),
    total(5, [0, 0, 0, 1, 0, 0, 0]),
    total(6, [0, 0, 0, -2, 0, 0, 0]),
    total(7, [0, 0, 0, 0, 9, 0, 0]),
    total(8, [0, 0, 0, 0, 0, 1, 0]),
    total(9, [0, 0, 0, 0, 0, -2, 0]),
    total(10, [0, 0, 0, 0, 0, 0, 1]),
    total(11, [0, 0, 0, 0, 0, 0, -2]),
  ]

  expect peak_instants(record) == record
}

test "a tie goes to the earliest instant" {
  (measure, same) = (each(Measure.all), [Amount(5), 3, 4, 1, 5, 4, 3])
  expect find_peak([load(1, 5), load(2, 5)], measure) == 0
  expect find_peak([total(1, same), total(2, same)], measure) == 0
}

test "a tie goes to the earliest run" {
  expect worst_by_floor([own_peak(1, 7, 5), own_peak(2, 7, 5)], :force) == [own_peak(1, 7, 5)]
  expect worst_by_floor([total_peak(1, 7, 5), total_peak(2, 7, 5)], :moment)
    == [total_peak(1, 7, 5)]
}

test "each floor has its own worst run" {
  peaks = [
    own_peak(1, 1, 5),
    own_peak(1, 2, 9),
    own_peak(2, 1, 6),
    own_peak(2, 2, 8),
    own_peak(3, 1, 99, :mz_max),
  ]
  expect worst_by_floor(peaks, :force) == [own_peak(2, 1, 6), own_peak(1, 2, 9)]
}

test "each floor has its own worst run for its totals, from the lowest floor up" {
  peaks = [
    total_peak(1, 2, 9),
    total_peak(1, 1, 5),
    total_peak(2, 2, 8),
    total_peak(2, 1, 6),
    total_peak(3, 1, 99, :mx_max),
  ]
  expect worst_by_floor(peaks, :moment) == [total_peak(2, 1, 6), total_peak(1, 2, 9)]
}
