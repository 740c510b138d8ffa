import ./loads { Amount }
import ./scans { Time }

fn load(time: Time, force: Amount, fx: Amount = 0, fy: Amount = 0, mz: Amount = 0) -> Load {
  Load { time, force, fx, fy, mz }
}

fn peak(run: Int, floor: Int, force: Amount, measure: Measure = :force) -> Peak {
  Peak { header: Header { run, direction: 0.0, q: 1.0 }, floor, measure, load: load(0, force) }
}

test "each measure picks its own instant" {
  record = [
    load(0, 10, fx: 8, fy: -6),
    load(1, 9, fx: 9),
    load(2, 3, fx: -3),
    load(3, 2, fy: 2),
    load(4, 7, fy: -7),
    load(5, 0, mz: 1),
    load(6, 0, mz: -1),
  ]

  for at, measure in Measure.all { expect peak_of(record, measure) == record[at] }
}

test "a tie goes to the earliest instant, and to the earliest run" {
  expect peak_of([load(1, 5), load(2, 5)], each(Measure.all)).time == 1
  expect worst_of([peak(1, 7, 5), peak(2, 7, 5)], 7, :force) == peak(1, 7, 5)
}

test "each floor has its own worst run" {
  peaks = [peak(1, 1, 5), peak(1, 2, 9), peak(2, 1, 6), peak(2, 2, 8), peak(3, 1, 99, :mz_max)]
  expect worst_of(peaks, 1, :force) == peak(2, 1, 6)
  expect worst_of(peaks, 2, :force) == peak(1, 2, 9)
  expect worst_of(peaks, 3, :force) is none
}
