import ./loads { Load }
import ./scans { Time }

// A total whose force, fx, fy, mz, moment, mx and my are these, in that order.
fn total(time: Time, parts: [Amount]) -> Total {
  load = Load { time, force: parts[0], fx: parts[1], fy: parts[2], mz: parts[3] }
  Total { load, moment: parts[4], mx: parts[5], my: parts[6] }
}

fn peak(run: Int, floor: Int, size: Amount, measure: TotalMeasure = :moment) -> TotalPeak {
  header = Header { run, direction: 0.0, q: 1.0 }
  TotalPeak { header, floor, measure, total: total(0, [0, 0, 0, 0, size, 0, 0]) }
}

test "each of the twelve measures picks its own instant" {
  record = [
    total(0, [9, 0, 0, 0, 0, 0, 0]),
    total(1, [0, 1, 0, 0, 0, 0, 0]),
    total(2, [0, -2, 0, 0, 0, 0, 0]),
    total(3, [0, 0, 1, 0, 0, 0, 0]),
    total(4, [0, 0, -2, 0, 0, 0, 0]),
    total(5, [0, 0, 0, 1, 0, 0, 0]),
    total(6, [0, 0, 0, -2, 0, 0, 0]),
    total(7, [0, 0, 0, 0, 9, 0, 0]),
    total(8, [0, 0, 0, 0, 0, 1, 0]),
    total(9, [0, 0, 0, 0, 0, -2, 0]),
    total(10, [0, 0, 0, 0, 0, 0, 1]),
    total(11, [0, 0, 0, 0, 0, 0, -2]),
  ]

  expect TotalMeasure.all.map(measure => find_peak(record, measure)) == List.filled_by(12, at => at)
}

test "a tie goes to the earliest instant, and to the earliest run" {
  same: List<Amount> = [5, 3, 4, 1, 5, 4, 3]
  expect find_peak([total(1, same), total(2, same)], each(TotalMeasure.all)) == 0
  expect worst_of([peak(1, 7, 5), peak(2, 7, 5)], 7, :moment) == peak(1, 7, 5)
}

test "each floor has its own worst run" {
  peaks = [peak(1, 1, 5), peak(1, 2, 9), peak(2, 1, 6), peak(2, 2, 8), peak(3, 1, 99, :mx_max)]
  expect worst_of(peaks, 1, :moment) == peak(2, 1, 6)
  expect worst_of(peaks, 2, :moment) == peak(1, 2, 9)
  expect worst_of(peaks, 3, :moment) is none
}
