const scanner = Scanner { sensor_count: 3, range: 500.0 }

test "a scan is a time and a value for each sensor" {
  expect scanner.read_scan(" 1.25 -3 4.5e1\t+.5 ")
    == Scan { time: 1.25, pressures: [-3.0, 45.0, 0.5] }
}

test "a time is rounded to the nearest microsecond" {
  expect scanner.read_scan("{each("0.0000026", "0.0000034")} 1 2 3").time == 0.000003
}

test "a scan with too few or too many values is rejected" {
  expect scanner.read_scan("0 1 2") fails :wrong_count(2, 3)
  expect scanner.read_scan("0 1 2 3 4") fails :wrong_count(4, 3)
}

test "a scan with something that isn't a number is rejected" {
  expect scanner.read_scan(each("", "x 1 2 3", "-1 1 2 3", "1e300 1 2 3")) fails :bad_time
  expect scanner.read_scan(each("0 1 2.2.2 3", "0 1 inf 3", "0 1 - 3")) fails :bad_value(2)
}

test "a saturated or missing reading spoils only its own sensor" {
  expect scanner.read_scan("0 499.9 {each("500", "-500", "999999")} 3").pressures
    == [499.9, saturated, 3.0]

  scan = scanner.read_scan("0 499.9 {each("NaN", "nan")} 3")
  expect scan.pressures.map(pressure => pressure.is_nan()) == [false, true, false]
}
