test "a change holds from its own run until the next, in whatever order they're written" {
  tube = Tube.read("12", each("4:17 9:off 11:12", "11:12 4:17 9:off"))
  expect tube.sensor_in(3) == 12
  expect tube.sensor_in(4) == 17
  expect tube.sensor_in(8) == 17
  expect tube.sensor_in(9) is none
  expect tube.sensor_in(Int.max_value()) == 12
}

test "a tap can start off" {
  tube = Tube.read("off", "2:5")
  expect tube.sensor_in(1) is none
  expect tube.sensor_in(2) == 5
}

test "cells that make no sense are refused" {
  expect Tube.read(each("0", "", "x"), "") fails :bad_sensor
  expect Tube.read("1", each("4:", "4:0")) fails :bad_sensor
  expect Tube.read("1", each("4", "x:2", "0:2")) fails :bad_change
  expect Tube.read("1", "4:2 4:3") fails :repeated_run
}

test "a swap is accepted, and half of one isn't" {
  expect check_for_clashes([Tube.read("1", "5:2"), Tube.read("2", "5:1")]) succeeds
  expect check_for_clashes([Tube.read("off", ""), Tube.read("off", "")]) succeeds
  expect check_for_clashes([Tube.read("1", "5:2"), Tube.read("2", "6:1")]) fails Clash {
    run: 5,
    sensor: 2,
    first: 0,
    second: 1,
  }

  expect check_for_clashes([Tube.read("1", ""), Tube.read("1", "")]) fails Clash { run: 1, .. }
}
