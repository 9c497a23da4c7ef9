import histogram/rolling { Window }
import ./fleets { empty_at, fleet_at, report_of }
import ./windows { exactly, filled, window_at }

test "moving drops the slots that are too old, and never goes back" {
  var window = window_at(25, [(4.0, 29), (1.0, 0), (3.0, 10), (2.0, 9)])
  expect window.total == 4 and window.histogram().percentile(50.0) == 2.0

  window.move_to(29)
  expect window.histogram() == exactly([1.0, 2.0, 3.0, 4.0])
  expect window.oldest_start() == 0 and window.newest_start() == 20

  for time in [30, 5, -1, Int.min_value()] {
    window.move_to(time)
    expect window.histogram() == exactly([3.0, 4.0]) and window.total == 2
    expect window.oldest_start() == 10 and window.newest_start() == 30
  }

  window.move_to(49)
  expect window.histogram() == exactly([4.0])
  window.move_to(50)
  expect window.total == 0 and window.histogram().percentile(50.0) is none
}

test "a billion slots can be jumped over at once, right up to the last time" {
  largest = Int.max_value()
  var window =
    filled(Window.new(0.0, 1, 1_000_000_000), 999_999_999, [(1.0, 0), (2.0, 999_999_999)])
  expect window.histogram() == exactly([1.0, 2.0])

  window.move_to(largest)
  expect window.total == 0 and window.oldest_start() == largest - 999_999_999
  window.record(3.0, largest)
  expect window.histogram() == exactly([3.0])
}

test "a wrong move drops every sample, and can't be undone" {
  var fleet = fleet_at(1000, [report_of(20.0, 98), report_of(20.0, 100)])
  fleet.move_to(1_000_000)
  expect fleet.total == 0

  fleet.move_to(1001)
  expect fleet == empty_at(1_000_000)
  expect fleet.record(20.0, 1001) fails :too_old(1001)
}
