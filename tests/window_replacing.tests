// A collector keeps the latest reports of machines A and B in one window, which is the fleet's.
import histogram/rolling { Window }
import ./fleets { empty_at, fleet_at, report_of }
import ./windows { filled }

test "a report from a clock that's ahead changes nothing, until the fleet has caught up" {
  a = report_of(20.0, 98)
  b = report_of(20.0, 100)
  next = filled(a, 1010, [(20.0, 1010)])
  var fleet = fleet_at(1000, [a, b])
  fleet.move_to(1009)
  for _ in 0..2 {
    expect fleet.replace(a, next) fails :later_window
    expect fleet.total == 198 and fleet == fleet_at(1000, [a, b])
  }

  fleet.move_to(1010)
  fleet.replace(a, next)
  expect fleet.total == 199 and fleet == fleet_at(1010, [b, next])
}

test "a report is replaced though the fleet has dropped one of its slots" {
  a = filled(report_of(20.0, 98), 1000, [(900.0, 750), (900.0, 750)])
  b = report_of(20.0, 100)
  var fleet = fleet_at(1000, [a, b])
  expect fleet.total == 200

  next = filled(a, 1050, [(30.0, 1050)])
  fleet.move_to(1050)
  fleet.replace(a, next)
  expect fleet.total == 199 and fleet == fleet_at(1050, [b, next])
}

test "a new report with other settings is refused as merging it is" {
  a = report_of(20.0, 98)
  var fleet = fleet_at(1000, [a, report_of(20.0, 100)])
  before = fleet
  expect fleet.replace(a, filled(Window.new(0.25, 10, 30), 1000, [])) fails :different_precisions
  expect fleet.replace(a, filled(Window.new(0.01, 5, 30), 1000, [])) fails :different_slots
  expect fleet.total == 198 and fleet == before
}

test "a last report that the fleet doesn't hold is refused, whatever the new one has" {
  var fleet = fleet_at(1000, [report_of(20.0, 98), report_of(20.0, 100)])
  before = fleet
  next = filled(report_of(20.0, 200), each(1000, 1010), [])
  expect fleet.replace(report_of(20.0, 199), next) fails :negative_count
  expect fleet.total == 198 and fleet == before
}

test "if neither report fits the fleet, the refusal is the last report's" {
  var fleet = empty_at(1000)
  rough = Window.new(0.25, 10, 30)
  narrow = Window.new(0.01, 5, 30)
  expect fleet.replace(empty_at(1010), rough) fails :later_window
  expect fleet.replace(narrow, rough) fails :different_slots
  expect fleet.replace(rough, narrow) fails :different_precisions
}

test "a full fleet has room for just as many samples as the last report had" {
  a = report_of(20.0, 98)
  b = report_of(20.0, Int.max_value() - 98)
  var fleet = fleet_at(1000, [a, b])
  expect fleet.replace(a, report_of(30.0, 99)) fails :too_many_samples
  expect fleet.total == Int.max_value() and fleet == fleet_at(1000, [a, b])

  next = report_of(30.0, 98)
  fleet.replace(a, next)
  expect fleet.total == Int.max_value() and fleet == fleet_at(1000, [b, next])
}

test "the reports' slots that are too old neither make room in a full fleet nor take any" {
  a = filled(report_of(20.0, 98), 1000, [(900.0, 750)])
  b = report_of(20.0, Int.max_value() - 98)
  var fleet = fleet_at(1050, [a, b])
  expect fleet.replace(a, report_of(30.0, 99)) fails :too_many_samples

  next = filled(report_of(30.0, 98), 1000, [(900.0, 750), (900.0, 750)])
  fleet.replace(a, next)
  expect fleet.total == Int.max_value() and fleet == fleet_at(1050, [b, next])
}

test "a report can replace itself, and an empty window can be either report" {
  a = report_of(20.0, 98)
  b = report_of(20.0, 100)
  var fleet = fleet_at(1000, [a, b])
  fleet.replace(a, a)
  expect fleet == fleet_at(1000, [a, b])

  empty = Window.new(0.01, 10, 30)
  fleet.replace(a, empty)
  expect fleet.total == 100 and fleet == b
  fleet.replace(empty, a)
  expect fleet.total == 198 and fleet == fleet_at(1000, [a, b])
}

test "a restarted machine's earlier samples stay until their slot is dropped" {
  var fleet = fleet_at(1000, [report_of(20.0, 98), report_of(20.0, 100)])
  var restarted = empty_at(1020)
  restarted.record(30.0, 1020, times: 5)
  fleet.move_to(1020)
  fleet.merge(restarted)
  expect fleet.total == 203

  last = copy restarted
  restarted.record(30.0, 1020, times: 2)
  fleet.replace(last, restarted)
  expect fleet.total == 205

  fleet.move_to(1299)
  expect fleet.total == 205
  fleet.move_to(1300)
  expect fleet.total == 7
}

test "the fleet can be merged with itself, be its own last report, and be subtracted from itself" {
  a = report_of(20.0, 98)
  var fleet = fleet_at(1000, [a, report_of(20.0, 100)])
  fleet.merge(fleet)
  expect fleet.total == 396
  fleet.replace(fleet, a)
  expect fleet == a
  fleet.subtract(fleet)
  expect fleet == empty_at(1000)
}

test "a coarsened fleet only replaces reports that are coarsened in the same way" {
  last = report_of(20.0, 98)
  next = report_of(30.0, 99)
  var fleet = fleet_at(1000, [last, report_of(20.0, 100)]).coarsened(0.25, 20, 15)
  expect fleet.replace(last, next) fails :different_precisions

  fleet.replace(last.coarsened(0.25, 20, 15), next.coarsened(0.25, 20, 15))
  expect fleet.total == 199
  expect fleet.histogram().percentile(50.0) == 20.0 and fleet.histogram().percentile(51.0) == 28.0
}
