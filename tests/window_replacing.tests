// A collector keeps the latest reports of machines A and B in one window, which is the fleet's.
import histogram/rolling { Window }
import ./windows { filled }

fn empty_at(now: Int) -> Window { filled(Window.new(0.01, 10, 30), now, []) }

// A report at time 1000, whose samples all have one value and that time.
fn report_of(value: F64, times: Int) -> Window {
  var report = empty_at(1000)
  report.record(value, 1000, times)
  report
}

fn fleet_at(now: Int, reports: [Window]) -> Window {
  var fleet = empty_at(now)
  for report in reports { fleet.merge(report) }
  fleet
}

// This is the way that README.md shows.
fn replace_report(edit fleet: Window, last: Window, next: Window) {
  fleet.subtract(last)
  fleet.merge(next)
}

test "a report from a clock that's ahead changes nothing, until the fleet has caught up" {
  a = report_of(20.0, 98)
  b = report_of(20.0, 100)
  next = filled(a, 1010, [(20.0, 1010)])
  var fleet = fleet_at(1000, [a, b])
  fleet.move_to(1009)
  for _ in 0..2 {
    expect replace_report(edit fleet, a, next) fails :later_window
    expect fleet.total == 198 and fleet == fleet_at(1000, [a, b])
  }

  fleet.move_to(1010)
  replace_report(edit fleet, a, next)
  expect fleet.total == 199 and fleet == fleet_at(1010, [b, next])
}
