// A fleet's window and its machines' reports, which have an error of 0.01 and 30 slots of width 10.
import histogram/rolling { Window }
import ./windows { filled }

pub fn empty_at(now: Int) -> Window { filled(Window.new(0.01, 10, 30), now, []) }

// A report at time 1000, whose samples all have one value and that time.
pub fn report_of(value: F64, times: Int) -> Window {
  var report = empty_at(1000)
  report.record(value, 1000, times)
  report
}

pub fn fleet_at(now: Int, reports: [Window]) -> Window {
  var fleet = empty_at(now)
  for report in reports { fleet.merge(report) }
  fleet
}
