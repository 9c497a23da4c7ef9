// Which refusal a window gives when several things are wrong.
import histogram/rolling { Window }
import ./fleets { fleet_at, report_of }
import ./windows { filled }

fn fleet_of_two() -> Window { fleet_at(1000, [report_of(20.0, 98), report_of(20.0, 100)]) }

test "a new window is refused for its error, and then for its width" {
  expect Window.new(1.0, 0, 0) fails :invalid_relative_error(_)
  expect Window.new(0.01, 0, 0) fails :invalid_slot_width(0)
}

test "coarsening is refused for its error, then for its width, and then for its reach" {
  fleet = fleet_of_two()
  expect fleet.coarsened(0.001, 15, 30) fails :finer_precision
  expect fleet.coarsened(0.01, 15, 30) fails :not_a_multiple(15)
  expect fleet.coarsened(0.01, 20, 30) fails :reaches_too_far_back
}

test "a later window with other slots is refused for its slots" {
  var fleet = fleet_of_two()
  expect fleet.merge(filled(Window.new(0.01, 5, 30), 2000, [])) fails :different_slots
}

test "a span is refused for its beginning, then its end, then as backwards, and then as too old" {
  fleet = fleet_of_two()
  expect fleet.span(705, 3) fails :not_a_slot_start(705)
  expect fleet.span(700, 3) fails :not_a_slot_start(3)
  expect fleet.span(700, 0) fails :backwards_span
  expect fleet.span(700, 710) fails :too_old(700)
}
