// Which refusal a window gives when several things are wrong, and what each one says.
import histogram
import histogram/rolling { Refusal, Window }
import ./fleets { empty_at, fleet_at, report_of }
import ./windows { filled, message_of }

fn fleet_of_two() -> Window { fleet_at(1000, [report_of(20.0, 98), report_of(20.0, 100)]) }

test "a new window is refused for its error, and then for its width" {
  expect Window.new(1.0, 0, 0) fails :invalid_relative_error(_)
  expect Window.new(0.01, 0, 0) fails :invalid_slot_width(0)
}

test "coarsening is refused for its error, then for its width, and then for its reach" {
  fleet = fleet_of_two()
  expect fleet.coarsened(0.001, 15, 30) fails :finer_precision
  expect fleet.coarsened(0.01, 15, 30) fails :not_a_multiple(15)
  expect fleet.coarsened(0.01, 20, 30) fails :reaches_too_far_back
}

test "a later window with other slots is refused for its slots" {
  var fleet = fleet_of_two()
  expect fleet.merge(filled(Window.new(0.01, 5, 30), 2000, [])) fails :different_slots
}

test "a span is refused for its beginning, then its end, then as backwards, and then as too old" {
  fleet = fleet_of_two()
  expect fleet.span(705, 3) fails :not_a_slot_start(705)
  expect fleet.span(700, 3) fails :not_a_slot_start(3)
  expect fleet.span(700, 0) fails :backwards_span
  expect fleet.span(700, 710) fails :too_old(700)
}

test "each of a window's refusals has its own message" {
  expect "{Refusal.invalid_slot_width(0)}" == "a slot's width has to be at least 1, but got 0"
  expect "{Refusal.invalid_slot_count(-1)}" == "a window has to have at least 1 slot, but got -1"
  expect "{Refusal.too_old(9)}" == "time 9 is before the window's oldest slot"
  expect "{Refusal.too_new(40)}" == "time 40 is after the window's newest slot"
  expect "{Refusal.not_a_slot_start(15)}"
    == "a span has to begin and end where a slot starts, but got 15"
  expect "{Refusal.backwards_span}" == "a span can't end before it begins"
  expect "{Refusal.different_slots}"
    == "the windows differ in the width or the number of their slots"
  expect "{Refusal.later_window}" == "the other window has moved further than this one"
  expect "{Refusal.not_a_multiple(15)}"
    == "a coarser width has to be a whole multiple of the window's, but got 15"
  expect "{Refusal.reaches_too_far_back}"
    == "the coarser window would keep times that this one has dropped"
}

// A window can't tell whose clock is wrong, and a move can't be undone. A histogram's refusal may
// advise coarsening, since that only makes a copy.
test "a window's own refusals only say what was wrong, and no refusal suggests a move" (
  own: Refusal,
  passed_on: histogram.Refusal,
) {
  // All that may follow the fault is the value that caused it.
  (_, rest) = "{own}".cut(',')
  if rest is some(clause) { expect clause.starts_with(" but got ") }
  expect not "{own} {passed_on}".words().any(word => word is "move" | "moving" | "move_to")
}

test "a time in milliseconds is refused, with no advice to move to it" {
  a = report_of(20.0, 98)
  var fleet = fleet_at(1000, [a, report_of(20.0, 100)])
  expect message_of(() => fleet.record(20.0, 1_000_000))
    == "time 1000000 is after the window's newest slot"

  far = empty_at(1_000_000)
  further = "the other window has moved further than this one"
  expect message_of(() => fleet.merge(far)) == further
  expect message_of(() => fleet.subtract(far)) == further
  expect message_of(() => fleet.replace(a, far)) == further
  expect fleet.total == 198
}
