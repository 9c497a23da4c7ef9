import histogram
import histogram/rolling { Refusal, Window }
import ./windows { exactly, filled, window_at }

const largest = Int.max_value()

test "a new window tells its settings, and keeps only slot 0" {
  var window = Window.new(0.01, 10, 3)
  expect window.relative_error() == 1.0 / 128.0
  expect window.slot_width == 10 and window.slot_count == 3 and window.total == 0
  expect window.oldest_start() == 0 and window.newest_start() == 0
  expect window.record(1.0, -1) fails :too_old(-1)
  expect window.record(1.0, 10) fails :too_new(10)
  expect window.record(1.0, 9) succeeds
}

test "a width or a number of slots below 1 is refused, as is an error that a histogram refuses" {
  below = each(0, -1, Int.min_value())
  expect Window.new(0.0, below, 3) fails :invalid_slot_width(_)
  expect Window.new(0.0, 10, below) fails :invalid_slot_count(_)
  expect Window.new(each(1.0, -0.1, 0.0 / 0.0), 10, 3) fails :invalid_relative_error(_)
}

test "moving drops the slots that are too old, and never goes back" {
  var window = window_at(25, [(4.0, 29), (1.0, 0), (3.0, 10), (2.0, 9)])
  expect window.total == 4 and window.histogram().percentile(50.0) == 2.0

  window.move_to(29)
  expect window.histogram() == exactly([1.0, 2.0, 3.0, 4.0])
  expect window.oldest_start() == 0 and window.newest_start() == 20

  for time in [30, 5, -1, Int.min_value()] {
    window.move_to(time)
    expect window.histogram() == exactly([3.0, 4.0]) and window.total == 2
    expect window.oldest_start() == 10 and window.newest_start() == 30
  }

  window.move_to(49)
  expect window.histogram() == exactly([4.0])
  window.move_to(50)
  expect window.total == 0 and window.histogram().percentile(50.0) is none
}

test "a sample is refused if it's too old, too new or not a sample" {
  var window = window_at(30, [(7.0, 10), (8.0, 39)])
  times = each(0, 1)
  expect window.record(1.0, 9, times) fails :too_old(9)
  expect window.record(1.0, -1, times) fails :too_old(-1)
  expect window.record(1.0, 40, times) fails :too_new(40)
  expect window.record(each(0.0 / 0.0, -1.0, F64.infinity()), 20, times) fails :invalid_sample(_)
  expect window.record(0.0 / 0.0, 9, times) fails :too_old(9)
  expect window.histogram() == exactly([7.0, 8.0]) and window.total == 2
  expect window.newest_start() == 30

  // Neither a refusal nor recording a sample 0 times leaves an empty slot behind.
  window.record(1.0, 20, times: 0)
  expect window == window_at(30, [(7.0, 10), (8.0, 39)])
}

test "the limit on the total is for all the kept slots together" {
  var window = window_at(25, [])
  window.record(1.0, 0, times: largest)
  expect window.record(2.0, 10) fails :too_many_samples
  expect window.record(-2.0, 10) fails :invalid_sample(_)
  expect window.record(2.0, 10, times: 0) succeeds
  expect window.total == largest and window.histogram().total == largest

  window.move_to(30)
  window.record(2.0, 10)
  expect window.histogram() == exactly([2.0])
}

test "a billion slots can be jumped over at once, right up to the last time" {
  var window =
    filled(Window.new(0.0, 1, 1_000_000_000), 999_999_999, [(1.0, 0), (2.0, 999_999_999)])
  expect window.histogram() == exactly([1.0, 2.0])

  window.move_to(largest)
  expect window.total == 0 and window.oldest_start() == largest - 999_999_999
  window.record(3.0, largest)
  expect window.histogram() == exactly([3.0])
}

test "the last time can be recorded, though its slot's end doesn't fit in an Int" {
  width = each(1, 10, largest / 2 + 1, largest)
  window = filled(Window.new(0.0, width, each(1, 2, largest)), largest, [(1.0, largest)])
  expect window.newest_start() == largest - largest % width
  expect window.histogram() == exactly([1.0])
}

test "each of a window's refusals has its own message" {
  expect "{Refusal.invalid_slot_width(0)}" == "a slot's width has to be at least 1, but got 0"
  expect "{Refusal.invalid_slot_count(-1)}" == "a window has to have at least 1 slot, but got -1"
  expect "{Refusal.too_old(9)}" == "time 9 is before the window's oldest slot"
  expect "{Refusal.too_new(40)}" == "time 40 is after the window's newest slot"
  expect "{Refusal.not_a_slot_start(15)}"
    == "a span has to begin and end where a slot starts, but got 15"
  expect "{Refusal.backwards_span}" == "a span can't end before it begins"
  expect "{Refusal.different_slots}"
    == "the windows differ in the width or the number of their slots"
  expect "{Refusal.later_window}" == "the other window has moved further than this one"
  expect "{Refusal.not_a_multiple(15)}"
    == "a coarser width has to be a whole multiple of the window's, but got 15"
  expect "{Refusal.reaches_too_far_back}"
    == "the coarser window would keep times that this one has dropped"
}

// A window can't tell whose clock is wrong, and a move can't be undone. A histogram's refusal may
// advise coarsening, since that only makes a copy.
test "a window's own refusals only say what was wrong, and no refusal suggests a move" (
  own: Refusal,
  passed_on: histogram.Refusal,
) {
  // All that may follow the fault is the value that caused it.
  (_, rest) = "{own}".cut(',')
  if rest is some(clause) { expect clause.starts_with(" but got ") }
  expect not "{own} {passed_on}".words().any(word => word is "move" | "moving" | "move_to")
}
