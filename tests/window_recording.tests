import histogram/rolling { Window }
import ./windows { exactly, filled, window_at }

const largest = Int.max_value()

test "a new window tells its settings, and keeps only slot 0" {
  var window = Window.new(0.01, 10, 3)
  expect window.relative_error() == 1.0 / 128.0
  expect window.slot_width == 10 and window.slot_count == 3 and window.total == 0
  expect window.oldest_start() == 0 and window.newest_start() == 0
  expect window.record(1.0, -1) fails :too_old(-1)
  expect window.record(1.0, 10) fails :too_new(10)
  expect window.record(1.0, 9) succeeds
}

test "a width or a number of slots below 1 is refused, as is an error that a histogram refuses" {
  below = each(0, -1, Int.min_value())
  expect Window.new(0.0, below, 3) fails :invalid_slot_width(_)
  expect Window.new(0.0, 10, below) fails :invalid_slot_count(_)
  expect Window.new(each(1.0, -0.1, 0.0 / 0.0), 10, 3) fails :invalid_relative_error(_)
}

test "a sample is refused if it's too old, too new or not a sample" {
  var window = window_at(30, [(7.0, 10), (8.0, 39)])
  times = each(0, 1)
  expect window.record(1.0, 9, times) fails :too_old(9)
  expect window.record(1.0, -1, times) fails :too_old(-1)
  expect window.record(1.0, 40, times) fails :too_new(40)
  expect window.record(each(0.0 / 0.0, -1.0, F64.infinity()), 20, times) fails :invalid_sample(_)
  expect window.record(0.0 / 0.0, 9, times) fails :too_old(9)
  expect window.histogram() == exactly([7.0, 8.0]) and window.total == 2
  expect window.newest_start() == 30

  // Neither a refusal nor recording a sample 0 times leaves an empty slot behind.
  window.record(1.0, 20, times: 0)
  expect window == window_at(30, [(7.0, 10), (8.0, 39)])
}

test "the limit on the total is for all the kept slots together" {
  var window = window_at(25, [])
  window.record(1.0, 0, times: largest)
  expect window.record(2.0, 10) fails :too_many_samples
  expect window.record(-2.0, 10) fails :invalid_sample(_)
  expect window.record(2.0, 10, times: 0) succeeds
  expect window.total == largest and window.histogram().total == largest

  window.move_to(30)
  window.record(2.0, 10)
  expect window.histogram() == exactly([2.0])
}

test "the last time can be recorded, though its slot's end doesn't fit in an Int" {
  width = each(1, 10, largest / 2 + 1, largest)
  window = filled(Window.new(0.0, width, each(1, 2, largest)), largest, [(1.0, largest)])
  expect window.newest_start() == largest - largest % width
  expect window.histogram() == exactly([1.0])
}
