import histogram { Histogram }
import histogram/rolling { Window }
import ./windows { exactly, filled, window_at }

test "a span includes its beginning and not its end, and later slots count as empty" {
  window = window_at(30, [(7.0, 10), (8.0, 39)])
  expect window.span(10, 20) == exactly([7.0])
  expect window.span(10, 30) == exactly([7.0])
  expect window.span(30, 40) == exactly([8.0])
  expect window.span(10, 100) == exactly([7.0, 8.0])
  expect window.span(20, 20) == exactly([])
  expect window.span(40, 100) == exactly([])
}

test "a span is refused if it's too old, runs backwards or cuts a slot" {
  window = window_at(30, [(7.0, 10), (8.0, 39)])
  expect window.span(0, 20) fails :too_old(0)
  expect window.span(0, 0) fails :too_old(0)
  expect window.span(15, 30) fails :not_a_slot_start(15)
  expect window.span(10, 105) fails :not_a_slot_start(105)
  expect window.span(30, 20) fails :backwards_span
}

test "a span can't begin before time 0, even in a window that has slots to spare" {
  expect window_at(0, []).span(-10, 10) fails :too_old(-10)
  expect Window.new(0.0, 1, 3).span(Int.min_value(), 0) fails :too_old(_)
}

test "an empty span has the window's precision" {
  expect Window.new(0.01, 10, 3).span(0, 0) == Histogram.new(0.01)
}

test "a span of any length is answered at once" {
  largest = Int.max_value()
  window = filled(Window.new(0.0, 1, largest), largest, [(1.0, 1), (2.0, 1 << 62), (3.0, largest)])
  expect window.span(1, largest) == exactly([1.0, 2.0])
}
