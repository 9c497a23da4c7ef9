import histogram/rolling { Window }
import ./windows { exactly, filled, window_at }

test "merging goes slot by slot, and subtracting undoes it after a move" {
  var a = window_at(35, [(1.0, 10), (2.0, 30)])
  var b = window_at(25, [(8.0, 5), (16.0, 15), (32.0, 25)])
  expect b.merge(a) fails :later_window
  expect b.subtract(a) fails :later_window

  var merged = copy a
  merged.merge(b)
  expect merged.histogram() == exactly([1.0, 2.0, 16.0, 32.0]) and merged.total == 4
  expect merged.span(10, 20) == exactly([1.0, 16.0])

  merged.move_to(40)
  merged.subtract(b)
  a.move_to(40)
  expect merged.histogram() == exactly([2.0]) and merged.total == 1
  expect merged == a
}

test "the same sample in another slot makes another window, and can't be subtracted" {
  var early = window_at(25, [(5.0, 0)]), late = window_at(25, [(5.0, 10)])
  expect early.histogram() == late.histogram() and early != late
  expect early.subtract(late) fails :negative_count
  expect late.subtract(early) fails :negative_count
}

test "a subtraction that's refused in any one slot changes none" {
  samples: List<(F64, Int)> = [(1.0, 0), (2.0, 10), (3.0, 20)]
  var window = window_at(25, samples)
  expect window.subtract(
    window_at(25, samples + [(each(2.0, 9.0), each(0, 10, 20))])
  ) fails :negative_count
  expect window == window_at(25, samples) and window.total == 3
}

test "slots that are too old can't cause a refusal" {
  var c = window_at(25, []), d = window_at(30, [(2.0, 10)])
  c.record(1.0, 0, times: Int.max_value())
  expect c.record(2.0, 10) fails :too_many_samples

  d.merge(c)
  expect d == window_at(30, [(2.0, 10)]) and d.total == 1
  d.subtract(c)
  expect d == window_at(30, [(2.0, 10)]) and d.total == 1

  c.move_to(30)
  c.record(2.0, 10)
  expect c == d
}

test "a merge is refused if all the slots together would have too many, though each would fit" {
  var window = window_at(25, [])
  window.record(1.0, 10, times: Int.max_value() - 1)
  before = window
  expect window.merge(window_at(25, [(2.0, 0), (3.0, 20)])) fails :too_many_samples
  expect window == before and window.total == before.total

  window.merge(window_at(25, [(2.0, 0)]))
  expect window.total == Int.max_value()
}

test "windows with different settings can't be merged or subtracted, even if they're empty" {
  var window = window_at(25, [(1.0, 0)])
  expect window.merge(Window.new(0.01, 10, 3)) fails :different_precisions
  expect window.subtract(Window.new(0.01, 10, 3)) fails :different_precisions

  other = each(Window.new(0.0, 20, 3), Window.new(0.0, 10, 4), Window.new(0.0, 5, 6))
  expect window.merge(other) fails :different_slots
  expect window.subtract(other) fails :different_slots
  expect window == window_at(25, [(1.0, 0)])
}

test "errors that round to the same precision can be merged" {
  var window = filled(Window.new(0.01, 10, 3), 0, [(1.0, 0)])
  window.merge(filled(Window.new(0.015, 10, 3), 0, [(2.0, 0)]))
  expect window.total == 2
}

// Most of the tests compare with `==`, so they'd say little if it overlooked something.
test "windows are unequal if their settings, newest slots or counts differ" {
  expect Window.new(0.0, 10, 3) != each(
    Window.new(0.5, 10, 3),
    Window.new(0.0, 9, 3),
    Window.new(0.0, 10, 4),
    window_at(10, []),
  )

  one = window_at(25, [(1.0, 0)])
  other = window_at(25, [(1.0, 0), (1.0, each(0, 10))])
  expect one != other and other != one and one != window_at(25, [(2.0, 0)])
  expect one == window_at(29, [(1.0, 9)])
}
