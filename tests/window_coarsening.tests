import histogram/rolling { Window }
import ./windows { filled, window_at }

const samples: List<(F64, Int)> = [(100.0, 25), (200.0, 45), (300.0, 70)]

fn fine() -> Window { filled(Window.new(0.01, 10, 6), 75, samples) }

test "a coarsened window is the one that its settings would have given" {
  all = fine().coarsened(0.25, 20, 3)
  expect all.total == 3 and all.histogram().percentile(50.0) == 224.0
  expect all == filled(Window.new(0.25, 20, 3), 75, samples)

  recent = fine().coarsened(0.25, 30, 2)
  expect recent.total == 2 and recent.oldest_start() == 30
  expect recent == filled(Window.new(0.25, 30, 2), 75, samples[1..])

  expect fine().coarsened(0.01, 10, 6) == fine()
}

test "coarsening is refused if it needs what the window doesn't know, even if that's empty" {
  window = each(fine(), filled(Window.new(0.01, 10, 6), 75, []))
  expect window.coarsened(0.25, 30, 3) fails :reaches_too_far_back
  expect window.coarsened(0.01, 10, 7) fails :reaches_too_far_back
  expect window.coarsened(0.25, each(15, 5), 1) fails :not_a_multiple(_)
  expect window.coarsened(0.001, 20, 3) fails :finer_precision
}

test "coarsening refuses the settings that a new window does" {
  expect fine().coarsened(1.0, 20, 3) fails :invalid_relative_error(_)
  expect fine().coarsened(0.25, each(0, -20), 3) fails :invalid_slot_width(_)
  expect fine().coarsened(0.25, 20, 0) fails :invalid_slot_count(0)
}

test "a window that has dropped nothing can be given any number of slots, or one wide one" {
  recorded: List<(F64, Int)> = [(1.0, 0), (1.0, 10), (2.0, 29)]
  width = each(10, 20, Int.max_value() / 10 * 10)
  count = each(3, Int.max_value())
  expect window_at(29, recorded).coarsened(0.0, width, count)
    == filled(Window.new(0.0, width, count), 29, recorded)
}

test "a window at the last time, with the largest total, can be coarsened" {
  largest = Int.max_value()
  var window = filled(Window.new(0.0, 1, largest), largest, [(1.0, largest)])
  window.record(2.0, largest - 1, times: largest - 1)
  expect window.coarsened(0.5, 2, 1).total == largest
  expect window.coarsened(0.5, largest, 1).total == 1
  expect window.coarsened(0.5, largest, 2) fails :reaches_too_far_back
}
