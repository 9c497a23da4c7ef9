import histogram/rolling { Window }
import ./meters { allocated_for, steps_so_far }
import ./windows { filled }

// A window of `count` slots of width 1, which has moved to the last, with a sample in each from
// `first` on.
fn busy(count: u16, first: u16) -> Window {
  filled(
    Window.new(0.01, 1, count),
    Int(count) - 1,
    List.filled_by(count - first, at => (3.0, first + at)),
  )
}

test "a billion slots, of which two have samples, take a few kilobytes at most" {
  used = allocated_for(() => filled(Window.new(0.0, 1, 1_000_000_000), 999_999_999, [
    (1.0, 0),
    (2.0, 999_999_999),
  ]))

  expect 0 < used <= 4096
}

test "a slot takes no memory for a sample that's refused, or recorded 0 times" {
  tried = allocated_for(() => {
    var window = busy(1000, 1000)
    for time in 0..1000 {
      window.record(1.0, time, times: 0)
      window.record(-1.0, time) catch :invalid_sample(_) {}
    }

    window
  })

  expect tried == allocated_for(() => busy(1000, 1000))
}

type Emptying = jump | step | subtract_at_once | subtract_one_by_one

test "slots that are dropped or emptied give their memory back" {
  count = each(u16(100), 512, 20_000)
  left = each(u16(0), 1, 40)
  way = each(Emptying.all)
  gone = count - left
  emptied = allocated_for(() => {
    var window = busy(count, 0)
    match way {
      :jump => window.move_to(Int(count) - 1 + gone)
      :step => for time in 0..gone { window.move_to(Int(count) + time) }
      :subtract_at_once => window.subtract(busy(count, left))
      :subtract_one_by_one => for time in left..count {
        window.subtract(filled(Window.new(0.01, 1, count), time, [(3.0, time)]))
      }
    }

    expect window.total == left
    window
  })

  expect emptied <= 4 * allocated_for(() => busy(count, gone))
}

// The steps that it takes to move a full window on by 2,000 slots, with a sample in each.
fn steps_to_roll(count: u16) -> Int {
  var window = busy(count, 0)
  before = steps_so_far()
  for time in Int(count)..Int(count) + 2000 {
    window.move_to(time)
    window.record(3.0, time)
  }

  steps_so_far() - before
}

test "moving and recording for every sample stays cheap with many slots" {
  expect steps_to_roll(each(4095, 4096, 50_000)) <= 3 * steps_to_roll(100)
}

// The steps that it takes to merge and subtract a small report, and to ask about one slot.
fn steps_to_collect(count: u16) -> Int {
  var window = busy(count, 1)
  report = filled(Window.new(0.01, 1, count), 0, [(5.0, 0)])
  before = steps_so_far()
  for _ in 0..100 {
    window.merge(report)
    expect window.span(0, 1).total == 1
    window.subtract(report)
  }

  steps_so_far() - before
}

test "a small report or a short span stays cheap with many slots" {
  expect steps_to_collect(each(4095, 4096, 50_000)) <= 3 * steps_to_collect(100)
}

// The steps that it takes to replace a small report, and to refuse to. One report has a slot to
// itself, which the other empties.
fn steps_to_replace(count: u16) -> Int {
  var window = busy(count, 1)
  first = filled(Window.new(0.01, 1, count), 1, [(5.0, 0)])
  second = filled(Window.new(0.01, 1, count), 1, [(5.0, 1)])
  ahead = filled(second, count, [])
  window.merge(first)
  before = steps_so_far()
  for _ in 0..100 {
    expect window.replace(first, ahead) fails :later_window
    window.replace(first, second)
    window.replace(second, first)
  }

  steps_so_far() - before
}

test "replacing a small report stays cheap with many slots" {
  expect steps_to_replace(each(4095, 4096, 50_000)) <= 3 * steps_to_replace(100)
}

test "a day of one-second slots rolls on through a million seconds" {
  var window = Window.new(0.01, 1, 86_400)
  for time in 0..1_000_000 {
    window.move_to(time)
    window.record(3.0, time)
  }

  expect window.total == 86_400 and window.oldest_start() == 913_600
}
