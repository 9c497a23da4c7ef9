// Runs any mix of calls on a window and on a plain list of samples with their times. The list works
// in times, and knows nothing of how a window stores its slots.
import bytes
import histogram
import json
import histogram/rolling { Window }
import ./samples { histogram_of }
import ./windows { filled, message_of }

// There are few of each of these, so that samples often share a slot and a bucket.
type Few = Int where 1 <= it <= 4
type Offset = Int where -12 <= it <= 4
type Times = Int where 0 <= it <= 2

table Level | value: F64 {
  zero      | 0.0
  low       | 100.0
  near_low  | 110.0
  high      | 1e9
}

table Accuracy | error: F64 {
  exact        | 0.0
  fine         | 0.01
  rough        | 0.25
}

// Another machine's window. Its time is counted from ours, and its samples' times from its own.
type Report { offset: Offset, samples: List<(Level, Offset)> } where samples.size <= 5

type Step =
  | move(Offset)
  | jump(u8)
  | record(Level, Offset, Times)
  | merge(Report)
  | subtract(Report)
  | subtract_earlier_report(u8)
  | replace(Report, Report)
  | replace_earlier_report(u8, Report)
  | coarsen(Accuracy, Few, Few)
  | send

type Steps = List<Step> where it.size <= 16

type Model { error: F64, width: Int, count: Int, now: Int = 0, samples: List<(F64, Int)> = [] }

fn Model.start_of(self, time: Int) -> Int { time - time.floor_mod(@width) }
fn Model.end(self) -> Int { @start_of(@now) + @width }
fn Model.beginning(self) -> Int { max(@end() - @count * @width, 0) }

fn Model.move_to(edit self, time: Int) {
  @now = max(@now, time)
  beginning = @beginning()
  @samples.retain(sample => sample.1 >= beginning)
}

fn Model.values(self, from: Int, to: Int) -> List<F64> {
  @samples.filter(sample => from <= sample.1 < to).map(sample => sample.0)
}

// Takes out a sample in the same slot and bucket as each that's new enough. Returns none if one
// has no match.
fn Model.without(self, removed: [(F64, Int)]) -> List<(F64, Int)>? {
  var left = copy @samples
  for (value, time) in removed {
    if time < @beginning() { continue }
    _ = left.remove(
      try left.find_where(
        kept => @start_of(kept.1) == @start_of(time) and is_same_bucket(kept.0, value, @error)
      )
    )
  }

  left
}

// Of the levels, only 100 and 110 ever share a bucket, which is from 96 to 128.
fn is_same_bucket(a: F64, b: F64, error: F64) -> Bool {
  a == b or (error == 0.25 and a + b == 210.0)
}

fn Model.check_fits(self, other: Model) {
  if other.error != @error { fail histogram.Refusal.different_precisions }
  if other.width != @width or other.count != @count { fail rolling.Refusal.different_slots }
  if other.end() > @end() { fail rolling.Refusal.later_window }
}

fn Model.merge(edit self, other: Model) {
  @check_fits(other)
  beginning = @beginning()
  @samples.extend(other.samples.filter(sample => sample.1 >= beginning))
}

fn Model.subtract(edit self, other: Model) {
  @check_fits(other)
  @samples = @without(other.samples) else fail histogram.Refusal.negative_count
}

// This works on a copy, so that it changes nothing if either step is refused.
fn Model.replace(edit self, last: Model, next: Model) {
  var changed = copy self
  changed.subtract(last)
  changed.merge(next)
  self = changed
}

fn Model.of_report(self, report: Report) -> Model {
  var other = Model { ..self, now: max(@now + report.offset, 0), samples: [] }
  for (level, offset) in report.samples {
    time = other.now + offset
    if other.beginning() <= time < other.end() { other.samples.push((level.value, time)) }
  }

  other
}

fn Model.window(self) -> Window { filled(Window.new(@error, @width, @count), @now, @samples) }

test "any mix of calls agrees with a list of samples and their times" (
  accuracy: Accuracy,
  width: Few,
  count: Few,
  steps: Steps,
) {
  var window = Window.new(accuracy.error, width, count)
  var model = Model { error: accuracy.error, width, count }, merged = List<Model>()
  for step in steps {
    match step {
      :move(offset) => {
        window.move_to(model.now + offset)
        model.move_to(model.now + offset)
      }
      :jump(length) => {
        window.move_to(model.now + length)
        model.move_to(model.now + length)
      }
      :record(level, offset, times) =>
        record(edit window, edit model, level.value, model.now + offset, times)
      :merge(report) => {
        other = model.of_report(report)
        if merge(edit window, edit model, other) { merged.push(other) }
      }
      :subtract(report) => subtract(edit window, edit model, model.of_report(report))
      :subtract_earlier_report(at) => if not merged.is_empty() {
        subtract(edit window, edit model, merged.remove(Int(at) % merged.size))
      }
      :replace(last, next) =>
        _ = replace_report(edit window, edit model, model.of_report(last), model.of_report(next))
      :replace_earlier_report(at, report) => if not merged.is_empty() {
        edit last = merged[Int(at) % merged.size]
        next = model.of_report(report)
        if replace_report(edit window, edit model, last, next) { last = next }
      }
      :coarsen(wanted, wanted_width, wanted_count) => {
        coarse = Model { ..model, error: wanted.error, width: wanted_width, count: wanted_count }
        coarsen(edit window, edit model, coarse)
      }
      :send => {
        expect json.decode<Window>(json.encode(window)) == window
        window = bytes.try_decode<Window>(bytes.encode(window)) else panic("a window reads back")
      }
    }

    expect_agreement(window, model)
  }
}

fn record(edit window: Window, edit model: Model, value: F64, time: Int, times: Times) {
  if time < model.beginning() {
    expect window.record(value, time, times) fails :too_old(_)
  } else if time >= model.end() {
    expect window.record(value, time, times) fails :too_new(_)
  } else {
    window.record(value, time, times)
    model.samples.grow_by(times, (value, time))
  }
}

// Returns whether it was accepted.
fn merge(edit window: Window, edit model: Model, other: Model) -> Bool {
  refusal = message_of(() => model.merge(other))
  expect message_of(() => window.merge(other.window())) == refusal
  refusal is none
}

fn subtract(edit window: Window, edit model: Model, other: Model) {
  refusal = message_of(() => model.subtract(other))
  expect message_of(() => window.subtract(other.window())) == refusal
}

// Returns whether it was accepted.
fn replace_report(edit window: Window, edit model: Model, last: Model, next: Model) -> Bool {
  refusal = message_of(() => model.replace(last, next))
  expect message_of(() => window.replace(last.window(), next.window())) == refusal
  refusal is none
}

fn coarsen(edit window: Window, edit model: Model, coarse: Model) {
  if coarse.error < model.error {
    expect window.coarsened(coarse.error, coarse.width, coarse.count) fails :finer_precision
  } else if coarse.width % model.width != 0 {
    expect window.coarsened(coarse.error, coarse.width, coarse.count) fails :not_a_multiple(_)
  } else if coarse.beginning() < model.beginning() {
    expect window.coarsened(coarse.error, coarse.width, coarse.count) fails :reaches_too_far_back
  } else {
    window = window.coarsened(coarse.error, coarse.width, coarse.count)
    model = coarse
    model.move_to(model.now)
  }
}

fn expect_agreement(window: Window, model: Model) {
  expect window.slot_width == model.width and window.slot_count == model.count
  expect window.oldest_start() == model.beginning()
  expect window.newest_start() == model.start_of(model.now)
  expect window.total == model.samples.size
  expect window.histogram() == histogram_of(model.samples.map(sample => sample.0), model.error)
  expect window == Model { ..model, samples: model.samples.reversed() }.window()

  // These are all the slots' starts, from one that's too old to one that's after the newest's end.
  starts = List.filled_by(model.count + 3, at => model.beginning() + (at - 1) * model.width)
  for from in starts {
    for to in starts {
      if model.beginning() <= from <= to {
        expect window.span(from, to) == histogram_of(model.values(from, to), model.error)
      } else {
        expect window.span(from, to) fails :too_old(_) | :backwards_span
      }
    }
  }
}
