// A rolling window of recent samples. It splits time into slots of equal width, and has a histogram
// for each recent slot that has samples.
//
// Times are whole numbers from 0 up, in the caller's unit, and no clock is read. Slot k runs from
// k * slot_width up to the start of the next, so every machine has the same slots.

pub module

must not panic

import sorted { SortedMap }
import ./grid { Precision }
import ./histogram { Count, Histogram }

pub type Positive = Int where it >= 1

// A slot's number. The last slot's end may not fit in an Int, so the code never works out an end.
internal type Slot = Int where it >= 0

pub type Window {
  internal readonly precision: Precision,
  pub readonly slot_width: Positive,
  pub readonly slot_count: Positive,
  internal readonly newest: Slot = 0,
  slots: SortedMap<Slot, Histogram> = SortedMap.new(),  // An empty slot has no entry.
  pub readonly total: Count = 0,
}

// Why a window refused a call. For what a histogram would refuse too, such as a sample that's NaN,
// it fails with a `histogram.Refusal`. A call that's refused changes nothing.
pub type Refusal =
  | invalid_slot_width(Int)
  | invalid_slot_count(Int)
  | too_old(Int)
  | too_new(Int)
  | not_a_slot_start(Int)
  | backwards_span

pub Refusal is Shown {
  fn text(self) -> Text {
    match self {
      :invalid_slot_width(width) => "a slot's width has to be at least 1, but got {width}"
      :invalid_slot_count(count) => "a window has to have at least 1 slot, but got {count}"
      :too_old(time) => "time {time} is before the window's oldest slot"
      :too_new(time) => "time {time} is after the window's newest slot, so move the window first"
      :not_a_slot_start(time) => "a span has to begin and end where a slot starts, but got {time}"
      :backwards_span => "a span can't end before it begins"
    }
  }
}

// Makes an empty window, whose newest slot starts at time 0.
pub fn Window.new(relative_error: F64, slot_width: Int, slot_count: Int) -> Window
    fails Refusal | histogram.Refusal {
  precision = Histogram.new(relative_error).precision
  if slot_width < 1 { fail Refusal.invalid_slot_width(slot_width) }
  if slot_count < 1 { fail Refusal.invalid_slot_count(slot_count) }

  Window { precision, slot_width, slot_count }
}

// The error that this window keeps to, which is rounded down as a histogram's is.
pub fn Window.relative_error(self) -> F64 { grid.relative_error(@precision) }

// When the oldest slot that's kept starts. That's never before time 0.
pub fn Window.oldest_start(self) -> Int { @oldest() * @slot_width }

// When the newest slot starts.
pub fn Window.newest_start(self) -> Int { @newest * @slot_width }

internal fn Window.oldest(self) -> Slot { max(@newest - (@slot_count - 1), 0) }

// If this time is in a later slot, makes that the newest, and drops the slots that are then too
// old. Any other time changes nothing.
pub fn Window.move_to(edit self, time: Int) {
  newest = time / @slot_width
  if newest <= @newest { return }

  @newest = newest
  oldest = @oldest()
  while @slots.first() is some(first) and first.key < oldest {
    @total -= first.value.total
    _ = @slots.pop_first()
  }
}

// Records a sample in the slot that its time is in, which has to be one that's kept. This never
// moves the window.
pub fn Window.record(edit self, value: F64, time: Int, times: Count = 1)
    fails Refusal | histogram.Refusal {
  if time < @oldest_start() { fail Refusal.too_old(time) }
  slot = time / @slot_width
  if slot > @newest { fail Refusal.too_new(time) }

  // The slot's histogram would refuse this too, but by then an empty slot would have been added.
  if not (0.0 <= value <= F64.max_value()) { fail histogram.Refusal.invalid_sample(value) }
  if times == 0 { return }

  @total = @total.checked_add(times) else fail histogram.Refusal.too_many_samples
  @slots.get_or_insert(slot, Histogram.empty(@precision)).record(value, times)
}

// Returns the histogram of all the samples that are kept.
pub fn Window.histogram(self) -> Histogram { @merged(@slots.iter()) }

// Returns the histogram of the samples from one time up to, but not including, another. Each has to
// be the start of a slot. Slots after the newest count as empty.
pub fn Window.span(self, from: Int, to: Int) -> Histogram fails Refusal {
  if from % @slot_width != 0 { fail :not_a_slot_start(from) }
  if to % @slot_width != 0 { fail :not_a_slot_start(to) }
  if to < from { fail :backwards_span }
  if from < @oldest_start() { fail :too_old(from) }

  @merged(@slots.iter().at_least(from / @slot_width).less_than(to / @slot_width))
}

fn Window.merged(self, slots: sorted.Iter<Slot, Histogram>) -> Histogram {
  var all = Histogram.empty(@precision)
  for entry in slots {
    all.merge(entry.value) catch _ { never }
  }

  all
}
