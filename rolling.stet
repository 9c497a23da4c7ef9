// A rolling window of recent samples. It splits time into slots of equal width, and has a histogram
// for each recent slot that has samples.
//
// Times are whole numbers from 0 up, in the caller's unit, and no clock is read. Slot k runs from
// k * slot_width up to the start of the next, so every machine has the same slots.

pub module

part rolling_sending

must not panic

import bytes { Bytes }
import json { Json }
import sorted { SortedMap }
import ./grid { Precision }
import ./histogram { Count, Histogram }

pub type Positive = Int where it >= 1

// A slot's number. The last slot's end may not fit in an Int, so the code never works out an end.
internal type Slot = Int where it >= 0

pub type Window {
  internal readonly precision: Precision,
  pub readonly slot_width: Positive,
  pub readonly slot_count: Positive,
  internal readonly newest: Slot = 0,
  slots: SortedMap<Slot, Histogram> = SortedMap.new(),  // An empty slot has no entry.
  pub readonly total: Count = 0,
  room: Size = 0,  // The most entries that `slots` is known to have had since it was built.
}

// Two windows are equal if they have the same settings, the same newest slot, and the same counts
// in every slot.
pub Window is Equal {
  fn equals(self, other: Window) -> Bool {
    @precision == other.precision
      and @slot_width == other.slot_width
      and @slot_count == other.slot_count
      and @newest == other.newest
      and @slots.size == other.slots.size
      and @slots.iter().all((slot, samples) => other.slots.get(slot) == samples)
  }
}

// Why a window refused a call. For what a histogram would refuse too, such as a sample that's NaN,
// it fails with a `histogram.Refusal`. A call that's refused changes nothing.
pub type Refusal =
  | invalid_slot_width(Int)
  | invalid_slot_count(Int)
  | too_old(Int)
  | too_new(Int)
  | not_a_slot_start(Int)
  | backwards_span
  | different_slots
  | later_window
  | not_a_multiple(Int)
  | reaches_too_far_back

pub Refusal is Shown {
  fn text(self) -> Text {
    match self {
      :invalid_slot_width(width) => "a slot's width has to be at least 1, but got {width}"
      :invalid_slot_count(count) => "a window has to have at least 1 slot, but got {count}"
      :too_old(time) => "time {time} is before the window's oldest slot"
      :too_new(time) => "time {time} is after the window's newest slot, so move the window first"
      :not_a_slot_start(time) => "a span has to begin and end where a slot starts, but got {time}"
      :backwards_span => "a span can't end before it begins"
      :different_slots => "the windows differ in the width or the number of their slots"
      :later_window => "the other window has moved further, so move this one first"
      :not_a_multiple(width) =>
        "a coarser width has to be a whole multiple of the window's, but got {width}"
      :reaches_too_far_back => "the coarser window would keep times that this one has dropped"
    }
  }
}

// Makes an empty window, whose newest slot starts at time 0.
pub fn Window.new(relative_error: F64, slot_width: Int, slot_count: Int) -> Window
    fails Refusal | histogram.Refusal {
  precision = Histogram.new(relative_error).precision
  if slot_width < 1 { fail Refusal.invalid_slot_width(slot_width) }
  if slot_count < 1 { fail Refusal.invalid_slot_count(slot_count) }

  Window { precision, slot_width, slot_count }
}

// The error that this window keeps to, which is rounded down as a histogram's is.
pub fn Window.relative_error(self) -> F64 { grid.relative_error(@precision) }

// When the oldest slot that's kept starts. That's never before time 0.
pub fn Window.oldest_start(self) -> Int { @oldest() * @slot_width }

// When the newest slot starts.
pub fn Window.newest_start(self) -> Int { @newest * @slot_width }

internal fn Window.oldest(self) -> Slot { max(@newest - (@slot_count - 1), 0) }

// If this time is in a later slot, makes that the newest, and drops the slots that are then too
// old. Any other time changes nothing.
pub fn Window.move_to(edit self, time: Int) {
  newest = time / @slot_width
  if newest <= @newest { return }

  @newest = newest
  @room = max(@room, @slots.size)
  oldest = @oldest()
  while @slots.first() is some(first) and first.key < oldest {
    @total -= first.value.total
    _ = @slots.pop_first()
  }

  @give_back_room()
}

// Records a sample in the slot that its time is in, which has to be one that's kept. This never
// moves the window.
pub fn Window.record(edit self, value: F64, time: Int, times: Count = 1)
    fails Refusal | histogram.Refusal {
  slot = @kept_slot(time)

  // The slot's histogram would refuse this too, but by then an empty slot would have been added.
  if not (0.0 <= value <= F64.max_value()) { fail histogram.Refusal.invalid_sample(value) }
  if times == 0 { return }

  @total = @total.checked_add(times) else fail histogram.Refusal.too_many_samples
  @slots.get_or_insert(slot, Histogram.empty(@precision)).record(value, times)
}

// Returns the slot that a time is in, and fails unless it's kept.
fn Window.kept_slot(self, time: Int) -> Slot fails Refusal {
  if time < @oldest_start() { fail :too_old(time) }
  slot = time / @slot_width
  if slot > @newest { fail :too_new(time) }
  slot
}

// Returns the histogram of all the samples that are kept.
pub fn Window.histogram(self) -> Histogram { @merged(@slots.iter()) }

// Returns the histogram of the samples from one time up to, but not including, another. Each has to
// be the start of a slot. Slots after the newest count as empty.
pub fn Window.span(self, from: Int, to: Int) -> Histogram fails Refusal {
  if from % @slot_width != 0 { fail :not_a_slot_start(from) }
  if to % @slot_width != 0 { fail :not_a_slot_start(to) }
  if to < from { fail :backwards_span }
  if from < @oldest_start() { fail :too_old(from) }

  @merged(@slots_from(from / @slot_width).less_than(to / @slot_width))
}

fn Window.merged(self, slots: sorted.Iter<Slot, Histogram>) -> Histogram {
  var all = Histogram.empty(@precision)
  for entry in slots {
    all.merge(entry.value) catch _ { never }
  }

  all
}

// Adds the samples of `other`, slot by slot, leaving out its slots that are too old for this
// window. It has to have the same settings, and can't have moved further.
pub fn Window.merge(edit self, other: Window) fails Refusal | histogram.Refusal {
  @check_fits(other)

  oldest = @oldest()
  var added = 0
  for entry in other.slots_from(oldest) { added += entry.value.total }
  @total = @total.checked_add(added) else fail histogram.Refusal.too_many_samples

  for entry in other.slots_from(oldest) {
    @slots.get_or_insert(entry.key, Histogram.empty(@precision)).merge(entry.value)
  }
}

// Takes away what `merge` would add. It's refused if any bucket of a slot that's kept has fewer
// samples here than it has there.
pub fn Window.subtract(edit self, other: Window) fails Refusal | histogram.Refusal {
  @check_fits(other)

  // Every slot is checked before any is changed.
  oldest = @oldest()
  for entry in other.slots_from(oldest) {
    if not (@slots.get(entry.key) is some(held) and held.has_all(entry.value)) {
      fail histogram.Refusal.negative_count
    }
  }

  @room = max(@room, @slots.size)
  for entry in other.slots_from(oldest) {
    edit held = @slots.get(entry.key) else never
    held.subtract(entry.value)
    if held.total == 0 { _ = @slots.remove(entry.key) }
    @total -= entry.value.total
  }

  @give_back_room()
}

// A sorted map keeps some of the room of the entries that it loses. Building it again visits all
// the rest, so that waits until more than half are gone.
fn Window.give_back_room(edit self) {
  if @slots.size * 2 >= @room { return }

  var roomy = replace(edit @slots, SortedMap.new())
  while roomy.pop_first() is some(entry) { _ = @slots.put(entry.key, entry.value) }
  @room = @slots.size
}

// Fails unless `other` can be merged into this window, or subtracted from it, slot by slot.
fn Window.check_fits(self, other: Window) fails Refusal | histogram.Refusal {
  if other.precision != @precision { fail histogram.Refusal.different_precisions }
  if other.slot_width != @slot_width or other.slot_count != @slot_count {
    fail Refusal.different_slots
  }

  if other.newest > @newest { fail Refusal.later_window }
}

// Returns the window that these settings would have given for the same moves and samples. The error
// can't be finer than this one's, and the width has to be a whole multiple of this one's. It's
// refused if it would keep a time that this window has dropped.
pub fn Window.coarsened(self, relative_error: F64, slot_width: Int, slot_count: Int) -> Window
    fails Refusal | histogram.Refusal {
  var coarse = Window.new(relative_error, slot_width, slot_count)
  if coarse.precision > @precision { fail histogram.Refusal.finer_precision }
  if slot_width % @slot_width != 0 { fail Refusal.not_a_multiple(slot_width) }

  coarse.move_to(@newest_start())
  if coarse.oldest_start() < @oldest_start() { fail Refusal.reaches_too_far_back }

  for entry in @slots_from(coarse.oldest_start() / @slot_width) {
    coarse.add(entry.value.coarsened(relative_error), entry.key * @slot_width)
  }

  coarse
}

// Records all of a histogram's samples at one time. It has to have this window's precision.
fn Window.add(edit self, samples: Histogram, time: Int) fails Refusal | histogram.Refusal {
  slot = @kept_slot(time)
  if samples.total == 0 { return }

  @total = @total.checked_add(samples.total) else fail histogram.Refusal.too_many_samples
  @slots.get_or_insert(slot, Histogram.empty(@precision)).merge(samples)
}

fn Window.slots_from(self, first: Slot) -> sorted.Iter<Slot, Histogram> {
  @slots.iter().at_least(first)
}
