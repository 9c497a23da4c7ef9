// A rolling window of recent samples. It splits time into slots of equal width, and has a histogram
// for each recent slot that has samples.
//
// Times are whole numbers from 0 up, in the caller's unit, and no clock is read. Slot k runs from
// k * slot_width up to the start of the next, so every machine has the same slots.
//
// This file makes a window, moves it and records in it. Its other calls are in the parts below.

pub module

part rolling_merging, rolling_summaries, rolling_sending
part rolling_slots, rolling_terms, proofs/rolling

// A sorted map panics at 2^48 entries, which is more than memory holds, so this can't say `must not
// panic`. This module has no `panic` of its own.
must only panic explicitly

import bytes { Bytes }
import json { Json }
import sorted { SortedMap }
import ./grid { Bits, Precision }
import ./histogram { Count, Histogram, has_all, is_sum }

pub type Positive = Int where it >= 1

// A slot's number. The last slot's end may not fit in an Int, so the code never works out an end.
internal type Slot = Int where it >= 0

type Entry = sorted.Entry<Slot, Histogram>

pub type Window {
  internal readonly precision: Precision,
  pub readonly slot_width: Positive,
  pub readonly slot_count: Positive,
  internal readonly newest: Slot = 0,
  slots: SortedMap<Slot, Histogram> = SortedMap.new(),  // An empty slot has no entry.
  pub readonly total: Count = 0,
  room: Size = 0,  // The most entries that `slots` is known to have had since it was built.
}
  claim @slots.is_valid()
  claim @newest * @slot_width <= Int.max_value()
  // This is `can_store`, written out. A user's record of a saved window copies these claims, so
  // rewording one would make them accept it again.
  claim every entry in @slots.entries() {
    @newest - @slot_count < entry.key <= @newest
      and entry.value.precision == @precision
      and entry.value.total > 0
  }

  claim @total == @slots.entries().sum(entry => entry.value.total)

// Two windows are equal if they have the same settings, the same newest slot, and the same counts
// in every slot.
pub Window is Equal {
  fn equals(self, other: Window) -> Bool {
    claim result
      == (@has_settings_of(other) and @newest == other.newest and every slot: Slot {
        if @keeps(slot) { @in_slot(slot) == other.in_slot(slot) }
      })

    @precision == other.precision
      and @slot_width == other.slot_width
      and @slot_count == other.slot_count
      and @newest == other.newest
      and @is_matched_by(other)
      and other.is_matched_by(self)
  }
}

// Whether each slot that has samples here has just the same ones in `other`.
fn Window.is_matched_by(self, other: Window) -> Bool {
  claim result == every slot: Slot {
    if @in_slot(slot).total > 0 { @in_slot(slot) == other.in_slot(slot) }
  }

  for entry in @slots_from(0) {
    invariant every each in _rest.entries() { @stores(each) }
    invariant every slot: Slot {
      if @in_slot(slot).total > 0 and is_done(slot, _rest.entries()) {
        @in_slot(slot) == other.in_slot(slot)
      }
    }

    if not (other.slots.get(entry.key) is some(theirs) and entry.value == theirs) { return false }
  }

  true
}

// Why a window refused a call. For what a histogram would refuse too, such as a sample that's NaN,
// it fails with a `histogram.Refusal`. A call that's refused changes nothing.
pub type Refusal =
  | invalid_slot_width(Int)
  | invalid_slot_count(Int)
  | too_old(Int)
  | too_new(Int)
  | not_a_slot_start(Int)
  | backwards_span
  | different_slots
  | later_window
  | not_a_multiple(Int)
  | reaches_too_far_back

pub Refusal is Shown {
  fn text(self) -> Text {
    match self {
      :invalid_slot_width(width) => "a slot's width has to be at least 1, but got {width}"
      :invalid_slot_count(count) => "a window has to have at least 1 slot, but got {count}"
      :too_old(time) => "time {time} is before the window's oldest slot"
      :too_new(time) => "time {time} is after the window's newest slot"
      :not_a_slot_start(time) => "a span has to begin and end where a slot starts, but got {time}"
      :backwards_span => "a span can't end before it begins"
      :different_slots => "the windows differ in the width or the number of their slots"
      :later_window => "the other window has moved further than this one"
      :not_a_multiple(width) =>
        "a coarser width has to be a whole multiple of the window's, but got {width}"
      :reaches_too_far_back => "the coarser window would keep times that this one has dropped"
    }
  }
}

// Makes an empty window, whose newest slot starts at time 0.
pub fn Window.new(relative_error: F64, slot_width: Int, slot_count: Int) -> Window
    fails Refusal | histogram.Refusal {
  claim succeeds == (0.0 <= relative_error < 1.0 and slot_width >= 1 and slot_count >= 1)
  claim if succeeds {
    grid.precision_for(relative_error) == result.precision
      and result.slot_width == slot_width
      and result.slot_count == slot_count
      and result.newest == 0
      and result.total == 0
      and every slot: Slot { result.in_slot(slot).total == 0 }
  }

  precision = Histogram.new(relative_error).precision
  if slot_width < 1 { fail Refusal.invalid_slot_width(slot_width) }
  if slot_count < 1 { fail Refusal.invalid_slot_count(slot_count) }

  Window { precision, slot_width, slot_count }
}

// The error that this window keeps to, which is rounded down as a histogram's is.
pub fn Window.relative_error(self) -> F64 {
  claim grid.precision_for(result) == @precision

  grid.relative_error(@precision)
}

// When the oldest slot that's kept starts. That's never before time 0.
pub fn Window.oldest_start(self) -> Int { @oldest() * @slot_width }

// When the newest slot starts.
pub fn Window.newest_start(self) -> Int { @newest * @slot_width }

internal fn Window.oldest(self) -> Slot { max(@newest - (@slot_count - 1), 0) }

// If this time is in a later slot, makes that the newest, and drops the slots that are then too
// old. Any other time changes nothing. A move can't be undone, so move only by your own clock, and
// never to a report's time.
pub fn Window.move_to(edit self, time: Int) {
  claim @has_settings_of(old self)
  claim if time < (old @newest + 1) * @slot_width {
    identical(self, old self)
  } else {
    @newest * @slot_width <= time < (@newest + 1) * @slot_width
  }

  claim @newest == max(old @newest, time / @slot_width)
  claim every slot: Slot {
    if @keeps(slot) { identical(@in_slot(slot), (old self).in_slot(slot)) }
  }

  newest = time / @slot_width
  if newest <= @newest { return }

  @room = max(@room, @slots.size)
  while @slots.first() is some(first) and first.key <= newest - @slot_count {
    invariant @slots.is_valid() and @total == @slots.entries().sum(entry => entry.value.total)
    invariant every entry in @slots.entries() { (old self).can_store(entry) }
    invariant every slot: Slot {
      if slot > newest - @slot_count { identical(@slots.get(slot), (old @slots).get(slot)) }
    }

    decreases @slots.size

    prove first.value.total <= @total by {
      sum_without(@slots.entries(), 0, entry => entry.value.total)
    }

    dropped = @slots.pop_first() else never
    @total -= dropped.value.total
  }

  @newest = newest
  @give_back_room()
}

// Records a sample in the slot that its time is in, which has to be one that's kept. This never
// moves the window.
pub fn Window.record(edit self, value: F64, time: Int, times: Count = 1)
    fails Refusal | histogram.Refusal {
  claim succeeds
    == (@covers(time) and 0.0 <= value <= F64.max_value() and old @total + times <= Int.max_value())
  claim if fails { identical(self, old self) }
  claim @has_settings_of(old self) and @newest == old @newest
  claim every slot: Slot {
    if slot != time / @slot_width { identical(@in_slot(slot), (old self).in_slot(slot)) }
  }

  claim if succeeds {
    every edge: Bits {
      if grid.is_edge(edge, @precision) {
        @in_slot(time / @slot_width).through(edge)
          == (old self).in_slot(time / @slot_width).through(edge)
            + if value <= grid.value_of(edge) { times } else { 0 }
      }
    }
  }

  slot = @kept_slot(time)

  // The slot's histogram would refuse this too, but by then an empty slot would have been added.
  if not (0.0 <= value <= F64.max_value()) { fail histogram.Refusal.invalid_sample(value) }
  if times == 0 { return }

  @total = @total.checked_add(times) else fail histogram.Refusal.too_many_samples
  @slots.get_or_insert(slot, Histogram.empty(@precision)).record(value, times)
}

// Returns the slot that a time is in, and fails unless it's kept.
fn Window.kept_slot(self, time: Int) -> Slot fails Refusal {
  claim succeeds == @covers(time)
  claim if succeeds { result == time / @slot_width and @keeps(result) }

  if time < @oldest_start() { fail :too_old(time) }
  slot = time / @slot_width
  if slot > @newest { fail :too_new(time) }
  slot
}
