// A rolling window of recent samples. It splits time into slots of equal width, and has a histogram
// for each recent slot that has samples.
//
// Times are whole numbers from 0 up, in the caller's unit, and no clock is read. Slot k runs from
// k * slot_width up to the start of the next, so every machine has the same slots.

pub module

part rolling_sending, proofs/rolling

// A sorted map panics at 2^48 entries, which is more than memory holds, so this can't say `must not
// panic`. This module has no `panic` of its own.
must only panic explicitly

import bytes { Bytes }
import json { Json }
import sorted { SortedMap }
import ./grid { Bits, Precision }
import ./histogram { Count, Histogram }

pub type Positive = Int where it >= 1

// A slot's number. The last slot's end may not fit in an Int, so the code never works out an end.
internal type Slot = Int where it >= 0

type Entry = sorted.Entry<Slot, Histogram>

pub type Window {
  internal readonly precision: Precision,
  pub readonly slot_width: Positive,
  pub readonly slot_count: Positive,
  internal readonly newest: Slot = 0,
  slots: SortedMap<Slot, Histogram> = SortedMap.new(),  // An empty slot has no entry.
  pub readonly total: Count = 0,
  room: Size = 0,  // The most entries that `slots` is known to have had since it was built.
}
  claim @slots.is_valid()
  claim @newest * @slot_width <= Int.max_value()
  claim every entry in @slots.entries() {
    @newest - @slot_count < entry.key <= @newest
      and entry.value.precision == @precision
      and entry.value.total > 0
  }

  claim @total == @slots.entries().sum(entry => entry.value.total)

// Two windows are equal if they have the same settings, the same newest slot, and the same counts
// in every slot.
pub Window is Equal {
  fn equals(self, other: Window) -> Bool {
    claim result
      == (@has_settings_of(other) and @newest == other.newest and every slot: Slot {
        if @keeps(slot) { @in_slot(slot) == other.in_slot(slot) }
      })

    @precision == other.precision
      and @slot_width == other.slot_width
      and @slot_count == other.slot_count
      and @newest == other.newest
      and @is_matched_by(other)
      and other.is_matched_by(self)
  }
}

// Whether each slot that has samples here has just the same ones in `other`.
fn Window.is_matched_by(self, other: Window) -> Bool {
  claim result == every slot: Slot {
    if @in_slot(slot).total > 0 { @in_slot(slot) == other.in_slot(slot) }
  }

  for entry in @slots_from(0) {
    invariant every each in _rest.entries() {
      identical(each.value, @in_slot(each.key)) and each.value.total > 0
    }

    invariant every slot: Slot {
      if @in_slot(slot).total > 0 and is_done(slot, _rest.entries()) {
        @in_slot(slot) == other.in_slot(slot)
      }
    }

    if not (other.slots.get(entry.key) is some(theirs) and entry.value == theirs) { return false }
  }

  true
}

// Why a window refused a call. For what a histogram would refuse too, such as a sample that's NaN,
// it fails with a `histogram.Refusal`. A call that's refused changes nothing.
pub type Refusal =
  | invalid_slot_width(Int)
  | invalid_slot_count(Int)
  | too_old(Int)
  | too_new(Int)
  | not_a_slot_start(Int)
  | backwards_span
  | different_slots
  | later_window
  | not_a_multiple(Int)
  | reaches_too_far_back

pub Refusal is Shown {
  fn text(self) -> Text {
    match self {
      :invalid_slot_width(width) => "a slot's width has to be at least 1, but got {width}"
      :invalid_slot_count(count) => "a window has to have at least 1 slot, but got {count}"
      :too_old(time) => "time {time} is before the window's oldest slot"
      :too_new(time) => "time {time} is after the window's newest slot"
      :not_a_slot_start(time) => "a span has to begin and end where a slot starts, but got {time}"
      :backwards_span => "a span can't end before it begins"
      :different_slots => "the windows differ in the width or the number of their slots"
      :later_window => "the other window has moved further than this one"
      :not_a_multiple(width) =>
        "a coarser width has to be a whole multiple of the window's, but got {width}"
      :reaches_too_far_back => "the coarser window would keep times that this one has dropped"
    }
  }
}

// Makes an empty window, whose newest slot starts at time 0.
pub fn Window.new(relative_error: F64, slot_width: Int, slot_count: Int) -> Window
    fails Refusal | histogram.Refusal {
  claim succeeds == (0.0 <= relative_error < 1.0 and slot_width >= 1 and slot_count >= 1)
  claim if succeeds {
    grid.precision_for(relative_error) == result.precision
      and result.slot_width == slot_width
      and result.slot_count == slot_count
      and result.newest == 0
      and result.total == 0
      and every slot: Slot { result.in_slot(slot).total == 0 }
  }

  precision = Histogram.new(relative_error).precision
  if slot_width < 1 { fail Refusal.invalid_slot_width(slot_width) }
  if slot_count < 1 { fail Refusal.invalid_slot_count(slot_count) }

  Window { precision, slot_width, slot_count }
}

// The error that this window keeps to, which is rounded down as a histogram's is.
pub fn Window.relative_error(self) -> F64 {
  claim grid.precision_for(result) == @precision

  grid.relative_error(@precision)
}

// When the oldest slot that's kept starts. That's never before time 0.
pub fn Window.oldest_start(self) -> Int { @oldest() * @slot_width }

// When the newest slot starts.
pub fn Window.newest_start(self) -> Int { @newest * @slot_width }

internal fn Window.oldest(self) -> Slot { max(@newest - (@slot_count - 1), 0) }

// If this time is in a later slot, makes that the newest, and drops the slots that are then too
// old. Any other time changes nothing. A move can't be undone, so move only by your own clock, and
// never to a report's time.
pub fn Window.move_to(edit self, time: Int) {
  claim @has_settings_of(old self)
  claim if time < (old @newest + 1) * @slot_width {
    identical(self, old self)
  } else {
    @newest * @slot_width <= time < (@newest + 1) * @slot_width
  }

  claim @newest == max(old @newest, time / @slot_width)
  claim every slot: Slot {
    if @keeps(slot) { identical(@in_slot(slot), (old self).in_slot(slot)) }
  }

  newest = time / @slot_width
  if newest <= @newest { return }

  @room = max(@room, @slots.size)
  while @slots.first() is some(first) and first.key <= newest - @slot_count {
    invariant @slots.is_valid() and @total == @slots.entries().sum(entry => entry.value.total)
    invariant every entry in @slots.entries() {
      @newest - @slot_count < entry.key <= @newest
        and entry.value.precision == @precision
        and entry.value.total > 0
    }

    invariant every slot: Slot {
      if slot > newest - @slot_count { identical(@slots.get(slot), (old @slots).get(slot)) }
    }

    decreases @slots.size

    prove first.value.total <= @total by {
      sum_without(@slots.entries(), 0, entry => entry.value.total)
    }

    dropped = @slots.pop_first() else never
    @total -= dropped.value.total
  }

  @newest = newest
  @give_back_room()
}

// Records a sample in the slot that its time is in, which has to be one that's kept. This never
// moves the window.
pub fn Window.record(edit self, value: F64, time: Int, times: Count = 1)
    fails Refusal | histogram.Refusal {
  claim succeeds
    == (@covers(time) and 0.0 <= value <= F64.max_value() and old @total + times <= Int.max_value())
  claim if fails { identical(self, old self) }
  claim @has_settings_of(old self) and @newest == old @newest
  claim every slot: Slot {
    if slot != time / @slot_width { identical(@in_slot(slot), (old self).in_slot(slot)) }
  }

  claim if succeeds {
    every edge: Bits {
      if grid.is_edge(edge, @precision) {
        @in_slot(time / @slot_width).through(edge)
          == (old self).in_slot(time / @slot_width).through(edge)
            + if value <= grid.value_of(edge) { times } else { 0 }
      }
    }
  }

  slot = @kept_slot(time)

  // The slot's histogram would refuse this too, but by then an empty slot would have been added.
  if not (0.0 <= value <= F64.max_value()) { fail histogram.Refusal.invalid_sample(value) }
  if times == 0 { return }

  @total = @total.checked_add(times) else fail histogram.Refusal.too_many_samples
  @slots.get_or_insert(slot, Histogram.empty(@precision)).record(value, times)
}

// Returns the slot that a time is in, and fails unless it's kept.
fn Window.kept_slot(self, time: Int) -> Slot fails Refusal {
  claim succeeds == @covers(time)
  claim if succeeds { result == time / @slot_width and @keeps(result) }

  if time < @oldest_start() { fail :too_old(time) }
  slot = time / @slot_width
  if slot > @newest { fail :too_new(time) }
  slot
}

// Returns the histogram of all the samples that are kept.
pub fn Window.histogram(self) -> Histogram {
  claim result.precision == @precision and result.total == @total
  claim every limit: Bits { result.through(limit) == @through(_ => true, limit) }

  @merged(@slots.iter())
}

// Returns the histogram of the samples from one time up to, but not including, another. Each has to
// be the start of a slot. Slots after the newest count as empty.
pub fn Window.span(self, from: Int, to: Int) -> Histogram fails Refusal {
  claim succeeds
    == (from % @slot_width == 0 and to % @slot_width == 0 and @oldest_start() <= from <= to)
  claim if succeeds {
    result.precision == @precision and every limit: Bits {
      result.through(limit)
        == @through(slot => from / @slot_width <= slot < to / @slot_width, limit)
    }
  }

  if from % @slot_width != 0 { fail :not_a_slot_start(from) }
  if to % @slot_width != 0 { fail :not_a_slot_start(to) }
  if to < from { fail :backwards_span }
  if from < @oldest_start() { fail :too_old(from) }

  first = from / @slot_width
  end = to / @slot_width
  later = @slots_from(first)
  proof sums_split(@slots.entries(), first)
  proof sums_split(later.entries(), end)
  prove every limit: Bits {
    sorted.entries_below(later.entries(), end).sum(entry => entry.value.through(limit))
      == @through(slot => first <= slot < end, limit)
  } by {
    middle_sum(
      @slots.entries(),
      sorted.entries_below(@slots.entries(), first),
      sorted.entries_below(later.entries(), end),
      sorted.entries_from(later.entries(), end),
      first,
      end,
      limit,
    )
  }

  @merged(later.less_than(end))
}

fn Window.merged(self, slots: sorted.Iter<Slot, Histogram>) -> Histogram {
  proved require slots.is_valid(), not slots.is_reversed()
  proved require slots.entries().sum(entry => entry.value.total) <= @total
  proved require every entry in slots.entries() { entry.value.precision == @precision }
  claim result.precision == @precision
  claim result.total == slots.entries().sum(entry => entry.value.total)
  claim every limit: Bits {
    result.through(limit) == slots.entries().sum(entry => entry.value.through(limit))
  }

  var all = Histogram.empty(@precision)
  for entry in slots {
    invariant all.precision == @precision
    invariant every each in _rest.entries() { each.value.precision == @precision }
    invariant all.total + _rest.entries().sum(each => each.value.total)
      == slots.entries().sum(each => each.value.total)
    invariant every limit: Bits {
      all.through(limit) + _rest.entries().sum(each => each.value.through(limit))
        == slots.entries().sum(each => each.value.through(limit))
    }

    spec before = all
    all.merge(entry.value) catch _ { never }
    proof histogram.all_counts_add_up(all, before, entry.value)
  }

  all
}

// Adds the samples of `other`, slot by slot, leaving out its slots that are too old for this
// window. It has to have the same settings, and can't have moved further.
pub fn Window.merge(edit self, other: Window) fails Refusal | histogram.Refusal {
  claim succeeds == (@fits(other) and old @total + other.total_from(@oldest()) <= Int.max_value())
  claim if fails { identical(self, old self) }
  claim @has_settings_of(old self) and @newest == old @newest
  claim if succeeds {
    every slot: Slot {
      if @keeps(slot) {
        is_sum(@in_slot(slot), (old self).in_slot(slot), other.in_slot(slot))
      }
    }
  }

  @check_can_merge(other, subtracted: 0)

  for entry in other.slots_from(@oldest()) {
    invariant every each in _rest.entries() {
      @keeps(each.key)
        and identical(each.value, other.in_slot(each.key))
        and each.value.precision == @precision
        and each.value.total > 0
    }

    invariant @total + _rest.entries().sum(each => each.value.total) <= Int.max_value()
    invariant every slot: Slot {
      if @keeps(slot) and is_done(slot, _rest.entries()) {
        is_sum(@in_slot(slot), (old self).in_slot(slot), other.in_slot(slot))
      } else {
        identical(@in_slot(slot), (old self).in_slot(slot))
      }
    }

    @add_to(entry.key, entry.value)
  }
}

// Fails unless `other` can be merged, once this many samples have been subtracted.
fn Window.check_can_merge(self, other: Window, subtracted: Count)
    fails Refusal | histogram.Refusal {
  claim succeeds
    == (@fits(other) and @total - subtracted + other.total_from(@oldest()) <= Int.max_value())

  @check_fits(other)
  if total_of(other.slots_from(@oldest())) - subtracted > Int.max_value() - @total {
    fail histogram.Refusal.too_many_samples
  }
}

fn total_of(slots: sorted.Iter<Slot, Histogram>) -> Count {
  proved require slots.is_valid(), not slots.is_reversed()
  proved require slots.entries().sum(entry => entry.value.total) <= Int.max_value()
  claim result == slots.entries().sum(entry => entry.value.total)

  var total = 0
  for entry in slots {
    invariant total >= 0
      and total + _rest.entries().sum(each => each.value.total)
        == slots.entries().sum(each => each.value.total)

    total += entry.value.total
  }

  total
}

// Adds samples to one slot. It makes no entry for none.
fn Window.add_to(edit self, slot: Slot, samples: Histogram) fails histogram.Refusal {
  proved require @keeps(slot), samples.precision == @precision
  claim succeeds == (old @total + samples.total <= Int.max_value())
  claim @has_settings_of(old self) and @newest == old @newest
  claim if succeeds {
    @total == old @total + samples.total
      and is_sum(@in_slot(slot), (old self).in_slot(slot), samples)
  }

  claim every other: Slot {
    if other != slot { identical(@in_slot(other), (old self).in_slot(other)) }
  }

  if samples.total == 0 { return }

  @total = @total.checked_add(samples.total) else fail :too_many_samples
  @slots.get_or_insert(slot, Histogram.empty(@precision)).merge(samples)
}

// Takes away what `merge` would add. It's refused if any bucket of a slot that's kept has fewer
// samples here than it has there.
pub fn Window.subtract(edit self, other: Window) fails Refusal | histogram.Refusal {
  claim succeeds == (@fits(other) and (old self).has_all(other))
  claim if fails { identical(self, old self) }
  claim @has_settings_of(old self) and @newest == old @newest
  claim if succeeds { @total == old @total - other.total_from(@oldest()) }
  claim if succeeds {
    every slot: Slot {
      if @keeps(slot) {
        is_sum((old self).in_slot(slot), @in_slot(slot), other.in_slot(slot))
      }
    }
  }

  // Every slot is checked before any is changed.
  @check_can_subtract(other)

  for entry in other.slots_from(@oldest()) {
    invariant @has_settings_of(old self) and @newest == old @newest
    invariant is_rising(_rest.entries())
    invariant every each in _rest.entries() {
      @keeps(each.key)
        and identical(each.value, other.in_slot(each.key))
        and each.value.precision == @precision
        and each.value.total > 0
    }

    invariant @total - _rest.entries().sum(each => each.value.total)
      == old @total - other.total_from(@oldest())
    invariant every slot: Slot {
      if @keeps(slot) and is_done(slot, _rest.entries()) {
        is_sum((old self).in_slot(slot), @in_slot(slot), other.in_slot(slot))
      } else {
        identical(@in_slot(slot), (old self).in_slot(slot))
      }
    }

    @take_from(entry.key, entry.value)
  }

  @give_back_room()
}

// Fails unless `other` can be subtracted.
fn Window.check_can_subtract(self, other: Window) fails Refusal | histogram.Refusal {
  claim succeeds == (@fits(other) and @has_all(other))

  @check_fits(other)
  if not other.slots_from(@oldest()).all((slot, samples) => @has_in(slot, samples)) {
    fail histogram.Refusal.negative_count
  }
}

// Whether these samples can be taken from one slot.
fn Window.has_in(self, slot: Slot, samples: Histogram) -> Bool {
  claim if samples.total > 0 { result == is_within(@in_slot(slot), samples) }

  @slots.get(slot) is some(held) and held.has_all(samples)
}

fn Window.take_from(edit self, slot: Slot, samples: Histogram) {
  proved require samples.precision == @precision, @has_in(slot, samples)
  claim @has_settings_of(old self) and @newest == old @newest
  claim @total == old @total - samples.total
  claim is_sum((old self).in_slot(slot), @in_slot(slot), samples)
  claim every other: Slot {
    if other != slot { identical(@in_slot(other), (old self).in_slot(other)) }
  }

  @room = max(@room, @slots.size)
  spec was = @slots
  edit held = @slots.get(slot) else never
  held.subtract(samples) catch _ { never }
  left = held.total
  prove @slots.is_valid()
  prove @slots.get(slot) is some(now)
    and now.total == left
    and is_sum((old self).in_slot(slot), now, samples)
  prove every other: Slot {
    if other != slot { identical(@slots.get(other), was.get(other)) }
  }

  prove @slots.entries().sum(entry => entry.value.total) == @total - samples.total
  if left == 0 { _ = @slots.remove(slot) }
  @total -= samples.total
}

// A sorted map keeps some of the room of the entries that it loses. Building it again visits all
// the rest, so that waits until more than half are gone.
fn Window.give_back_room(edit self) {
  claim @has_settings_of(old self) and @newest == old @newest and @total == old @total
  claim every slot: Slot { identical(@in_slot(slot), (old self).in_slot(slot)) }

  if @slots.size * 2 >= @room { return }

  var roomy = replace(edit @slots, SortedMap.new())
  while roomy.pop_first() is some(entry) {
    invariant @slots.is_valid() and roomy.is_valid()
    invariant every slot: Slot {
      identical((old @slots).get(slot), roomy.get(slot) else @slots.get(slot))
    }

    invariant every slot: Slot { not (roomy.has(slot) and @slots.has(slot)) }
    invariant @total
      == @slots.entries().sum(each => each.value.total)
        + roomy.entries().sum(each => each.value.total)
    decreases roomy.size

    _ = @slots.put(entry.key, entry.value)
  }

  @room = @slots.size
}

// Subtracts a machine's last report and merges its next, in one step. If either would be refused,
// this fails with the first refusal and changes nothing, so it can be tried again. `last` has to be
// the last report that was accepted, since a window can't tell whose samples are whose.
pub fn Window.replace(edit self, last: Window, next: Window) fails Refusal | histogram.Refusal {
  claim succeeds
    == (@fits(last)
      and (old self).has_all(last)
      and @fits(next)
      and old @total - last.total_from(@oldest()) + next.total_from(@oldest()) <= Int.max_value())
  claim if fails { identical(self, old self) }
  claim @has_settings_of(old self) and @newest == old @newest
  claim if succeeds {
    every slot: Slot {
      every edge: Bits {
        if @keeps(slot) {
          @in_slot(slot).count_in(edge)
            == (old self).in_slot(slot).count_in(edge)
              - last.in_slot(slot).count_in(edge)
              + next.in_slot(slot).count_in(edge)
        }
      }
    }
  }

  @check_can_subtract(last)
  @check_can_merge(next, subtracted: total_of(last.slots_from(@oldest())))

  @subtract(last) catch _ { never }
  @merge(next) catch _ { never }
}

// Fails unless `other` can be merged into this window, or subtracted from it, slot by slot.
fn Window.check_fits(self, other: Window) fails Refusal | histogram.Refusal {
  claim succeeds == @fits(other)

  if other.precision != @precision { fail histogram.Refusal.different_precisions }
  if other.slot_width != @slot_width or other.slot_count != @slot_count {
    fail Refusal.different_slots
  }

  if other.newest > @newest { fail Refusal.later_window }
}

// Returns the window that these settings would have given for the same moves and samples. The error
// can't be finer than this one's, and the width has to be a whole multiple of this one's. It's
// refused if it would keep a time that this window has dropped.
pub fn Window.coarsened(self, relative_error: F64, slot_width: Int, slot_count: Int) -> Window
    fails Refusal | histogram.Refusal {
  claim succeeds
    == (grid.precision_for(relative_error) is some(wanted)
      and wanted <= @precision
      and slot_width >= 1
      and slot_count >= 1
      and slot_width % @slot_width == 0
      and max(@newest_start() / slot_width - slot_count + 1, 0) * slot_width >= @oldest_start())
  claim if succeeds {
    grid.precision_for(relative_error) == result.precision
      and result.slot_width == slot_width
      and result.slot_count == slot_count
      and result.newest == @newest_start() / slot_width
  }

  claim if succeeds {
    every slot: Slot {
      every edge: Bits {
        if result.keeps(slot) and grid.is_edge(edge, result.precision) {
          result.in_slot(slot).through(edge)
            == @through(fine => fine / (slot_width / @slot_width) == slot, edge)
        }
      }
    }
  }

  var coarse = Window.new(relative_error, slot_width, slot_count)
  if coarse.precision > @precision { fail histogram.Refusal.finer_precision }
  if slot_width % @slot_width != 0 { fail Refusal.not_a_multiple(slot_width) }

  coarse.move_to(@newest_start())
  if coarse.oldest_start() < @oldest_start() { fail Refusal.reaches_too_far_back }

  factor: Positive = slot_width / @slot_width
  proof divisions_nest(@newest_start(), @slot_width, factor)
  prove coarse.newest == @newest / factor
  first = coarse.oldest() * factor
  spec empty = coarse
  proof @slots.is_ascending_when_valid()
  proof sums_split(@slots.entries(), first)
  prove every entry in sorted.entries_below(@slots.entries(), first) {
    not coarse.keeps(entry.key / factor)
  }

  prove every entry in sorted.entries_from(@slots.entries(), first) {
    coarse.keeps(entry.key / factor)
  }

  for entry in @slots_from(first) {
    invariant coarse.has_settings_of(empty) and coarse.newest == empty.newest
    invariant every each in _rest.entries() {
      empty.keeps(each.key / factor) and each.value.precision == @precision
    }

    invariant coarse.total + _rest.entries().sum(each => each.value.total) <= @total
    invariant every slot: Slot {
      every edge: Bits {
        if empty.keeps(slot) and grid.is_edge(edge, empty.precision) {
          coarse.in_slot(slot).through(edge)
              + _rest.entries()
                .sum(each => if each.key / factor == slot { each.value.through(edge) } else { 0 })
            == @through(fine => fine / factor == slot, edge)
        }
      }
    }

    slot = entry.key / factor
    samples = entry.value.coarsened(relative_error)
    spec before = coarse.in_slot(slot)
    coarse.add_to(slot, samples)
    proof histogram.all_counts_add_up(coarse.in_slot(slot), before, samples)
  }

  coarse
}

// The slots that have samples, from `first` on, oldest first.
fn Window.slots_from(self, first: Slot) -> sorted.Iter<Slot, Histogram> {
  claim result.is_valid() and not result.is_reversed() and is_rising(result.entries())
  claim every entry in result.entries() {
    entry.key >= first
      and @keeps(entry.key)
      and identical(entry.value, @in_slot(entry.key))
      and entry.value.precision == @precision
      and entry.value.total > 0
  }

  claim every slot: Slot {
    if slot >= first and is_done(slot, result.entries()) {
      identical(@in_slot(slot), Histogram.empty(@precision))
    }
  }

  claim result.entries().sum(entry => entry.value.total) == @total_from(first) <= @total
  claim identical(result.entries(), sorted.entries_from(@slots.entries(), first))

  proof @slots.is_ascending_when_valid()
  proof sums_split(@slots.entries(), first)
  @slots.iter().at_least(first)
}

// The samples in one slot.
internal spec fn Window.in_slot(self, slot: Int) -> Histogram {
  if 0 <= slot <= Int.max_value() and @slots.get(slot) is some(samples) {
    samples
  } else {
    Histogram.empty(@precision)
  }
}

// The number of samples in the chosen slots, in buckets that end at or below `limit`.
internal spec fn Window.through(self, is_chosen: fn(Int) -> Bool, limit: Int) -> Int {
  @slots.entries().sum(entry => if is_chosen(entry.key) { entry.value.through(limit) } else { 0 })
}

// The number of samples in the slots from `first` on.
internal spec fn Window.total_from(self, first: Int) -> Int {
  @slots.entries().sum(entry => if first <= entry.key { entry.value.total } else { 0 })
}

internal spec fn Window.keeps(self, slot: Int) -> Bool {
  slot >= 0 and @newest - @slot_count < slot <= @newest
}

// Whether a time is in a slot that's kept.
internal spec fn Window.covers(self, time: Int) -> Bool { time >= 0 and @keeps(time / @slot_width) }

internal spec fn Window.has_settings_of(self, other: Window) -> Bool {
  @precision == other.precision
    and @slot_width == other.slot_width
    and @slot_count == other.slot_count
}

// Whether `other` can be lined up with this window, to be merged or subtracted.
internal spec fn Window.fits(self, other: Window) -> Bool {
  @has_settings_of(other) and other.newest <= @newest
}

// Whether each slot that's kept has at least the samples here that it has in `other`.
internal spec fn Window.has_all(self, other: Window) -> Bool {
  every slot: Slot {
    if @keeps(slot) { is_within(@in_slot(slot), other.in_slot(slot)) }
  }
}

// Whether each bucket of `whole` has the samples that it has in `a` and in `b`.
internal spec fn is_sum(whole: Histogram, a: Histogram, b: Histogram) -> Bool {
  every edge: Bits { whole.count_in(edge) == a.count_in(edge) + b.count_in(edge) }
}

// Whether each bucket of `whole` has at least the samples that it has in `part`.
internal spec fn is_within(whole: Histogram, part: Histogram) -> Bool {
  every edge: Bits { part.count_in(edge) <= whole.count_in(edge) }
}

// Whether a loop over slots, which has these still to visit, has passed this one.
spec fn is_done(slot: Int, rest: [Entry]) -> Bool {
  every entry in rest { entry.key != slot }
}
