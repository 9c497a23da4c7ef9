// How a window is written as JSON or bytes, so that it can be merged on another machine.

part of rolling

// The slots that have samples are written oldest first.
pub data Written {
  relative_error: F64,
  slot_width: Int,
  slot_count: Int,
  newest_start: Int,
  slots: List<WrittenSlot>,
}

// A slot's buckets are written as a histogram's are.
pub data WrittenSlot { start: Int, buckets: List<(F64, Count)> }

pub Window is Json, Bytes

pub Window is StandIn {
  rejection = "must have a window's settings, and slots that fit them"

  fn stand_in(self) -> Written {
    claim is_readable(result) and describes(result, self)

    relative_error = @relative_error()
    var slots = List<WrittenSlot>()
    for entry in @slots_from(0) {
      invariant every each in _rest.entries() { @stores(each) }
      invariant every slot in slots {
        slot.start % @slot_width == 0 and @covers(slot.start) and slot.is_readable(relative_error)
      }

      invariant total_in(slots) + _rest.entries().sum(each => each.value.total) <= @total
      invariant every slot: Slot {
        every edge: Bits {
          if grid.is_edge(edge, @precision) {
            listed_through(slots, @slot_width, slot, edge)
              == if is_done(slot, _rest.entries()) { @in_slot(slot).through(edge) } else { 0 }
          }
        }
      }

      start = entry.key * @slot_width
      buckets = entry.value.stand_in().buckets
      prove start % @slot_width == 0 and start / @slot_width == entry.key
      proof listed_total(buckets, relative_error, entry.value)
      slots.push(WrittenSlot { start, buckets })
    }

    Written {
      relative_error,
      slot_width: @slot_width,
      slot_count: @slot_count,
      newest_start: @newest_start(),
      slots,
    }
  }

  // This makes the window by its own calls, so it can't return one that they couldn't make.
  fn from_stand_in(take written: Written) -> Window? {
    claim (result is not none) == is_readable(written)
    claim if result is some(window) { describes(written, window) }

    relative_error = written.relative_error
    var window = Window.new(relative_error, written.slot_width, written.slot_count) catch _ {
      return none
    }

    window.move_to(written.newest_start)
    if window.relative_error() != relative_error { return none }
    if window.newest_start() != written.newest_start { return none }

    for at, slot in written.slots {
      invariant window.total == total_in(written.slots[..at])
      invariant lists(written.slots[..at], window)
      invariant every each in written.slots[..at] {
        each.start % window.slot_width == 0
          and window.covers(each.start)
          and each.is_readable(relative_error)
      }

      if slot.start % window.slot_width != 0 { return none }
      kept = window.kept_slot(slot.start) catch _ { return none }
      samples =
        try Histogram.from_stand_in(histogram.Written { relative_error, buckets: slot.buckets })
      proof listed_total(slot.buckets, relative_error, samples)
      spec before = window.in_slot(kept)
      window.add_to(kept, samples) catch _ { return none }
      proof histogram.all_counts_add_up(window.in_slot(kept), before, samples)
    }

    window
  }
}

// Whether this has a window's settings, slots that such a window keeps, buckets that a histogram
// would write, and a total that fits.
spec fn is_readable(written: Written) -> Bool {
  width = written.slot_width
  grid.precision_for(written.relative_error) is some(precision)
    and grid.relative_error(precision) == written.relative_error
    and width >= 1
    and written.slot_count >= 1
    and written.newest_start >= 0
    and written.newest_start % width == 0
    and total_in(written.slots) <= Int.max_value()
    and every slot in written.slots {
      slot.start >= 0
        and slot.start % width == 0
        and written.newest_start / width - written.slot_count
          < slot.start / width
          <= written.newest_start / width
        and slot.is_readable(written.relative_error)
    }
}

spec fn WrittenSlot.is_readable(self, relative_error: F64) -> Bool {
  histogram.is_readable(histogram.Written { relative_error, buckets: @buckets })
}

spec fn total_in(slots: [WrittenSlot]) -> Int {
  slots.sum(slot => slot.buckets.sum(bucket => bucket.1))
}

// Whether this has a window's settings, newest slot and counts.
spec fn describes(written: Written, window: Window) -> Bool {
  written.relative_error == window.relative_error()
    and written.slot_width == window.slot_width
    and written.slot_count == window.slot_count
    and written.newest_start == window.newest_start()
    and lists(written.slots, window)
}

// Whether these are a window's counts. They may be in any order, and a slot that's listed more than
// once is added up.
spec fn lists(slots: [WrittenSlot], window: Window) -> Bool {
  every slot: Slot {
    every edge: Bits {
      if grid.is_edge(edge, window.precision) {
        window.in_slot(slot).through(edge) == listed_through(slots, window.slot_width, slot, edge)
      }
    }
  }
}

spec fn listed_through(slots: [WrittenSlot], width: Positive, slot: Int, edge: Bits) -> Int {
  slots.sum(listed => if listed.start / width == slot {
    listed.buckets.sum(bucket => if bucket.0 <= grid.value_of(edge) { bucket.1 } else { 0 })
  } else {
    0
  })
}
