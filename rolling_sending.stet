// How a window is written as JSON or bytes, so that it can be merged on another machine.

part of rolling

// The slots that have samples are written oldest first.
pub data Written {
  relative_error: F64,
  slot_width: Int,
  slot_count: Int,
  newest_start: Int,
  slots: List<WrittenSlot>,
}

// A slot's buckets are written as a histogram's are.
pub data WrittenSlot { start: Int, buckets: List<(F64, Count)> }

pub Window is Json, Bytes

pub Window is StandIn {
  rejection = "must have a window's settings, and slots that fit them"

  fn stand_in(self) -> Written {
    var slots = List<WrittenSlot>()
    for entry in @slots_from(0) {
      invariant every each in _rest.entries() { each.key <= @newest }

      slots.push(WrittenSlot {
        start: entry.key * @slot_width,
        buckets: entry.value.stand_in().buckets,
      })
    }

    Written {
      relative_error: @relative_error(),
      slot_width: @slot_width,
      slot_count: @slot_count,
      newest_start: @newest_start(),
      slots,
    }
  }

  // This makes the window by its own calls, so it can't return one that they couldn't make.
  fn from_stand_in(take written: Written) -> Window? {
    relative_error = written.relative_error
    var window = Window.new(relative_error, written.slot_width, written.slot_count) catch _ {
      return none
    }

    window.move_to(written.newest_start)
    if window.relative_error() != relative_error { return none }
    if window.newest_start() != written.newest_start { return none }

    for slot in written.slots {
      if slot.start % window.slot_width != 0 { return none }
      samples =
        try Histogram.from_stand_in(histogram.Written { relative_error, buckets: slot.buckets })
      window.add_to(window.kept_slot(slot.start), samples) catch _ { return none }
    }

    window
  }
}
