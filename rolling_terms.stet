// The terms in which a window's claims are written. None of this runs.

part of rolling

// The samples in one slot.
internal spec fn Window.in_slot(self, slot: Int) -> Histogram {
  if 0 <= slot <= Int.max_value() and @slots.get(slot) is some(samples) {
    samples
  } else {
    Histogram.empty(@precision)
  }
}

// The number of samples in the chosen slots, in buckets that end at or below `limit`.
internal spec fn Window.through(self, is_chosen: fn(Int) -> Bool, limit: Int) -> Int {
  @slots.entries().sum(entry => if is_chosen(entry.key) { entry.value.through(limit) } else { 0 })
}

// The number of samples in the slots from `first` on.
internal spec fn Window.total_from(self, first: Int) -> Int {
  @slots.entries().sum(entry => if first <= entry.key { entry.value.total } else { 0 })
}

internal spec fn Window.keeps(self, slot: Int) -> Bool {
  slot >= 0 and @newest - @slot_count < slot <= @newest
}

// What's true of every stored slot: it's kept, has the window's precision and isn't empty.
spec fn Window.can_store(self, entry: Entry) -> Bool {
  @keeps(entry.key) and entry.value.precision == @precision and entry.value.total > 0
}

// Whether this is one of the stored slots, with just its samples.
spec fn Window.stores(self, entry: Entry) -> Bool {
  @can_store(entry) and identical(entry.value, @in_slot(entry.key))
}

// Whether a time is in a slot that's kept.
internal spec fn Window.covers(self, time: Int) -> Bool { time >= 0 and @keeps(time / @slot_width) }

internal spec fn Window.has_settings_of(self, other: Window) -> Bool {
  @precision == other.precision
    and @slot_width == other.slot_width
    and @slot_count == other.slot_count
}

// Whether `other` can be lined up with this window, to be merged or subtracted.
internal spec fn Window.fits(self, other: Window) -> Bool {
  @has_settings_of(other) and other.newest <= @newest
}

// Whether each slot that's kept has at least the samples here that it has in `other`.
internal spec fn Window.has_all(self, other: Window) -> Bool {
  every slot: Slot {
    if @keeps(slot) { has_all(@in_slot(slot), other.in_slot(slot)) }
  }
}

// Whether each slot that's kept has the samples of the `factor` slots of `fine` that it covers,
// apart from those in `rest`, which are still to be added.
spec fn Window.is_filled_from(self, fine: Window, factor: Positive, rest: [Entry]) -> Bool {
  every slot: Slot {
    every edge: Bits {
      if @keeps(slot) and grid.is_edge(edge, @precision) {
        @in_slot(slot).through(edge)
            + rest.sum(each => if each.key / factor == slot { each.value.through(edge) } else { 0 })
          == fine.through(each => each / factor == slot, edge)
      }
    }
  }
}

// Whether a loop over slots, which has these still to visit, has passed this one.
spec fn is_done(slot: Int, rest: [Entry]) -> Bool {
  every entry in rest { entry.key != slot }
}
