// Merging, subtracting and replacing other windows. Each call checks every slot before it changes
// any, so that a refusal changes nothing.

part of rolling

// Adds the samples of `other`, slot by slot, leaving out its slots that are too old for this
// window. It has to have the same settings, and can't have moved further.
pub fn Window.merge(edit self, other: Window) fails Refusal | histogram.Refusal {
  claim succeeds == (@fits(other) and old @total + other.total_from(@oldest()) <= Int.max_value())
  claim if fails { identical(self, old self) }
  claim @has_settings_of(old self) and @newest == old @newest
  claim if succeeds {
    every slot: Slot {
      if @keeps(slot) {
        is_sum(@in_slot(slot), (old self).in_slot(slot), other.in_slot(slot))
      }
    }
  }

  @check_fits(other)
  @check_total_can_grow(@total_kept_of(other))

  for entry in other.slots_from(@oldest()) {
    invariant every each in _rest.entries() { other.stores(each) and @can_store(each) }
    invariant @total + _rest.entries().sum(each => each.value.total) <= Int.max_value()
    invariant every slot: Slot {
      if @keeps(slot) and is_done(slot, _rest.entries()) {
        is_sum(@in_slot(slot), (old self).in_slot(slot), other.in_slot(slot))
      } else {
        identical(@in_slot(slot), (old self).in_slot(slot))
      }
    }

    @add_to(entry.key, entry.value)
  }
}

// Takes away what `merge` would add. It's refused if any bucket of a slot that's kept has fewer
// samples here than it has there.
pub fn Window.subtract(edit self, other: Window) fails Refusal | histogram.Refusal {
  claim succeeds == (@fits(other) and (old self).has_all(other))
  claim if fails { identical(self, old self) }
  claim @has_settings_of(old self) and @newest == old @newest
  claim if succeeds { @total == old @total - other.total_from(@oldest()) }
  claim if succeeds {
    every slot: Slot {
      if @keeps(slot) {
        is_sum((old self).in_slot(slot), @in_slot(slot), other.in_slot(slot))
      }
    }
  }

  @check_can_subtract(other)

  for entry in other.slots_from(@oldest()) {
    invariant @has_settings_of(old self) and @newest == old @newest
    invariant every each in _rest.entries() { other.stores(each) and @can_store(each) }
    invariant @total - _rest.entries().sum(each => each.value.total)
      == old @total - other.total_from(@oldest())
    invariant every slot: Slot {
      if @keeps(slot) and is_done(slot, _rest.entries()) {
        is_sum((old self).in_slot(slot), @in_slot(slot), other.in_slot(slot))
      } else {
        identical(@in_slot(slot), (old self).in_slot(slot))
      }
    }

    @take_from(entry.key, entry.value)
  }

  @give_back_room()
}

// Subtracts a machine's last report and merges its next, in one step. If either would be refused,
// this fails with the first refusal and changes nothing, so it can be tried again. `last` has to be
// the last report that was accepted, since a window can't tell whose samples are whose.
pub fn Window.replace(edit self, last: Window, next: Window) fails Refusal | histogram.Refusal {
  claim succeeds
    == (@fits(last)
      and (old self).has_all(last)
      and @fits(next)
      and old @total - last.total_from(@oldest()) + next.total_from(@oldest()) <= Int.max_value())
  claim if fails { identical(self, old self) }
  claim @has_settings_of(old self) and @newest == old @newest
  claim if succeeds {
    every slot: Slot {
      every edge: Bits {
        if @keeps(slot) {
          @in_slot(slot).count_in(edge)
            == (old self).in_slot(slot).count_in(edge)
              - last.in_slot(slot).count_in(edge)
              + next.in_slot(slot).count_in(edge)
        }
      }
    }
  }

  @check_can_subtract(last)
  @check_fits(next)
  @check_total_can_grow(@total_kept_of(next) - @total_kept_of(last))

  @subtract(last) catch _ { never }
  @merge(next) catch _ { never }
}

// Fails unless `other` can be merged into this window, or subtracted from it, slot by slot.
fn Window.check_fits(self, other: Window) fails Refusal | histogram.Refusal {
  claim succeeds == @fits(other)

  if other.precision != @precision { fail histogram.Refusal.different_precisions }
  if other.slot_width != @slot_width or other.slot_count != @slot_count {
    fail Refusal.different_slots
  }

  if other.newest > @newest { fail Refusal.later_window }
}

// Fails unless `other` can be subtracted.
fn Window.check_can_subtract(self, other: Window) fails Refusal | histogram.Refusal {
  claim succeeds == (@fits(other) and @has_all(other))

  @check_fits(other)
  if not other.slots_from(@oldest()).all((slot, samples) => @slot_has_all(slot, samples)) {
    fail histogram.Refusal.negative_count
  }
}

// Fails unless the total would still fit in an Int after this change, which may be negative.
fn Window.check_total_can_grow(self, change: Int) fails histogram.Refusal {
  claim succeeds == (@total + change <= Int.max_value())

  if change > Int.max_value() - @total { fail :too_many_samples }
}

// The number of samples in `other` that aren't too old for this window.
fn Window.total_kept_of(self, other: Window) -> Count {
  claim result == other.total_from(@oldest())

  var total = 0
  for entry in other.slots_from(@oldest()) {
    invariant total >= 0
      and total + _rest.entries().sum(each => each.value.total) == other.total_from(@oldest())

    total += entry.value.total
  }

  total
}
