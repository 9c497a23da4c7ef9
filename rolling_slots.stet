// The helpers that read and change the stored slots, for the window's other parts.

part of rolling

// The slots that have samples, from `first` on, oldest first.
fn Window.slots_from(self, first: Slot) -> sorted.Iter<Slot, Histogram> {
  claim result.is_valid() and not result.is_reversed() and sorted.is_ascending(result.entries())
  claim every entry in result.entries() { entry.key >= first and @stores(entry) }
  claim every slot: Slot {
    if slot >= first and is_done(slot, result.entries()) {
      identical(@in_slot(slot), Histogram.empty(@precision))
    }
  }

  claim result.entries().sum(entry => entry.value.total) == @total_from(first) <= @total
  claim identical(result.entries(), sorted.entries_from(@slots.entries(), first))

  proof @slots.is_ascending_when_valid()
  proof sums_split(@slots.entries(), first)
  @slots.iter().at_least(first)
}

// Adds samples to one slot. It makes no entry for none.
fn Window.add_to(edit self, slot: Slot, samples: Histogram) fails histogram.Refusal {
  proved require @keeps(slot), samples.precision == @precision
  claim succeeds == (old @total + samples.total <= Int.max_value())
  claim @has_settings_of(old self) and @newest == old @newest
  claim if succeeds {
    @total == old @total + samples.total
      and is_sum(@in_slot(slot), (old self).in_slot(slot), samples)
  }

  claim every other: Slot {
    if other != slot { identical(@in_slot(other), (old self).in_slot(other)) }
  }

  if samples.total == 0 { return }

  @total = @total.checked_add(samples.total) else fail :too_many_samples
  @slots.get_or_insert(slot, Histogram.empty(@precision)).merge(samples)
}

// Whether one slot has at least these samples, so that they can be taken from it.
fn Window.slot_has_all(self, slot: Slot, samples: Histogram) -> Bool {
  claim if samples.total > 0 { result == has_all(@in_slot(slot), samples) }

  @slots.get(slot) is some(held) and held.has_all(samples)
}

// Takes samples from one slot, and removes its entry if that empties it.
fn Window.take_from(edit self, slot: Slot, samples: Histogram) {
  proved require samples.precision == @precision, @slot_has_all(slot, samples)
  claim @has_settings_of(old self) and @newest == old @newest
  claim @total == old @total - samples.total
  claim is_sum((old self).in_slot(slot), @in_slot(slot), samples)
  claim every other: Slot {
    if other != slot { identical(@in_slot(other), (old self).in_slot(other)) }
  }

  @room = max(@room, @slots.size)
  left = subtract_in(edit @slots, slot, samples)
  if left == 0 { _ = @slots.remove(slot) }
  @total -= samples.total
}

// Subtracts samples from one entry, and returns how many it has left.
fn subtract_in(edit slots: SortedMap<Slot, Histogram>, slot: Slot, samples: Histogram) -> Count {
  proved require slots.is_valid()
  proved require slots.get(slot) is some(was)
    and was.precision == samples.precision
    and has_all(was, samples)
  claim slots.is_valid()
  claim (old slots).get(slot) is some(was)
    and slots.get(slot) is some(now)
    and now.precision == was.precision
    and now.total == result
    and is_sum(was, now, samples)
  claim every other: Slot {
    if other != slot { identical(slots.get(other), (old slots).get(other)) }
  }

  claim slots.entries().sum(entry => entry.value.total)
    == (old slots).entries().sum(entry => entry.value.total) - samples.total

  edit held = slots.get(slot) else never
  held.subtract(samples) catch _ { never }
  held.total
}

// A sorted map keeps some of the room of the entries that it loses. Building it again visits all
// the rest, so that waits until more than half are gone.
fn Window.give_back_room(edit self) {
  claim @has_settings_of(old self) and @newest == old @newest and @total == old @total
  claim every slot: Slot { identical(@in_slot(slot), (old self).in_slot(slot)) }

  if @slots.size * 2 >= @room { return }

  var roomy = replace(edit @slots, SortedMap.new())
  while roomy.pop_first() is some(entry) {
    invariant @slots.is_valid() and roomy.is_valid()
    invariant every slot: Slot {
      identical((old @slots).get(slot), roomy.get(slot) else @slots.get(slot))
    }

    invariant every slot: Slot { not (roomy.has(slot) and @slots.has(slot)) }
    invariant @total
      == @slots.entries().sum(each => each.value.total)
        + roomy.entries().sum(each => each.value.total)
    decreases roomy.size

    _ = @slots.put(entry.key, entry.value)
  }

  @room = @slots.size
}
