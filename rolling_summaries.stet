// The calls that add a window's slots together, into one histogram or into wider slots.

part of rolling

// Returns the histogram of all the samples that are kept.
pub fn Window.histogram(self) -> Histogram {
  claim result.precision == @precision and result.total == @total
  claim every limit: Bits { result.through(limit) == @through(_ => true, limit) }

  @histogram_of(@slots.iter())
}

// Returns the histogram of the samples from one time up to, but not including, another. Each has to
// be the start of a slot. Slots after the newest count as empty.
pub fn Window.span(self, from: Int, to: Int) -> Histogram fails Refusal {
  claim succeeds
    == (from % @slot_width == 0 and to % @slot_width == 0 and @oldest_start() <= from <= to)
  claim if succeeds {
    result.precision == @precision and every limit: Bits {
      result.through(limit)
        == @through(slot => from / @slot_width <= slot < to / @slot_width, limit)
    }
  }

  if from % @slot_width != 0 { fail :not_a_slot_start(from) }
  if to % @slot_width != 0 { fail :not_a_slot_start(to) }
  if to < from { fail :backwards_span }
  if from < @oldest_start() { fail :too_old(from) }

  first = from / @slot_width
  end = to / @slot_width
  proof slots_between_add_up(self, first, end)
  @histogram_of(@slots_from(first).less_than(end))
}

// Returns one histogram of all the samples in these slots.
fn Window.histogram_of(self, slots: sorted.Iter<Slot, Histogram>) -> Histogram {
  proved require slots.is_valid(), not slots.is_reversed()
  proved require slots.entries().sum(entry => entry.value.total) <= @total
  proved require every entry in slots.entries() { entry.value.precision == @precision }
  claim result.precision == @precision
  claim result.total == slots.entries().sum(entry => entry.value.total)
  claim every limit: Bits {
    result.through(limit) == slots.entries().sum(entry => entry.value.through(limit))
  }

  var all = Histogram.empty(@precision)
  for entry in slots {
    invariant all.precision == @precision
    invariant every each in _rest.entries() { each.value.precision == @precision }
    invariant all.total + _rest.entries().sum(each => each.value.total)
      == slots.entries().sum(each => each.value.total)
    invariant every limit: Bits {
      all.through(limit) + _rest.entries().sum(each => each.value.through(limit))
        == slots.entries().sum(each => each.value.through(limit))
    }

    spec before = all
    all.merge(entry.value) catch _ { never }
    proof histogram.all_counts_add_up(all, before, entry.value)
  }

  all
}

// Returns the window that these settings would have given for the same moves, and for the samples
// that this one accepted. One that was refused as too new stays out, even if a wider slot covers
// its time. The error can't be finer than this one's, and the width has to be a whole multiple of
// this one's. It's refused if it would keep a time that this window has dropped.
pub fn Window.coarsened(self, relative_error: F64, slot_width: Int, slot_count: Int) -> Window
    fails Refusal | histogram.Refusal {
  claim succeeds
    == (grid.precision_for(relative_error) is some(wanted)
      and wanted <= @precision
      and slot_width >= 1
      and slot_count >= 1
      and slot_width % @slot_width == 0
      and max(@newest_start() / slot_width - slot_count + 1, 0) * slot_width >= @oldest_start())
  claim if succeeds {
    grid.precision_for(relative_error) == result.precision
      and result.slot_width == slot_width
      and result.slot_count == slot_count
      and result.newest == @newest_start() / slot_width
  }

  claim if succeeds {
    every slot: Slot {
      every edge: Bits {
        if result.keeps(slot) and grid.is_edge(edge, result.precision) {
          result.in_slot(slot).through(edge)
            == @through(fine => fine / (slot_width / @slot_width) == slot, edge)
        }
      }
    }
  }

  var coarse = Window.new(relative_error, slot_width, slot_count)
  if coarse.precision > @precision { fail histogram.Refusal.finer_precision }
  if slot_width % @slot_width != 0 { fail Refusal.not_a_multiple(slot_width) }

  coarse.move_to(@newest_start())
  if coarse.oldest_start() < @oldest_start() { fail Refusal.reaches_too_far_back }

  coarse.fill_from(self, factor: slot_width / @slot_width)
  coarse
}

// Fills an empty window from a finer one that has moved as far, and whose slots are `factor` times
// as narrow.
fn Window.fill_from(edit self, fine: Window, factor: Positive) fails histogram.Refusal {
  proved require @total == 0, @precision <= fine.precision, @newest == fine.newest / factor
  claim succeeds and @has_settings_of(old self) and @newest == old @newest
  claim @is_filled_from(fine, factor, rest: [])

  error = @relative_error()
  proof wider_slots_are_kept(self, fine, factor)
  for entry in fine.slots_from(@oldest() * factor) {
    invariant @has_settings_of(old self) and @newest == old @newest
    invariant every each in _rest.entries() { fine.can_store(each) and @keeps(each.key / factor) }
    invariant @total + _rest.entries().sum(each => each.value.total) <= fine.total
    invariant @is_filled_from(fine, factor, rest: _rest.entries())

    slot = entry.key / factor
    samples = entry.value.coarsened(error)
    spec before = @in_slot(slot)
    @add_to(slot, samples)
    proof histogram.all_counts_add_up(@in_slot(slot), before, samples)
  }
}
