// The calls that add a window's slots together, into one histogram or into wider slots.

part of rolling

// Returns the histogram of all the samples that are kept.
pub fn Window.histogram(self) -> Histogram {
  claim result.precision == @precision and result.total == @total
  claim every limit: Bits { result.through(limit) == @through(_ => true, limit) }

  @histogram_of(@slots.iter())
}

// Returns the histogram of the samples from one time up to, but not including, another. Each has to
// be the start of a slot. Slots after the newest count as empty.
pub fn Window.span(self, from: Int, to: Int) -> Histogram fails Refusal {
  claim succeeds
    == (from % @slot_width == 0 and to % @slot_width == 0 and @oldest_start() <= from <= to)
  claim if succeeds {
    result.precision == @precision and every limit: Bits {
      result.through(limit)
        == @through(slot => from / @slot_width <= slot < to / @slot_width, limit)
    }
  }

  if from % @slot_width != 0 { fail :not_a_slot_start(from) }
  if to % @slot_width != 0 { fail :not_a_slot_start(to) }
  if to < from { fail :backwards_span }
  if from < @oldest_start() { fail :too_old(from) }

  first = from / @slot_width
  end = to / @slot_width
  later = @slots_from(first)
  proof sums_split(@slots.entries(), first)
  proof sums_split(later.entries(), end)
  prove every limit: Bits {
    sorted.entries_below(later.entries(), end).sum(entry => entry.value.through(limit))
      == @through(slot => first <= slot < end, limit)
  } by {
    middle_sum(
      @slots.entries(),
      sorted.entries_below(@slots.entries(), first),
      sorted.entries_below(later.entries(), end),
      sorted.entries_from(later.entries(), end),
      first,
      end,
      limit,
    )
  }

  @histogram_of(later.less_than(end))
}

// Returns one histogram of all the samples in these slots.
fn Window.histogram_of(self, slots: sorted.Iter<Slot, Histogram>) -> Histogram {
  proved require slots.is_valid(), not slots.is_reversed()
  proved require slots.entries().sum(entry => entry.value.total) <= @total
  proved require every entry in slots.entries() { entry.value.precision == @precision }
  claim result.precision == @precision
  claim result.total == slots.entries().sum(entry => entry.value.total)
  claim every limit: Bits {
    result.through(limit) == slots.entries().sum(entry => entry.value.through(limit))
  }

  var all = Histogram.empty(@precision)
  for entry in slots {
    invariant all.precision == @precision
    invariant every each in _rest.entries() { each.value.precision == @precision }
    invariant all.total + _rest.entries().sum(each => each.value.total)
      == slots.entries().sum(each => each.value.total)
    invariant every limit: Bits {
      all.through(limit) + _rest.entries().sum(each => each.value.through(limit))
        == slots.entries().sum(each => each.value.through(limit))
    }

    spec before = all
    all.merge(entry.value) catch _ { never }
    proof histogram.all_counts_add_up(all, before, entry.value)
  }

  all
}

// Returns the window that these settings would have given for the same moves, and for the samples
// that this one accepted. One that was refused as too new stays out, even if a wider slot covers
// its time. The error can't be finer than this one's, and the width has to be a whole multiple of
// this one's. It's refused if it would keep a time that this window has dropped.
pub fn Window.coarsened(self, relative_error: F64, slot_width: Int, slot_count: Int) -> Window
    fails Refusal | histogram.Refusal {
  claim succeeds
    == (grid.precision_for(relative_error) is some(wanted)
      and wanted <= @precision
      and slot_width >= 1
      and slot_count >= 1
      and slot_width % @slot_width == 0
      and max(@newest_start() / slot_width - slot_count + 1, 0) * slot_width >= @oldest_start())
  claim if succeeds {
    grid.precision_for(relative_error) == result.precision
      and result.slot_width == slot_width
      and result.slot_count == slot_count
      and result.newest == @newest_start() / slot_width
  }

  claim if succeeds {
    every slot: Slot {
      every edge: Bits {
        if result.keeps(slot) and grid.is_edge(edge, result.precision) {
          result.in_slot(slot).through(edge)
            == @through(fine => fine / (slot_width / @slot_width) == slot, edge)
        }
      }
    }
  }

  var coarse = Window.new(relative_error, slot_width, slot_count)
  if coarse.precision > @precision { fail histogram.Refusal.finer_precision }
  if slot_width % @slot_width != 0 { fail Refusal.not_a_multiple(slot_width) }

  coarse.move_to(@newest_start())
  if coarse.oldest_start() < @oldest_start() { fail Refusal.reaches_too_far_back }

  factor: Positive = slot_width / @slot_width
  proof divisions_nest(@newest_start(), @slot_width, factor)
  prove coarse.newest == @newest / factor
  first = coarse.oldest() * factor
  spec empty = coarse
  proof @slots.is_ascending_when_valid()
  proof sums_split(@slots.entries(), first)
  prove every entry in sorted.entries_below(@slots.entries(), first) {
    not coarse.keeps(entry.key / factor)
  }

  prove every entry in sorted.entries_from(@slots.entries(), first) {
    coarse.keeps(entry.key / factor)
  }

  for entry in @slots_from(first) {
    invariant coarse.has_settings_of(empty) and coarse.newest == empty.newest
    invariant every each in _rest.entries() {
      empty.keeps(each.key / factor) and each.value.precision == @precision
    }

    invariant coarse.total + _rest.entries().sum(each => each.value.total) <= @total
    invariant every slot: Slot {
      every edge: Bits {
        if empty.keeps(slot) and grid.is_edge(edge, empty.precision) {
          coarse.in_slot(slot).through(edge)
              + _rest.entries()
                .sum(each => if each.key / factor == slot { each.value.through(edge) } else { 0 })
            == @through(fine => fine / factor == slot, edge)
        }
      }
    }

    slot = entry.key / factor
    samples = entry.value.coarsened(relative_error)
    spec before = coarse.in_slot(slot)
    coarse.add_to(slot, samples)
    proof histogram.all_counts_add_up(coarse.in_slot(slot), before, samples)
  }

  coarse
}
