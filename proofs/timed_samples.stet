// Facts about a window and the samples that it has seen, for the laws in proved_rolling.stet.

part of proved

spec fn values_in(samples: [Timed], width: Positive, slot: Int) -> [Sample] {
  samples.filter(sample => sample.time / width == slot).map(sample => sample.value)
}

proof fn slot_holds(w: Window, samples: [Timed], slot: Slot) {
  require has_seen(w, samples), slot > w.newest - w.slot_count
  claim holds(w.in_slot(slot), values_in(samples, w.slot_width, slot))
  claim w.in_slot(slot).precision == w.precision

  later_slots_are_empty(w, samples)
}

// The counts are true of the slots after the newest too, since no sample is there.
proof fn later_slots_are_empty(w: Window, samples: [Timed]) {
  require has_seen(w, samples)
  claim every slot: Slot {
    every edge: Bits {
      if slot > w.newest - w.slot_count and grid.is_edge(edge, w.precision) {
        w.in_slot(slot).through(edge) == seen_in(samples, w.slot_width, slot, edge)
      }
    }
  }
}

proof fn slots_add_up(whole: Window, a: Window, b: Window) {
  require every slot: Slot {
    if whole.keeps(slot) {
      histogram.is_sum(whole.in_slot(slot), a.in_slot(slot), b.in_slot(slot))
    }
  }

  claim every slot: Slot {
    if whole.keeps(slot) {
      every edge: Bits {
        whole.in_slot(slot).through(edge)
          == a.in_slot(slot).through(edge) + b.in_slot(slot).through(edge)
      }
    }
  } by {
    if whole.keeps(slot) {
      histogram.all_counts_add_up(whole.in_slot(slot), a.in_slot(slot), b.in_slot(slot))
    }
  }
}

// Adding up any choice of slots, as far as `last`, counts the kept samples that are in them.
proof fn chosen_slots_are_counted(
  w: Window,
  samples: [Timed],
  is_chosen: fn(Int) -> Bool,
  edge: Bits,
  last: Int,
) {
  require has_seen(w, samples), grid.is_edge(edge, w.precision), -1 <= last <= w.newest
  claim w.through_slot(is_chosen, last, edge) == samples.count(
    sample => w.keeps(sample.time / w.slot_width)
      and sample.time / w.slot_width <= last
      and is_chosen(sample.time / w.slot_width)
      and sample.value <= grid.value_of(edge)
  )
  claim if last == w.newest {
    w.through_slot(is_chosen, last, edge) == w.through(is_chosen, edge)
  }

  decreases last + 1

  if last >= 0 {
    rolling.slot_is_step(w, is_chosen, last, edge)
    chosen_slots_are_counted(w, samples, is_chosen, edge, last - 1)
  }
}
