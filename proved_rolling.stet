// A window's rules, as laws about its real calls.

part of proved

pub type Time = Int where it >= 0
pub data Timed { value: Sample, time: Time }

// A window has seen a list of samples if none is after its newest slot, and each slot that it keeps
// has the true cumulative counts of those in it. The list includes the samples that it has dropped.
// The laws show that each call keeps this true, and what follows from it.
pub spec fn has_seen(w: Window, samples: [Timed]) -> Bool {
  (every sample in samples { sample.time / w.slot_width <= w.newest }) and every slot: Slot {
    every edge: Bits {
      if w.keeps(slot) and grid.is_edge(edge, w.precision) {
        w.in_slot(slot).through(edge) == seen_in(samples, w.slot_width, slot, edge)
      }
    }
  }
}

spec fn seen_in(samples: [Timed], width: Positive, slot: Int, edge: Bits) -> Int {
  samples.count(sample => sample.time / width == slot and sample.value <= grid.value_of(edge))
}

pub proof fn new_window_has_seen_nothing(error: F64, width: Int, count: Int) {
  claim if Window.new(error, width, count) returns w { has_seen(w, []) }
}

pub fn move_window(edit w: Window, samples: [Timed], time: Int) {
  proved require has_seen(w, samples)
  claim has_seen(w, samples) and w.newest == max(old w.newest, time / w.slot_width)

  w.move_to(time)
}

pub fn record_in_window(edit w: Window, samples: [Timed], sample: Timed) {
  proved require has_seen(w, samples)
  claim has_seen(w, if succeeds { samples + [sample] } else { samples })

  w.record(sample.value, sample.time)
}

pub fn merge_window(edit w: Window, samples: [Timed], other: Window, added: [Timed]) {
  proved require has_seen(w, samples), has_seen(other, added)
  claim has_seen(w, if succeeds { samples + added } else { samples })

  spec before = w
  w.merge(other)
  proof slots_add_up(w, before, other)
  proof later_slots_are_empty(other, added)
}

pub proof fn order_is_ignored(w: Window, samples: [Timed], reordered: [Timed]) {
  require has_seen(w, samples), is_permutation(samples, reordered)
  claim has_seen(w, reordered)
}

// Subtracting a window whose samples were merged is never refused, and leaves the rest, whatever
// calls came in between. By `order_is_ignored`, its samples can be listed last.
pub fn subtract_window(edit w: Window, samples: [Timed], other: Window, added: [Timed]) {
  proved require has_seen(w, samples + added), has_seen(other, added), w.fits(other)
  claim succeeds and has_seen(w, samples)

  proof later_slots_are_empty(other, added)
  prove every slot: Slot {
    if w.keeps(slot) { histogram.has_all(w.in_slot(slot), other.in_slot(slot)) }
  } by {
    if w.keeps(slot) {
      slot_holds(w, samples + added, slot)
      slot_holds(other, added, slot)
      whole_has_all_of_part(
        w.in_slot(slot),
        other.in_slot(slot),
        values_in(samples, w.slot_width, slot),
        values_in(added, w.slot_width, slot),
      )
    }
  }

  spec before = w
  w.subtract(other)
  proof slots_add_up(before, w, other)
}

// Replacing a report that was merged never takes away the other machines' samples. Beside those,
// the window has the new report's, or still the last one's if it's refused. So a refusal leaves
// just what the next try requires.
pub fn replace_report(
  edit w: Window,
  others: [Timed],
  last: Window,
  in_last: [Timed],
  next: Window,
  in_next: [Timed],
) {
  proved require has_seen(w, others + in_last), has_seen(last, in_last), has_seen(next, in_next)
  proved require w.fits(last)
  claim has_seen(w, if succeeds { others + in_next } else { others + in_last })

  var rest = copy w
  subtract_window(edit rest, others, last, in_last)

  w.replace(last, next)
  proof slots_add_up(w, rest, next)
  proof later_slots_are_empty(next, in_next)
}

// The samples and the settings decide a window that has moved as far, whatever calls made it and in
// whatever order.
pub proof fn samples_decide_window(a: Window, in_a: [Timed], b: Window, in_b: [Timed]) {
  require has_seen(a, in_a), has_seen(b, in_b), is_permutation(in_a, in_b)
  require a.has_settings_of(b), a.newest == b.newest
  claim a == b

  prove every slot: Slot {
    if a.keeps(slot) { a.in_slot(slot) == b.in_slot(slot) }
  } by {
    if a.keeps(slot) {
      histogram.same_cumulative_counts_are_equal(a.in_slot(slot), b.in_slot(slot))
    }
  }
}

// Subtracting a window undoes merging it, even after a move to any time.
pub fn subtracting_undoes_merging_window(w: Window, other: Window, time: Int) -> Bool {
  claim succeeds and result

  var changed = copy w, unchanged = copy w
  changed.merge(other) catch _ { return changed == w }
  changed.move_to(time)
  unchanged.move_to(time)
  prove every slot: Slot {
    if changed.keeps(slot) {
      histogram.is_sum(changed.in_slot(slot), unchanged.in_slot(slot), other.in_slot(slot))
    }
  }

  changed.subtract(other)
  prove every slot: Slot {
    if changed.keeps(slot) { changed.in_slot(slot) == unchanged.in_slot(slot) }
  } by {
    if changed.keeps(slot) {
      histogram.same_buckets_are_equal(changed.in_slot(slot), unchanged.in_slot(slot))
    }
  }

  changed == unchanged
}

// Replacing a report gives just what subtracting the last and then merging the next does. If either
// of those is refused, so is the replacement, and it changes nothing.
pub fn replacing_is_subtracting_then_merging(w: Window, last: Window, next: Window) -> Bool {
  claim result

  var at_once = copy w, in_turn = copy w, is_refused = false
  at_once.replace(last, next) catch _ { is_refused = true }
  in_turn.subtract(last) catch _ { return is_refused and at_once == w }
  in_turn.merge(next) catch _ { return is_refused and at_once == w }
  prove every slot: Slot {
    if w.keeps(slot) { at_once.in_slot(slot) == in_turn.in_slot(slot) }
  } by {
    if w.keeps(slot) {
      histogram.same_buckets_are_equal(at_once.in_slot(slot), in_turn.in_slot(slot))
    }
  }

  not is_refused and at_once == in_turn
}

// The whole window gives the histogram of the samples from its oldest slot's start on.
pub proof fn window_holds_its_samples(w: Window, samples: [Timed]) {
  require has_seen(w, samples)
  claim if w.histogram() returns h {
    holds(h, samples.filter(sample => sample.time >= w.oldest_start()).map(sample => sample.value))
  }

  prove every edge: Bits {
    if grid.is_edge(edge, w.precision) {
      w.through(_ => true, edge) == samples.count(
        sample => sample.time >= w.oldest_start() and sample.value <= grid.value_of(edge)
      )
    }
  } by {
    if grid.is_edge(edge, w.precision) {
      chosen_slots_are_counted(w, samples, _ => true, edge, w.newest)
    }
  }
}

// A span gives the histogram of the samples whose times are in it.
pub proof fn span_holds_its_samples(w: Window, samples: [Timed], from: Int, to: Int) {
  require has_seen(w, samples)
  claim if w.span(from, to) returns h {
    holds(h, samples.filter(sample => from <= sample.time < to).map(sample => sample.value))
  }

  if w.span(from, to) returns _ {
    spec first = from / w.slot_width
    spec end = to / w.slot_width

    prove every edge: Bits {
      if grid.is_edge(edge, w.precision) {
        w.through(slot => first <= slot < end, edge) == samples.count(
          sample => from <= sample.time < to and sample.value <= grid.value_of(edge)
        )
      }
    } by {
      if grid.is_edge(edge, w.precision) {
        chosen_slots_are_counted(w, samples, slot => first <= slot < end, edge, w.newest)
      }
    }
  }
}

// A coarsened window has seen the same samples, and has moved just as far. So by
// `samples_decide_window`, it's the one that its settings would have given for the samples that the
// finer one accepted.
pub proof fn coarsened_window_has_seen_the_same(
  fine: Window,
  samples: [Timed],
  now: Time,
  error: F64,
  width: Int,
  count: Int,
) {
  require has_seen(fine, samples), fine.newest == now / fine.slot_width
  claim if fine.coarsened(error, width, count) returns coarse {
    has_seen(coarse, samples) and coarse.newest == now / width
  }

  if fine.coarsened(error, width, count) returns coarse {
    spec factor: Positive = width / fine.slot_width
    prove factor >= 1 and width == fine.slot_width * factor
    rolling.divisions_nest(now, fine.slot_width, factor)
    rolling.divisions_nest(fine.newest_start(), fine.slot_width, factor)
    prove coarse.newest == fine.newest / factor
    prove every sample in samples {
      sample.time / width == sample.time / fine.slot_width / factor
    } by {
      rolling.divisions_nest(sample.time, fine.slot_width, factor)
    }

    prove every sample in samples { sample.time / width <= coarse.newest }
    prove every sample in samples {
      if coarse.keeps(sample.time / width) { fine.keeps(sample.time / fine.slot_width) }
    }

    prove every slot: Slot {
      every edge: Bits {
        if coarse.keeps(slot) and grid.is_edge(edge, coarse.precision) {
          fine.through(each => each / factor == slot, edge)
            == seen_in(samples, coarse.slot_width, slot, edge)
        }
      }
    } by {
      if coarse.keeps(slot) and grid.is_edge(edge, coarse.precision) {
        grid.coarse_edge_is_fine(edge, fine.precision, coarse.precision)
        chosen_slots_are_counted(fine, samples, each => each / factor == slot, edge, fine.newest)
      }
    }
  }
}

// Any window reads back from the form in which it's written.
pub proof fn written_window_reads_back(w: Window) {
  claim Window.from_stand_in(w.stand_in()) == w

  if Window.from_stand_in(w.stand_in()) is some(received) {
    prove received.has_settings_of(w) and received.newest == w.newest
    prove every slot: Slot { received.in_slot(slot) == w.in_slot(slot) } by {
      histogram.same_cumulative_counts_are_equal(received.in_slot(slot), w.in_slot(slot))
    }
  }
}
