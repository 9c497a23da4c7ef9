// Facts about a window's slots.

part of rolling

// Splitting a map's entries at a key splits their sums there too.
proof fn sums_split(entries: [Entry], key: Slot) {
  require sorted.is_ascending(entries)

  spec below = sorted.entries_below(entries, key)
  spec from = sorted.entries_from(entries, key)
  claim identical(below + from, entries)
  claim every entry in below { entry.key < key }
  claim every entry in from { entry.key >= key }

  sorted.ranges_split_at_key(entries, sorted.WrappedKey { key })
}

// The stored slots from `first` up to `end` have just the samples of that span.
proof fn slots_between_add_up(w: Window, first: Slot, end: Slot) {
  spec all = w.slots.entries()
  spec later = sorted.entries_from(all, first)
  spec between = sorted.entries_below(later, end)
  claim every entry in between { w.can_store(entry) }
  claim between.sum(entry => entry.value.total) <= w.total
  claim every limit: Bits {
    between.sum(entry => entry.value.through(limit))
      == w.through(slot => first <= slot < end, limit)
  } by {
    middle_sum(
      all,
      sorted.entries_below(all, first),
      between,
      sorted.entries_from(later, end),
      first,
      end,
      limit,
    )
  }

  sums_split(all, first)
  sums_split(later, end)
}

proof fn middle_sum(
  all: [Entry],
  before: [Entry],
  middle: [Entry],
  after: [Entry],
  first: Int,
  end: Int,
  limit: Int,
) {
  require identical(all, before + (middle + after))
  require every entry in before { entry.key < first }
  require every entry in middle { first <= entry.key < end }
  require every entry in after { entry.key >= end }
  claim middle.sum(entry => entry.value.through(limit))
    == all.sum(entry => if first <= entry.key < end { entry.value.through(limit) } else { 0 })
}

internal proof fn divisions_nest(time: Int, width: Int, factor: Int) {
  require time >= 0, width >= 1, factor >= 1
  claim time / width / factor == time / (width * factor)
}

// A coarser window keeps just those of a finer one's slots that are from its own oldest on.
proof fn wider_slots_are_kept(coarse: Window, fine: Window, factor: Positive) {
  require coarse.newest == fine.newest / factor

  spec first = coarse.oldest() * factor
  spec earlier = sorted.entries_below(fine.slots.entries(), first)
  spec later = sorted.entries_from(fine.slots.entries(), first)
  claim first <= fine.newest and identical(earlier + later, fine.slots.entries())
  claim every entry in earlier { not coarse.keeps(entry.key / factor) }
  claim every entry in later { coarse.keeps(entry.key / factor) }

  sums_split(fine.slots.entries(), first)
}

// `through`, for just the slots as far as `last`.
internal spec fn Window.through_slot(
  self,
  is_chosen: fn(Int) -> Bool,
  last: Int,
  limit: Int,
) -> Int {
  @slots.entries().sum(entry => if entry.key <= last and is_chosen(entry.key) {
    entry.value.through(limit)
  } else {
    0
  })
}

internal proof fn slot_is_step(w: Window, is_chosen: fn(Int) -> Bool, slot: Slot, limit: Bits) {
  claim w.through_slot(is_chosen, slot, limit)
    == w.through_slot(is_chosen, slot - 1, limit)
      + if is_chosen(slot) and w.keeps(slot) { w.in_slot(slot).through(limit) } else { 0 }
}

proof fn listed_total(buckets: List<(F64, Count)>, relative_error: F64, h: Histogram) {
  require histogram.is_readable(histogram.Written { relative_error, buckets }),
    histogram.lists(buckets, h)
  claim h.total == buckets.sum(bucket => bucket.1)

  grid.infinity_is_edge(h.precision)
}
