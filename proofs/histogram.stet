// Facts about sums of buckets.

part of histogram

proof fn sums_around(entries: [MapEntry<Bits, Count>], at: Int) {
  require 0 <= at < entries.size, is_ascending(entries)
  claim sum_through(entries, entries[at].key - 1) == entries[..at].sum(entry => entry.value)
  claim sum_through(entries, entries[at].key) == entries[..at + 1].sum(entry => entry.value)
}

// A bucket's count is the step that the cumulative count takes at its upper edge.
internal proof fn count_is_step(h: Histogram, edge: Bits) {
  claim h.through(edge) == h.through(edge - 1) + h.count_in(edge)
  claim h.through(-1) == 0
}

// The cumulative count is flat inside a bucket.
internal proof fn flat_inside_bucket(h: Histogram, bits: Bits, limit: Bits) {
  require grid.lower_edge(bits, h.precision) <= limit < grid.upper_edge(bits, h.precision)
  claim h.through(limit) == h.through(grid.lower_edge(bits, h.precision))

  spec low = grid.lower_edge(bits, h.precision)
  prove every entry in h.counts.entry_list() { not (low < entry.key <= limit) } by {
    if low < entry.key <= limit { grid.same_bucket(bits, entry.key, h.precision) }
  }
}

proof fn counts_add_up(whole: Histogram, a: Histogram, b: Histogram, limit: Bits) {
  require is_sum(whole, a, b)
  claim whole.through(limit) == a.through(limit) + b.through(limit)
  decreases limit

  count_is_step(whole, limit)
  count_is_step(a, limit)
  if limit > 0 { counts_add_up(whole, a, b, limit - 1) }
}

// If the buckets add up, so do the cumulative counts.
internal proof fn all_counts_add_up(whole: Histogram, a: Histogram, b: Histogram) {
  require is_sum(whole, a, b)
  claim every limit: Bits { whole.through(limit) == a.through(limit) + b.through(limit) } by {
    counts_add_up(whole, a, b, limit)
  }
}

// A higher rank is never in a lower bucket, of one histogram or of two that are equal.
internal proof fn edges_are_in_order(a: Histogram, low: Int, b: Histogram, high: Int) {
  require a == b, low <= high
  claim if a.edge_at_rank(low) is some(lower) and b.edge_at_rank(high) is some(higher) {
    lower <= higher
  }

  if b.edge_at_rank(high) is some(higher) {
    counts_add_up(a, b, Histogram.empty(a.precision), higher)
  }
}

// The precision and the buckets' counts decide a histogram.
internal proof fn same_buckets_are_equal(a: Histogram, b: Histogram) {
  require a.precision == b.precision, every edge: Bits { a.count_in(edge) == b.count_in(edge) }
  claim a == b

  all_counts_add_up(a, b, Histogram.empty(a.precision))
  prove a.total == a.through(grid.infinity) == b.through(grid.infinity) == b.total
}

internal proof fn stored_are_limited(h: Histogram, lowest: grid.Power, highest: grid.Power) {
  require lowest <= highest
  require every edge: Bits {
    h.count_in(edge) == 0 or grid.is_in_range(edge, lowest, highest)
  }

  claim h.stored() <= (highest - lowest) * (1 << h.precision) + 2

  grid.edges_are_limited(h.counts.keys(), h.precision, lowest, highest)
}

// A bucket's midpoint is in that bucket, so it compares with each edge as the bucket does.
proof fn listed_midpoint(h: Histogram, bucket: Bucket) {
  require any edge, _ in h.counts { h.describes(bucket, edge) }
  claim is_midpoint(bucket.midpoint, h.precision)
  claim every edge: Bits {
    if grid.is_edge(edge, h.precision) {
      (bucket.midpoint <= grid.value_of(edge)) == (bucket.high <= grid.value_of(edge))
    }
  }

  spec high = grid.bits_of(bucket.high) else 0
  spec middle = grid.midpoint(high, h.precision)
  grid.midpoint_is_in_bucket(high, h.precision)
  grid.edges_compare_alike(middle, h.precision)
}

// The cumulative counts at the edges decide a histogram.
internal proof fn same_cumulative_counts_are_equal(a: Histogram, b: Histogram) {
  require a.precision == b.precision
  require every edge: Bits {
    if grid.is_edge(edge, a.precision) { a.through(edge) == b.through(edge) }
  }

  claim a == b

  prove every edge: Bits { a.count_in(edge) == b.count_in(edge) } by {
    count_is_step(a, edge)
    count_is_step(b, edge)
    if edge > 0 and grid.is_edge(edge, a.precision) {
      grid.lower_edge_is_edge(edge, a.precision)
      flat_inside_bucket(a, edge, edge - 1)
      flat_inside_bucket(b, edge, edge - 1)
    }
  }

  same_buckets_are_equal(a, b)
}
