// The package's rules, as laws about its real calls. This file is only here for its proofs, and the
// package's users can't import it. The lemmas that the laws use are in proofs/.

part proved_rolling, proofs/samples, proofs/timed_samples

import ./grid { Bits, Power, Precision }
import ./histogram { Bucket, Histogram }
import ./ranks
import ./rolling { Positive, Slot, Window }

pub type Sample = F64 where 0.0 <= it <= F64.max_value()

// A histogram holds a list of samples if it has their true cumulative count at every edge. The laws
// show that each call keeps this true, and what follows from it.
pub spec fn holds(h: Histogram, samples: [Sample]) -> Bool {
  every edge: Bits {
    if grid.is_edge(edge, h.precision) { h.through(edge) == at_most(samples, grid.value_of(edge)) }
  }
}

pub spec fn at_most(samples: [Sample], limit: F64) -> Int {
  samples.count(sample => sample <= limit)
}

pub fn record_all(samples: [Sample], relative_error: F64) -> Histogram {
  claim succeeds == (0.0 <= relative_error < 1.0)
  claim if succeeds {
    holds(result, samples) and result.relative_error() <= relative_error
  }

  claim if succeeds { grid.precision_for(relative_error) == result.precision }

  var h = Histogram.new(relative_error)
  for at, sample in samples {
    // Each call of `record` keeps the histogram true to the samples so far.
    invariant holds(h, samples[..at]) and grid.precision_for(relative_error) == h.precision

    proof total_is_size(h, samples[..at])
    h.record(sample)
  }

  h
}

pub proof fn total_is_size(h: Histogram, samples: [Sample]) {
  require holds(h, samples)
  claim h.total == samples.size

  grid.infinity_is_edge(h.precision)
}

pub proof fn zeros_are_counted(h: Histogram, samples: [Sample]) {
  require holds(h, samples)
  claim h.zero_count() == samples.count(sample => sample == 0.0)

  count_is_of_samples(h, samples, 0)
}

// The value at each rank is within the relative error of the sample that sorting puts there.
pub proof fn ranks_are_within_error(h: Histogram, samples: [Sample], sorted: [Sample], rank: Int) {
  require holds(h, samples), is_permutation(sorted, samples), sorted.is_sorted()
  require 1 <= rank <= samples.size
  claim h.value_at_rank(rank) is some(value)
    and value.is_finite()
    and grid.bits_of(value) is some(estimate)
    and grid.bits_of(sorted[rank - 1]) is some(truth)
    and grid.is_within_error(estimate, truth, h.precision)

  total_is_size(h, samples)
  spec truth = grid.bits_of(sorted[rank - 1]) else 0
  prove every edge: Bits {
    if grid.is_edge(edge, h.precision) and h.through(edge - 1) < rank <= h.through(edge) {
      grid.midpoint(edge, h.precision) == grid.midpoint(truth, h.precision)
    }
  } by {
    if grid.is_edge(edge, h.precision) and h.through(edge - 1) < rank <= h.through(edge) {
      rank_is_in_bucket(h, samples, sorted, rank, edge)
    }
  }

  grid.midpoint_is_within_error(truth, h.precision)
  grid.midpoint_is_finite(truth, h.precision)
}

// Every percentile is within the error that the user chose of the sample that sorting puts at its
// rank. This is the spec's first rule.
pub proof fn percentiles_are_within_error(
  h: Histogram,
  error: F64,
  samples: [Sample],
  sorted: [Sample],
  percent: F64,
  rank: Int,
) {
  require holds(h, samples), grid.precision_for(error) == h.precision
  require is_permutation(sorted, samples), sorted.is_sorted(), samples.size > 0
  require ranks.is_percent(percent), ranks.is_nearest_rank(rank, percent, samples.size)
  claim 1 <= rank <= sorted.size
    and h.percentile(percent) is some(value)
    and value.is_finite()
    and grid.is_within(value, sorted[rank - 1], error)

  total_is_size(h, samples)
  ranks_are_within_error(h, samples, sorted, rank)
  if h.value_at_rank(rank) is some(value) {
    grid.precision_keeps_to_error(value, sorted[rank - 1], error, h.precision)
  }
}

// So is every round percentile, and it's in the same bucket as that sample.
pub proof fn round_percentiles_are_within_error(
  h: Histogram,
  error: F64,
  samples: [Sample],
  sorted: [Sample],
  percent: F64,
  rank: Int,
) {
  require holds(h, samples), grid.precision_for(error) == h.precision
  require is_permutation(sorted, samples), sorted.is_sorted(), samples.size > 0
  require ranks.is_percent(percent), ranks.is_nearest_rank(rank, percent, samples.size)
  claim 1 <= rank <= sorted.size
    and h.round_percentile(percent) is some(value)
    and value.is_finite()
    and grid.is_within(value, sorted[rank - 1], error)
    and grid.bits_of(value) is some(estimate)
    and grid.bits_of(sorted[rank - 1]) is some(truth)
    and grid.upper_edge(estimate, h.precision) == grid.upper_edge(truth, h.precision)

  total_is_size(h, samples)
  prove ranks.of_percent(percent, h.total) == rank
  if h.round_percentile(percent) is some(value) and h.edge_at_rank(rank) is some(edge) {
    spec estimate = grid.bits_of(value) else 0
    spec truth = grid.bits_of(sorted[rank - 1]) else 0
    prove grid.is_estimate(estimate, edge, h.precision)
    rank_is_in_bucket(h, samples, sorted, rank, edge)
    grid.midpoint_is_in_bucket(edge, h.precision)
    grid.midpoint_is_in_bucket(truth, h.precision)
    grid.estimate_is_within_error(estimate, edge, truth, h.precision)
    grid.precision_keeps_to_error(value, sorted[rank - 1], error, h.precision)
  }
}

// A higher percent never gives a lower round percentile.
pub proof fn round_percentiles_are_in_order(h: Histogram, lower: F64, higher: F64) {
  require h.total > 0, ranks.is_percent(lower), ranks.is_percent(higher)
  require ranks.is_at_most(lower, higher)
  claim h.round_percentile(lower) is some(low)
    and h.round_percentile(higher) is some(high)
    and low <= high

  spec low_rank = ranks.of_percent(lower, h.total) else 0
  spec high_rank = ranks.of_percent(higher, h.total) else 0
  ranks.ranks_are_in_order(lower, low_rank, higher, high_rank, h.total)
  histogram.edges_are_in_order(h, low_rank, h, high_rank)
  if h.edge_at_rank(low_rank) is some(low_edge) and h.edge_at_rank(high_rank) is some(high_edge) {
    prove identical(h.round_percentile(lower), histogram.round_estimate(low_edge, h.precision))
    prove identical(h.round_percentile(higher), histogram.round_estimate(high_edge, h.precision))
    grid.estimates_are_in_order(low_edge, high_edge, h.precision)
  }
}

// Equal histograms give the same round percentile, whatever calls made them.
pub proof fn equal_histograms_round_alike(a: Histogram, b: Histogram, percent: F64) {
  require a == b, ranks.is_percent(percent)
  claim identical(a.round_percentile(percent), b.round_percentile(percent))

  spec rank = ranks.of_percent(percent, a.total) else 0
  histogram.edges_are_in_order(a, rank, b, rank)
  histogram.edges_are_in_order(b, rank, a, rank)
}

// The true cumulative count is in the bracket, and at an edge the bracket is exact.
pub proof fn counts_are_bracketed(h: Histogram, samples: [Sample], limit: F64) {
  require holds(h, samples), not limit.is_nan()
  claim h.count_at_most(limit).low <= at_most(samples, limit) <= h.count_at_most(limit).high
  claim if grid.bits_of(limit) is some(bits) and grid.is_edge(bits, h.precision) {
    h.count_at_most(limit).low == h.count_at_most(limit).high
  }

  // Between edges, the bracket is the true counts at the two edges around the limit.
  claim if grid.bits_of(limit) is some(bits) and not grid.is_edge(bits, h.precision) {
    h.count_at_most(limit).low
        == at_most(samples, grid.value_of(grid.lower_edge(bits, h.precision)))
      and h.count_at_most(limit).high
        == at_most(samples, grid.value_of(grid.upper_edge(bits, h.precision)))
  }

  if grid.bits_of(limit) is some(bits) {
    grid.edges_surround(bits, h.precision)
    grid.buckets_nest(bits, h.precision, h.precision)
    grid.lower_edge_is_edge(bits, h.precision)
    if not grid.is_edge(bits, h.precision) { histogram.flat_inside_bucket(h, bits, bits) }
  }
}

// The samples and the precision decide the histogram, whatever calls made it and in whatever order.
pub proof fn samples_decide(a: Histogram, in_a: [Sample], b: Histogram, in_b: [Sample]) {
  require holds(a, in_a), holds(b, in_b), is_permutation(in_a, in_b), a.precision == b.precision
  claim a == b

  prove every bits: Bits { a.count_in(bits) == b.count_in(bits) } by {
    count_is_of_samples(a, in_a, bits)
    count_is_of_samples(b, in_b, bits)
  }

  histogram.same_buckets_are_equal(a, b)
}

// Whether a sample is between a bucket's edges, as a user reads them.
pub spec fn is_in(sample: F64, bucket: Bucket) -> Bool {
  bucket.low < sample <= bucket.high or (sample == 0.0 and bucket.high == 0.0)
}

// Each bucket that's listed has samples, and counts just those between its edges. Its midpoint is
// within the error of each of them, and the cumulative count is exact at both of its edges.
pub proof fn listed_buckets_are_true(h: Histogram, error: F64, samples: [Sample], bucket: Bucket) {
  require holds(h, samples), grid.precision_for(error) == h.precision
  require any listed in h.buckets() { identical(listed, bucket) }
  claim 0 < bucket.count == samples.count(sample => is_in(sample, bucket))
  claim every sample in samples {
    if is_in(sample, bucket) { grid.is_within(bucket.midpoint, sample, error) }
  }

  claim is_exact_at(h, samples, bucket.low) and is_exact_at(h, samples, bucket.high)

  spec edge = grid.bits_of(bucket.high) else 0
  prove h.describes(bucket, edge) and grid.is_edge(edge, h.precision) and bucket.count > 0
  count_is_of_samples(h, samples, edge)
  grid.edges_surround(edge, h.precision)
  grid.lower_edge_is_edge(edge, h.precision)
  counts_are_bracketed(h, samples, bucket.low)
  counts_are_bracketed(h, samples, bucket.high)
  prove every sample in samples {
    if is_in(sample, bucket) { grid.is_within(bucket.midpoint, sample, error) }
  } by {
    if is_in(sample, bucket) {
      spec truth = grid.bits_of(sample) else 0
      if edge > 0 { grid.same_bucket(edge, truth, h.precision) }
      grid.midpoint_is_within_error(truth, h.precision)
      grid.precision_keeps_to_error(bucket.midpoint, sample, error, h.precision)
    }
  }
}

pub spec fn is_exact_at(h: Histogram, samples: [Sample], limit: F64) -> Bool {
  h.count_at_most(limit) returns bracket and bracket.low == at_most(samples, limit) == bracket.high
}

// Every sample is in a bucket that's listed.
pub proof fn no_sample_is_left_out(h: Histogram, samples: [Sample], sample: Sample) {
  require holds(h, samples), samples.has(sample)
  claim any bucket in h.buckets() { is_in(sample, bucket) }

  spec bits = grid.bits_of(sample) else 0
  spec edge = grid.upper_edge(bits, h.precision)
  grid.edges_surround(bits, h.precision)
  grid.buckets_nest(bits, h.precision, h.precision)
  if bits > 0 { grid.same_bucket(bits, edge, h.precision) }
  count_is_of_samples(h, samples, edge)
  prove h.count_in(edge) > 0
}

// The buckets are listed lowest first, and don't overlap.
pub proof fn listed_buckets_are_apart(h: Histogram, i: Int, j: Int) {
  require 0 <= i < j < h.buckets().size
  claim h.buckets()[i].high <= h.buckets()[j].low < h.buckets()[j].high

  spec earlier = grid.bits_of(h.buckets()[i].high) else 0
  spec later = grid.bits_of(h.buckets()[j].high) else 0
  grid.edges_surround(later, h.precision)
  if grid.lower_edge(later, h.precision) < earlier { grid.same_bucket(later, earlier, h.precision) }
}

// The range and the precision limit the buckets that are stored, however many samples there are.
// The extra two are for zero, and for a sample that's exactly the lowest power.
pub proof fn memory_is_limited(h: Histogram, samples: [Sample], lowest: Power, highest: Power) {
  require holds(h, samples), lowest <= highest
  require every sample in samples {
    grid.bits_of(sample) is some(bits) and grid.is_in_range(bits, lowest, highest)
  }

  claim h.stored() <= (highest - lowest) * (1 << h.precision) + 2
  claim h.stored() <= samples.size

  total_is_size(h, samples)
  prove every edge: Bits {
    h.count_in(edge) == 0 or grid.is_in_range(edge, lowest, highest)
  } by {
    if edge > 0 and h.count_in(edge) > 0 {
      count_is_of_samples(h, samples, edge)
      spec low = grid.value_of(grid.lower_edge(edge, h.precision))

      // A bucket that's stored has a sample, and that's in the range.
      prove any sample in samples { low < sample <= grid.value_of(edge) }
      if samples.first_where(sample => low < sample <= grid.value_of(edge)) is some(inside) {
        spec bits = grid.bits_of(inside) else 0
        grid.same_bucket(edge, bits, h.precision)
        grid.bucket_stays_in_range(bits, h.precision, lowest, highest)
      }
    }
  }

  histogram.stored_are_limited(h, lowest, highest)
}

// Merging gives the histogram of both lists of samples.
pub fn merge_shard(edit h: Histogram, samples: [Sample], shard: Histogram, added: [Sample]) {
  proved require holds(h, samples), holds(shard, added), h.precision == shard.precision
  claim succeeds and holds(h, samples + added) and h.precision == shard.precision

  proof total_is_size(h, samples)
  proof total_is_size(shard, added)
  spec before = h
  h.merge(shard)
  proof histogram.all_counts_add_up(h, before, shard)
}

// Shards can be merged in any order, and give just what recording all of their samples does.
pub fn merging_matches_recording(shards: [List<Sample>], all: [Sample], error: F64) -> Bool {
  proved require is_permutation(shards.flat_map(shard => shard), all), 0.0 <= error < 1.0
  claim succeeds and result

  var merged = Histogram.new(error), seen = List<Sample>()
  for at, shard in shards {
    invariant identical(seen, shards[..at].flat_map(each => each))

    merge_shard(edit merged, seen, record_all(shard, error), shard)
    seen.extend(shard)
  }

  whole = record_all(all, error)
  proof samples_decide(merged, seen, whole, all)
  merged == whole
}

// Subtracting a shard undoes merging it.
pub fn subtracting_undoes_merging(h: Histogram, shard: Histogram) -> Bool {
  claim succeeds and result

  var changed = copy h
  changed.merge(shard) catch _ { return changed == h }
  changed.subtract(shard)
  changed == h
}

// Subtracting an earlier snapshot is never refused, and leaves the samples recorded since.
pub fn subtract_snapshot(
  edit h: Histogram,
  snapshot: Histogram,
  earlier: [Sample],
  since: [Sample],
) {
  proved require holds(h, earlier + since),
    holds(snapshot, earlier),
    h.precision == snapshot.precision
  claim succeeds and holds(h, since)

  proof whole_has_all_of_part(h, snapshot, since, earlier)
  spec before = h
  h.subtract(snapshot)
  proof histogram.all_counts_add_up(before, h, snapshot)
}

// A coarsened histogram holds the same samples, whatever calls made the finer one.
pub proof fn coarsening_keeps_the_samples(fine: Histogram, samples: [Sample], error: F64) {
  require holds(fine, samples)
  claim if fine.coarsened(error) returns coarse { holds(coarse, samples) }

  spec precision = grid.precision_for(error) else 0
  prove every edge: Bits {
    if precision <= fine.precision and grid.is_edge(edge, precision) {
      grid.is_edge(edge, fine.precision)
    }
  } by {
    if precision <= fine.precision { grid.coarse_edge_is_fine(edge, fine.precision, precision) }
  }
}

// Coarsening to any wider error gives just what recording with that error does.
pub fn coarsening_matches_recording(samples: [Sample], narrow: F64, wide: F64) -> Bool {
  proved require 0.0 <= narrow <= wide < 1.0
  claim succeeds and result

  fine = record_all(samples, narrow)
  coarse = fine.coarsened(wide)
  proof coarsening_keeps_the_samples(fine, samples, wide)
  direct = record_all(samples, wide)
  proof samples_decide(coarse, samples, direct, samples)
  coarse == direct
}

// Any histogram reads back from the form in which it's written.
pub proof fn written_form_reads_back(h: Histogram) {
  claim Histogram.from_stand_in(h.stand_in()) == h

  if Histogram.from_stand_in(h.stand_in()) is some(received) {
    histogram.same_cumulative_counts_are_equal(received, h)
  }
}
