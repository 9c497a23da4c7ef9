// The package's rules, as laws about its real calls. This file is only here for its proofs, and the
// package's users can't import it.
import ./grid { Bits }
import ./histogram { Histogram }

pub type Sample = F64 where 0.0 <= it <= F64.max_value()

// A histogram holds a list of samples if it has their true cumulative count at every edge. The laws
// show that each call keeps this true, and what follows from it.
pub spec fn holds(h: Histogram, samples: [Sample]) -> Bool {
  every edge: Bits {
    if grid.is_edge(edge, h.precision) { h.through(edge) == at_most(samples, grid.value_of(edge)) }
  }
}

pub spec fn at_most(samples: [Sample], limit: F64) -> Int {
  samples.count(sample => sample <= limit)
}

pub fn record_all(samples: [Sample], relative_error: F64) -> Histogram {
  claim succeeds == (0.0 <= relative_error < 1.0)
  claim if succeeds {
    holds(result, samples) and result.relative_error() <= relative_error
  }

  claim if succeeds { grid.precision_for(relative_error) == result.precision }

  var h = Histogram.new(relative_error)
  for at, sample in samples {
    invariant holds(h, samples[..at]) and grid.precision_for(relative_error) == h.precision

    proof total_is_size(h, samples[..at])
    h.record(sample)
  }

  h
}

pub proof fn total_is_size(h: Histogram, samples: [Sample]) {
  require holds(h, samples)
  claim h.total == samples.size

  grid.infinity_is_edge(h.precision)
  histogram.total_is_through_infinity(h)
}

// The value at each rank is within the relative error of the sample that sorting puts there.
pub proof fn ranks_are_within_error(h: Histogram, samples: [Sample], sorted: [Sample], rank: Int) {
  require holds(h, samples), is_permutation(sorted, samples), sorted.is_sorted()
  require 1 <= rank <= samples.size
  claim h.value_at_rank(rank) is some(value)
    and value.is_finite()
    and grid.bits_of(value) is some(estimate)
    and grid.bits_of(sorted[rank - 1]) is some(truth)
    and grid.is_within_error(estimate, truth, h.precision)

  total_is_size(h, samples)
  spec truth = grid.bits_of(sorted[rank - 1]) else 0
  prove every edge: Bits {
    if grid.is_edge(edge, h.precision) and h.through(edge - 1) < rank <= h.through(edge) {
      grid.midpoint(edge, h.precision) == grid.midpoint(truth, h.precision)
    }
  } by {
    if grid.is_edge(edge, h.precision) and h.through(edge - 1) < rank <= h.through(edge) {
      rank_is_in_bucket(h, samples, sorted, rank, edge)
    }
  }

  grid.midpoint_is_within_error(truth, h.precision)
  grid.midpoint_is_finite(truth, h.precision)
}

proof fn rank_is_in_bucket(
  h: Histogram,
  samples: [Sample],
  sorted: [Sample],
  rank: Int,
  edge: Bits,
) {
  require holds(h, samples), is_permutation(sorted, samples), sorted.is_sorted()
  require 1 <= rank <= sorted.size
  require grid.is_edge(edge, h.precision), h.through(edge - 1) < rank <= h.through(edge)

  spec truth = grid.bits_of(sorted[rank - 1]) else 0
  claim grid.midpoint(edge, h.precision) == grid.midpoint(truth, h.precision)

  rank_by_counting(samples, sorted, rank, grid.value_of(edge))
  prove truth <= edge
  if edge > 0 {
    spec low = grid.lower_edge(edge, h.precision)
    grid.edges_surround(edge, h.precision)
    grid.lower_edge_is_edge(edge, h.precision)
    histogram.flat_inside_bucket(h, edge, edge - 1)
    rank_by_counting(samples, sorted, rank, grid.value_of(low))
    prove low < truth
    grid.same_bucket(edge, truth, h.precision)
  }
}

proof fn rank_by_counting(samples: [Sample], sorted: [Sample], rank: Int, limit: F64) {
  require is_permutation(sorted, samples), sorted.is_sorted(), 1 <= rank <= sorted.size
  claim (sorted[rank - 1] <= limit) == (rank <= at_most(samples, limit))

  prove at_most(samples, limit) == at_most(sorted, limit)
  prove every i in 0..rank { sorted[i] <= sorted[rank - 1] }
  prove every i in rank - 1..sorted.size { sorted[rank - 1] <= sorted[i] }
  prove at_most(sorted, limit) == at_most(sorted[..rank], limit) + at_most(sorted[rank..], limit)
  prove at_most(sorted, limit)
    == at_most(sorted[..rank - 1], limit) + at_most(sorted[rank - 1..], limit)
}

// The true cumulative count is in the bracket, and at an edge the bracket is exact.
pub proof fn counts_are_bracketed(h: Histogram, samples: [Sample], limit: F64) {
  require holds(h, samples), not limit.is_nan()
  claim h.count_at_most(limit).low <= at_most(samples, limit) <= h.count_at_most(limit).high
  claim if grid.bits_of(limit) is some(bits) and grid.is_edge(bits, h.precision) {
    h.count_at_most(limit).low == h.count_at_most(limit).high
  }

  if grid.bits_of(limit) is some(bits) {
    grid.edges_surround(bits, h.precision)
    grid.buckets_nest(bits, h.precision, h.precision)
    grid.lower_edge_is_edge(bits, h.precision)
    prove at_most(samples, grid.value_of(grid.lower_edge(bits, h.precision)))
      <= at_most(samples, limit)
    prove at_most(samples, limit)
      <= at_most(samples, grid.value_of(grid.upper_edge(bits, h.precision)))
    if not grid.is_edge(bits, h.precision) { histogram.flat_inside_bucket(h, bits, bits) }
  }
}
