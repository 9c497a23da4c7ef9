// Facts about a histogram and the samples that it holds, for the laws in proved.stet.

part of proved

proof fn rank_is_in_bucket(
  h: Histogram,
  samples: [Sample],
  sorted: [Sample],
  rank: Int,
  edge: Bits,
) {
  require holds(h, samples), is_permutation(sorted, samples), sorted.is_sorted()
  require 1 <= rank <= sorted.size
  require grid.is_edge(edge, h.precision), h.through(edge - 1) < rank <= h.through(edge)

  spec truth = grid.bits_of(sorted[rank - 1]) else 0
  claim grid.midpoint(edge, h.precision) == grid.midpoint(truth, h.precision)

  rank_by_counting(samples, sorted, rank, grid.value_of(edge))
  if edge > 0 {
    spec low = grid.lower_edge(edge, h.precision)
    grid.lower_edge_is_edge(edge, h.precision)
    rank_by_counting(samples, sorted, rank, grid.value_of(low))

    // Fewer than `rank` samples are at or below the lower edge, and at least that many are at or
    // below the upper one, so the sample at that rank is between them.
    prove low < truth <= edge
    grid.same_bucket(edge, truth, h.precision)
  }
}

proof fn rank_by_counting(samples: [Sample], sorted: [Sample], rank: Int, limit: F64) {
  require is_permutation(sorted, samples), sorted.is_sorted(), 1 <= rank <= sorted.size
  claim (sorted[rank - 1] <= limit) == (rank <= at_most(samples, limit))

  prove at_most(samples, limit) == at_most(sorted, limit)
  prove every i in 0..rank { sorted[i] <= sorted[rank - 1] }
  prove at_most(sorted, limit) == at_most(sorted[..rank], limit) + at_most(sorted[rank..], limit)
  prove at_most(sorted, limit)
    == at_most(sorted[..rank - 1], limit) + at_most(sorted[rank - 1..], limit)
}

spec fn in_bucket(samples: [Sample], edge: Bits, precision: Precision) -> Int {
  if edge == 0 { return at_most(samples, grid.value_of(0)) }
  if not grid.is_edge(edge, precision) { return 0 }
  at_most(samples, grid.value_of(edge))
    - at_most(samples, grid.value_of(grid.lower_edge(edge, precision)))
}

proof fn count_is_of_samples(h: Histogram, samples: [Sample], edge: Bits) {
  require holds(h, samples)
  claim h.count_in(edge) == in_bucket(samples, edge, h.precision)

  histogram.count_is_step(h, edge)
  grid.lower_edge_is_edge(edge, h.precision)
  if edge > 0 and grid.is_edge(edge, h.precision) {
    histogram.flat_inside_bucket(h, edge, edge - 1)
  }
}

proof fn whole_has_all_of_part(
  whole: Histogram,
  part: Histogram,
  rest: [Sample],
  in_part: [Sample],
) {
  require holds(whole, rest + in_part), holds(part, in_part), whole.precision == part.precision
  claim histogram.has_all(whole, part)

  prove every edge: Bits { part.count_in(edge) <= whole.count_in(edge) } by {
    count_is_of_samples(part, in_part, edge)
  }
}
