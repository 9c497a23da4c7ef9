// Facts about the floats that can stand for a bucket.

part of grid

// An estimate is finite, is in its bucket, and is within the error of every sample there.
pub proof fn estimate_is_within_error(
  estimate: Bits,
  bits: Bits,
  sample: Bits,
  precision: Precision,
) {
  require is_estimate(estimate, bits, precision)
  require sample < infinity, upper_edge(sample, precision) == upper_edge(bits, precision)
  claim estimate < infinity and upper_edge(estimate, precision) == upper_edge(bits, precision)
  claim is_within_error(estimate, sample, precision)

  edges_surround(sample, precision)
  if bits > 0 {
    spec first = lower_edge(bits, precision) + 1
    spec last = min(upper_edge(bits, precision), infinity - 1)
    same_bucket(bits, upper_edge(bits, precision), precision)
    same_bucket(sample, upper_edge(bits, precision), precision)
    same_bucket(bits, estimate, precision)

    // The estimate is near enough to both ends of the bucket, and the sample is between them.
    prove first <= sample <= last
    gap_is_shared(bits, first, precision)
    gap_is_shared(bits, last, precision)
    bucket_is_narrow(bits, precision)

    // What holds at each end carries over to the sample.
    leeway_grows_slowly(first, sample, precision)
    leeway_grows_slowly(sample, last, precision)
    leeway_is_the_error(estimate, sample, precision)
  }
}

// No float is left out that's in the bucket, and within the error of every sample there.
pub proof fn no_estimate_is_left_out(estimate: Bits, bits: Bits, precision: Precision) {
  spec first = lower_edge(bits, precision) + 1
  spec last = min(upper_edge(bits, precision), infinity - 1)

  require bits > 0, first <= estimate <= last
  require is_within_error(estimate, first, precision), is_within_error(estimate, last, precision)

  claim is_estimate(estimate, bits, precision)

  gap_is_shared(bits, first, precision)
  gap_is_shared(bits, last, precision)
  leeway_is_the_error(estimate, first, precision)
  leeway_is_the_error(estimate, last, precision)
}

// So every bucket that can have samples has an estimate.
pub proof fn midpoint_is_an_estimate(bits: Bits, precision: Precision) {
  require can_hold_sample(bits, precision)
  claim is_estimate(midpoint(bits, precision), bits, precision)

  if bits > 0 {
    spec first = lower_edge(bits, precision) + 1
    spec last = min(upper_edge(bits, precision), infinity - 1)
    same_bucket(bits, first, precision)
    same_bucket(bits, last, precision)
    midpoint_is_within_error(first, precision)
    midpoint_is_within_error(last, precision)
    no_estimate_is_left_out(midpoint(bits, precision), bits, precision)
  }
}

// A lower bucket's estimates are all below a higher one's.
pub proof fn estimates_are_in_order(a: Bits, b: Bits, precision: Precision) {
  require is_edge(a, precision), is_edge(b, precision)
  claim if a < b { estimates(a, precision).1 < estimates(b, precision).0 }

  if lower_edge(b, precision) < a < b { same_bucket(b, a, precision) }
}

// The floats in a bucket are evenly spaced.
proof fn gap_is_shared(a: Bits, b: Bits, precision: Precision) {
  require lower_edge(a, precision) < b <= upper_edge(a, precision)
  claim gap_doublings(a) == gap_doublings(b)

  same_bucket(a, b, precision)
  midpoint_is_near_in_bits(a, precision)
  midpoint_is_near_in_bits(b, precision)
}

proof fn exact_is_significand_times_gap(bits: Bits) {
  claim exact(bits) == significand(bits) * (1 << gap_doublings(bits))

  if bits > 0 { exact_is_linear(bits, (bits - 1) / (1 << 52)) }
}

proof fn leeway_is_the_error(estimate: Bits, sample: Bits, precision: Precision) {
  require gap_doublings(estimate) == gap_doublings(sample)
  claim ((exact(estimate) - exact(sample)).abs() * (2 << precision) <= exact(sample))
    == ((estimate - sample).abs() <= leeway(sample, precision))

  exact_is_significand_times_gap(estimate)
  spec gap = 1 << gap_doublings(sample)
  prove (exact(estimate) - exact(sample)).abs() == (estimate - sample).abs() * gap
  gap_cancels((estimate - sample).abs(), significand(sample), gap, 2 << precision)
}

proof fn gap_cancels(miss: Int, size: Int, gap: Int, parts: Int) {
  require miss >= 0, size >= 0, gap > 0, parts > 0
  claim (miss * gap * parts <= size * gap) == (miss <= size / parts)
}

// This is why it's enough to look at a bucket's first and last samples.
proof fn leeway_grows_slowly(a: Bits, b: Bits, precision: Precision) {
  require a <= b, gap_doublings(a) == gap_doublings(b)
  claim 0 <= leeway(b, precision) - leeway(a, precision) <= b - a
}
