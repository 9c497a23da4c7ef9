// Facts about where the buckets are.

part of grid

// A float is between its bucket's edges, and only zero is in the bucket for zeros.
pub proof fn edges_surround(bits: Bits, precision: Precision) {
  claim bits <= upper_edge(bits, precision)
  claim (upper_edge(bits, precision) == 0) == (bits == 0)
  claim bits == 0 or lower_edge(bits, precision) < bits
}

proof fn run_shares_high_bits(a: Bits, b: Bits, shift: Precision) {
  spec mask = (1 << shift) - 1

  require (a & ~mask) <= b <= (a | mask)

  claim (a & ~mask) == (b & ~mask) and (a | mask) == (b | mask)
  claim shift > 0 and a.bit_width() <= shift or a.bit_width() == b.bit_width()

  prove a >> shift == b >> shift
  width_after_shift(b, shift)
}

proof fn width_after_shift(bits: Bits, shift: Precision) {
  claim (bits >> shift).bit_width() == max(bits.bit_width() - shift, 0)
}

// Every float between a bucket's edges is in that bucket.
pub proof fn same_bucket(a: Bits, b: Bits, precision: Precision) {
  require lower_edge(a, precision) < b <= upper_edge(a, precision)
  claim lower_edge(b, precision) == lower_edge(a, precision)
  claim upper_edge(b, precision) == upper_edge(a, precision)

  run_shares_high_bits(a - 1, b - 1, shift_above(a - 1, precision))
}

// A larger float is never in a lower bucket.
pub proof fn buckets_are_in_order(a: Bits, b: Bits, precision: Precision) {
  require a <= b
  claim upper_edge(a, precision) <= upper_edge(b, precision)

  if 0 < a and b <= upper_edge(a, precision) { same_bucket(a, b, precision) }
}

// A fine bucket lies wholly inside one coarse bucket.
pub proof fn buckets_nest(bits: Bits, fine: Precision, coarse: Precision) {
  require coarse <= fine
  claim upper_edge(upper_edge(bits, fine), coarse) == upper_edge(bits, coarse)

  edges_surround(bits, fine)
  edges_surround(bits, coarse)
  prove upper_edge(bits, fine) <= upper_edge(bits, coarse)
  if bits > 0 { same_bucket(bits, upper_edge(bits, fine), coarse) }
}

// A bucket starts where another ends.
pub proof fn lower_edge_is_edge(bits: Bits, precision: Precision) {
  spec low = lower_edge(bits, precision)
  claim upper_edge(low, precision) == low
  edges_surround(bits, precision)
  if upper_edge(low, precision) > low {
    same_bucket(bits, low + 1, precision)
    same_bucket(low, low + 1, precision)
  }
}

proof fn bucket_is_narrow(bits: Bits, precision: Precision) {
  require bits > 0

  spec width = upper_edge(bits, precision) - lower_edge(bits, precision)
  spec shift = shift_above(bits - 1, precision)
  claim width == 1 << shift
  claim shift == 0 or 1 << (shift + precision) <= min(bits, 1 << 52)
}

proof fn midpoint_is_near_in_bits(bits: Bits, precision: Precision) {
  require bits > 0

  spec middle = midpoint(bits, precision)
  claim middle > 0 and (middle - 1) / (1 << 52) == (bits - 1) / (1 << 52)
  claim (middle - bits).abs() * (2 << precision) <= min(bits, 1 << 52)
  claim precision < 52 or middle == bits

  spec shift = shift_above(bits - 1, precision)
  edges_surround(bits, precision)
  bucket_is_narrow(bits, precision)
  prove shift > 0 or middle == bits

  // The midpoint is at most half of the bucket's width away.
  prove (middle - bits).abs() * 2 <= 1 << shift
  shift_of_sum(shift, precision)
}

// Floats are evenly spaced from one power of two up to the next.
proof fn exact_is_linear(bits: Bits, exponent: Int) {
  require bits > 0, exponent == (bits - 1) / (1 << 52)
  claim exact(bits)
    == if exponent == 0 {
      bits
    } else {
      (bits - (exponent - 1) * (1 << 52)) * (1 << (exponent - 1))
    }
}

// This holds for every float, including the subnormal ones.
pub proof fn midpoint_is_within_error(bits: Bits, precision: Precision) {
  claim is_within_error(midpoint(bits, precision), bits, precision)

  if bits > 0 {
    midpoint_is_near_in_bits(bits, precision)
    exact_is_linear(bits, (bits - 1) / (1 << 52))
    exact_is_linear(midpoint(bits, precision), (bits - 1) / (1 << 52))
  }
}

// Moving a float up to its bucket's edge never takes it past another edge.
pub proof fn edges_compare_alike(bits: Bits, precision: Precision) {
  claim every edge: Bits {
    if is_edge(edge, precision) { (upper_edge(bits, precision) <= edge) == (bits <= edge) }
  } by {
    if bits <= edge { buckets_are_in_order(bits, edge, precision) }
  }
}

// The last bucket ends at infinity, but its midpoint is below that.
pub proof fn midpoint_is_finite(bits: Bits, precision: Precision) {
  require bits < infinity
  claim midpoint(bits, precision) < infinity
}

pub proof fn midpoint_is_in_bucket(bits: Bits, precision: Precision) {
  spec middle = midpoint(bits, precision)
  claim upper_edge(middle, precision) == upper_edge(bits, precision)
  claim midpoint(middle, precision) == middle
  claim if can_hold_sample(bits, precision) { middle < infinity }

  if bits > 0 { same_bucket(bits, middle, precision) }
}

pub proof fn infinity_is_edge(precision: Precision) { claim is_edge(infinity, precision) }

pub proof fn coarse_edge_is_fine(bits: Bits, fine: Precision, coarse: Precision) {
  require coarse <= fine
  claim if is_edge(bits, coarse) { is_edge(bits, fine) }
}

// `exact` agrees with the floats about zero, one and order.
pub proof fn exact_agrees_with_floats(a: Bits, b: Bits) {
  claim exact(0) == 0 and value_of(0) == 0.0
  claim exact(one) == 1 << 1074 and value_of(one) == 1.0
  claim (value_of(a) < value_of(b)) == (exact(a) < exact(b))

  if a < b { exact_grows(a, b) }
}

proof fn exact_grows(a: Bits, b: Bits) {
  require a < b
  claim 0 <= exact(a) < exact(b)
}

proof fn relative_errors_are_exact() {
  claim every precision in 0..52 {
    relative_error(precision) == value_of((1022 - precision) * (1 << 52))
  }
}

// The precision that's picked for an error keeps to that error.
pub proof fn precision_keeps_to_error(estimate: F64, truth: F64, error: F64, precision: Precision) {
  require precision_for(error) == precision
  require bits_of(estimate) is some(estimated)
    and bits_of(truth) is some(actual)
    and is_within_error(estimated, actual, precision)
  claim is_within(estimate, truth, error)

  if precision < 52 {
    spec kept = (1022 - precision) * (1 << 52)
    spec allowed = bits_of(error) else 0
    relative_errors_are_exact()
    prove kept <= allowed
    prove exact(kept) * (2 << precision) == exact(one)
  }
}
