// Where the buckets are.
//
// This module works on the bit patterns of floats that aren't negative. Those are in the same order
// as the floats, and are evenly spaced between one power of two and the next, so a bucket is just
// an aligned run of patterns, and no float is ever rounded.
//
// A bucket includes its upper edge and not its lower one. Zero has a bucket to itself.

part proofs/grid, proofs/spacing, proofs/estimates

const fraction_bits = 52
const one = 0x3ff0_0000_0000_0000
pub const infinity = 0x7ff0_0000_0000_0000

// A float from zero to infinity. Infinity is never a sample, but is the last bucket's upper edge.
pub type Bits = Int where 0 <= it <= infinity

// Each power of two is split into 2^precision buckets. At the finest, each holds a single float.
pub type Precision = Int where 0 <= it <= fraction_bits

// Returns none for a negative number or NaN.
pub fn bits_of(value: F64) -> Bits? {
  claim (result is not none) == (value >= 0.0)
  claim if result is some(bits) { F64.from_bits(u64(bits)) == value }

  if value >= 0.0 { Bits(Int(value.abs().bits())) } else { none }
}

pub fn value_of(bits: Bits) -> F64 {
  claim result.bits() == u64(bits)

  F64.from_bits(u64(bits))
}

// The most by which a bucket's midpoint can differ from a sample in it, relative to that sample.
pub fn relative_error(precision: Precision) -> F64 {
  claim if precision < 52 { result * F64(2 << precision) == 1.0 } else { result == 0.0 }

  if precision == fraction_bits { 0.0 } else { 1.0 / F64(2 << precision) }
}

// Returns the lowest precision that's within this error. It's none unless the error is in [0, 1).
pub fn precision_for(error: F64) -> Precision? {
  claim (result is not none) == (0.0 <= error < 1.0)
  claim if result is some(precision) { relative_error(precision) <= error }
  claim if result is some(precision) {
    every lower in 0..precision { relative_error(lower) > error }
  }

  if not (0.0 <= error < 1.0) { return none }
  for precision in 0..fraction_bits {
    if relative_error(precision) <= error { return precision }
  }

  fraction_bits
}

// Returns the least edge that's at least `bits`, which is the upper edge of its bucket.
pub fn upper_edge(bits: Bits, precision: Precision) -> Bits {
  if bits == 0 { 0 } else { ((bits - 1) | (width_above(bits - 1, precision) - 1)) + 1 }
}

// Returns the lower edge of the bucket that `bits` is in.
pub fn lower_edge(bits: Bits, precision: Precision) -> Bits {
  if bits == 0 { 0 } else { (bits - 1) & ~(width_above(bits - 1, precision) - 1) }
}

// Returns the float that stands for all of the bucket that `bits` is in. This rounds up, so that a
// bucket of one float gives that float.
pub fn midpoint(bits: Bits, precision: Precision) -> Bits {
  low = lower_edge(bits, precision)
  low + (upper_edge(bits, precision) - low + 1) / 2
}

// Returns the least and the greatest float that can stand for all of the bucket that `bits` is in:
// those in it that are within the error of every sample that it could hold. The bucket is up to
// twice as wide as the error, so that can leave little but its midpoint.
pub fn estimates(bits: Bits, precision: Precision) -> (Bits, Bits) {
  if bits == 0 { return (0, 0) }

  first = lower_edge(bits, precision) + 1
  last = min(upper_edge(bits, precision), infinity - 1)
  (max(first, last - leeway(last, precision)), min(last, first + leeway(first, precision)))
}

// Returns the number of floats by which an estimate in the same bucket can miss this sample.
fn leeway(bits: Bits, precision: Precision) -> Int { significand(bits) / (2 << precision) }

// A float is its significand times the gap between it and the float below.
pub fn significand(bits: Bits) -> Int { bits - gap_doublings(bits) * (1 << fraction_bits) }

// That gap is the smallest float, doubled this many times.
pub fn gap_doublings(bits: Bits) -> Int { max((bits - 1) / (1 << fraction_bits) - 1, 0) }

// Returns the number of floats in the bucket that has the next float after `bits`.
fn width_above(bits: Bits, precision: Precision) -> Int { 1 << shift_above(bits, precision) }

fn shift_above(bits: Bits, precision: Precision) -> Int {
  // A subnormal float has fewer significant bits than the rest, so its bucket has to be narrower.
  significant_bits = min(bits.bit_width() - 1, fraction_bits)
  max(significant_bits - precision, 0)
}

// The number that a bit pattern stands for in IEEE 754, as a multiple of the smallest float.
pub spec fn exact(bits: Bits) -> Int {
  exponent = bits / (1 << 52)
  fraction = bits % (1 << 52)
  if exponent == 0 { fraction } else { ((1 << 52) + fraction) * (1 << (exponent - 1)) }
}

// Whether an estimate is within a precision's relative error of the truth, in exact arithmetic.
pub spec fn is_within_error(estimate: Bits, truth: Bits, precision: Precision) -> Bool {
  (exact(estimate) - exact(truth)).abs() * (2 << precision) <= exact(truth)
    and (precision < 52 or estimate == truth)
}

// Whether |estimate - truth| <= error * truth, for the numbers that these floats stand for. This
// says nothing of buckets or precisions.
pub spec fn is_within(estimate: F64, truth: F64, error: F64) -> Bool {
  bits_of(estimate) is some(estimated)
    and bits_of(truth) is some(actual)
    and bits_of(error) is some(allowed)
    and (exact(estimated) - exact(actual)).abs() * exact(one) <= exact(allowed) * exact(actual)
}

// Whether a float is one of those that can stand for the bucket that `bits` is in.
pub spec fn is_estimate(estimate: Bits, bits: Bits, precision: Precision) -> Bool {
  (least, greatest) = estimates(bits, precision)
  least <= estimate <= greatest
}

pub spec fn is_edge(bits: Bits, precision: Precision) -> Bool {
  upper_edge(bits, precision) == bits
}

// Whether the bucket that `bits` is in can hold a sample. Infinity is an edge but never a sample,
// and at the finest precision it has a bucket to itself.
pub spec fn can_hold_sample(bits: Bits, precision: Precision) -> Bool {
  bits < infinity or precision < 52
}

// A power of two, counted in doublings of the smallest float. So 1074 is 1.0, and 2098 is infinity.
pub type Power = Int where 0 <= it <= 2098

// The width of each bucket from this power of two up to the next, as a multiple of the smallest
// float. The very lowest powers have too few floats to go round, and get a bucket for each.
pub spec fn equal_width(power: Power, precision: Precision) -> Int {
  1 << max(power - precision, 0)
}

// Whether a float is zero, or is from one power of two up to another.
pub spec fn is_in_range(bits: Bits, lowest: Power, highest: Power) -> Bool {
  bits == 0 or 1 << lowest <= exact(bits) <= 1 << highest
}
