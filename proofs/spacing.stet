// Where the edges are, as numbers. The other laws take an edge to be whatever `upper_edge` returns,
// and these say what that is without looking at how it's worked out.

part of grid

// Each power of two is split into equal buckets. A float's bucket runs from the multiple of their
// width that's just below it to the next, and its midpoint is halfway, unless it's the only float
// there.
pub proof fn buckets_are_equal(bits: Bits, power: Power, precision: Precision) {
  require 1 << power < exact(bits) <= 2 << power

  spec width = equal_width(power, precision)
  spec low = exact(lower_edge(bits, precision))
  spec high = exact(upper_edge(bits, precision))
  spec middle = exact(midpoint(bits, precision))
  claim 1 << power <= low < exact(bits) <= high <= 2 << power
  claim high - low == width
  claim low % width == 0
  claim if upper_edge(bits, precision) - lower_edge(bits, precision) == 1 {
    middle == high
  } else {
    middle - low == high - middle
  }

  power_is_found(bits, power)
  spec start = start_of(power)
  spec step = step_of(power)
  spec shift = shift_above(bits - 1, precision)
  bucket_in_bits(bits, power, precision)
  exact_in_power(bits, power)
  exact_in_power(lower_edge(bits, precision), power)
  exact_in_power(upper_edge(bits, precision), power)
  exact_in_power(midpoint(bits, precision), power)
  shift_of_sum(shift, step)
  prove width == (1 << shift) * (1 << step)
  shift_of_sum(min(power, 52), step)
  shift_of_sum(min(power, 52) - shift, shift)
  spec before = (lower_edge(bits, precision) - start) / (1 << shift)
  prove lower_edge(bits, precision) - start == before * (1 << shift)

  // The power of two is a whole number of buckets, and so is the way from it to the lower edge.
  prove low == ((1 << (min(power, 52) - shift)) + before) * width
}

// So the edges are just the multiples of that width.
pub proof fn edges_are_multiples(bits: Bits, power: Power, precision: Precision) {
  require 1 << power < exact(bits) <= 2 << power

  spec width = equal_width(power, precision)
  claim is_edge(bits, precision) == (exact(bits) % width == 0)

  buckets_are_equal(bits, power, precision)
  exact_agrees_with_floats(bits, upper_edge(bits, precision))
  next_multiple(exact(lower_edge(bits, precision)), width, exact(bits))
}

proof fn next_multiple(low: Int, width: Int, number: Int) {
  require low >= 0, width > 0, low % width == 0, low < number <= low + width
  claim (number % width == 0) == (number == low + width)
}

proof fn multiple_divides(times: Int, width: Int) {
  require times >= 0, width > 0
  claim (times * width) % width == 0 and (times * width) / width == times
}

// Every float above the smallest is in one of those powers of two, and the smallest has a bucket to
// itself, as zero does.
pub proof fn powers_cover_the_floats(bits: Bits, precision: Precision) {
  claim if bits <= 1 {
    lower_edge(bits, precision) == 0
      and midpoint(bits, precision) == bits
      and upper_edge(bits, precision) == bits
  } else {
    1 << power_below(bits) < exact(bits) <= 2 << power_below(bits)
  }

  if bits > 1 { is_in_its_power(bits) }
}

// The bit pattern of a power of two.
spec fn start_of(power: Power) -> Bits {
  if power < 52 { 1 << power } else { (power - 51) * (1 << 52) }
}

// The floats from this power of two to the next are 2^step smallest floats apart.
spec fn step_of(power: Power) -> Int { max(power - 52, 0) }

// The highest power of two that's below a float.
spec fn power_below(bits: Bits) -> Power {
  if bits <= 1 << 52 { max((bits - 1).bit_width() - 1, 0) } else { (bits - 1) / (1 << 52) + 51 }
}

proof fn exact_in_power(bits: Bits, power: Power) {
  require start_of(power) <= bits <= start_of(power) + (1 << min(power, 52))
  claim exact(bits) == (1 << power) + (bits - start_of(power)) * (1 << step_of(power))

  shift_of_sum(min(power, 52), step_of(power))
}

proof fn is_in_its_power(bits: Bits) {
  require bits > 1

  spec power = power_below(bits)
  claim 1 << power < exact(bits) <= 2 << power

  exact_in_power(bits, power)
}

proof fn power_is_found(bits: Bits, power: Power) {
  require 1 << power < exact(bits) <= 2 << power
  claim bits > 1 and power == power_below(bits)

  is_in_its_power(bits)
}

proof fn powers_are_in_order(a: Power, b: Power) {
  claim if a < b { 2 << a <= 1 << b }
}

// The same facts as `buckets_are_equal`, in bit patterns.
proof fn bucket_in_bits(bits: Bits, power: Power, precision: Precision) {
  require bits > 1, power == power_below(bits)

  spec start = start_of(power)
  spec low = lower_edge(bits, precision)
  spec high = upper_edge(bits, precision)
  spec shift = shift_above(bits - 1, precision)
  claim shift == max(min(power, 52) - precision, 0)
  claim start <= low < bits <= high <= start + (1 << min(power, 52))
  claim high - low == 1 << shift
  claim (low - start) % (1 << shift) == 0

  bucket_is_narrow(bits, precision)
  start_is_aligned(power, shift)
  run_is_aligned(bits - 1, start, shift)
  run_is_aligned(bits - 1, start + (1 << min(power, 52)), shift)
}

proof fn start_is_aligned(power: Power, shift: Precision) {
  require shift <= power < 2098

  spec mask = (1 << shift) - 1
  claim (start_of(power) & mask) == 0 and ((start_of(power) + (1 << min(power, 52))) & mask) == 0
}

// An aligned run of patterns is wholly on one side of any aligned pattern.
proof fn run_is_aligned(bits: Bits, aligned: Bits, shift: Precision) {
  spec mask = (1 << shift) - 1

  require (aligned & mask) == 0

  claim if aligned <= bits {
    aligned <= (bits & ~mask) and ((bits & ~mask) - aligned) % (1 << shift) == 0
  } else {
    (bits | mask) < aligned
  }
}

// A range that ends at powers of two has the whole bucket of each float in it.
pub proof fn bucket_stays_in_range(
  bits: Bits,
  precision: Precision,
  lowest: Power,
  highest: Power,
) {
  require is_in_range(bits, lowest, highest)
  claim is_in_range(upper_edge(bits, precision), lowest, highest)

  if bits > 1 { buckets_are_equal(bits, power_below(bits), precision) }
}

// A range has only so many edges: those that split its powers of two, its lowest power, and zero.
pub proof fn edges_are_limited(edges: [Bits], precision: Precision, lowest: Power, highest: Power) {
  require lowest <= highest, edges.all_distinct(edge => edge)
  require every edge in edges {
    is_edge(edge, precision) and is_in_range(edge, lowest, highest)
  }

  claim edges.size <= (highest - lowest) * (1 << precision) + 2

  spec first = lowest * (1 << precision)
  spec last = highest * (1 << precision)
  prove every edge in edges { edge == 0 or first <= number_of(edge, precision) <= last } by {
    if edge > 0 { number_is_in_range(edge, precision, lowest, highest) }
  }

  prove every j in 0..edges.size {
    every i in 0..j {
      edges[i] == 0
        or edges[j] == 0
        or number_of(edges[i], precision) != number_of(edges[j], precision)
    }
  } by {
    if edges[i] > 0 and edges[j] > 0 { numbers_differ(edges[i], edges[j], precision) }
  }

  // The edges have different numbers, and zero takes the one before the first.
  pigeonhole_in_range(
    edges,
    edge => if edge == 0 { first - 1 } else { number_of(edge, precision) },
    first - 1,
    last + 1,
  )
}

// Numbers the edges above zero, so that each power of two is 2^precision on from the one before.
spec fn number_of(edge: Bits, precision: Precision) -> Int {
  opaque

  if edge <= 1 { return 0 }
  power = power_below(edge)
  (power + 1) * (1 << precision) - buckets_left(edge, power, precision)
}

// The number of buckets from an edge up to the next power of two.
spec fn buckets_left(edge: Bits, power: Power, precision: Precision) -> Int {
  ((2 << power) - exact(edge)) / equal_width(power, precision)
}

proof fn buckets_left_are_whole(edge: Bits, precision: Precision) {
  require edge > 1, is_edge(edge, precision)

  spec power = power_below(edge)
  spec left = buckets_left(edge, power, precision)
  claim 1 << power < exact(edge) <= 2 << power
  claim exact(edge) == (2 << power) - left * equal_width(power, precision)
  claim 0 <= left < 1 << precision

  spec width = equal_width(power, precision)
  spec count = 1 << min(power, precision)
  is_in_its_power(edge)
  edges_are_multiples(edge, power, precision)
  shift_of_sum(min(power, precision), max(power - precision, 0))
  spec below = exact(edge) / width
  multiple_divides(2 * count - below, width)
}

proof fn number_is_in_range(edge: Bits, precision: Precision, lowest: Power, highest: Power) {
  require edge > 0, is_edge(edge, precision), is_in_range(edge, lowest, highest)
  claim lowest * (1 << precision) <= number_of(edge, precision) <= highest * (1 << precision)

  if edge > 1 {
    spec power = power_below(edge)
    buckets_left_are_whole(edge, precision)
    powers_are_in_order(power + 1, lowest)

    // The only edge that belongs to a power below the range is the range's lowest.
    prove lowest <= power or buckets_left(edge, power, precision) == 0
  }
}

proof fn numbers_differ(a: Bits, b: Bits, precision: Precision) {
  require a > 0, b > 0, a != b, is_edge(a, precision), is_edge(b, precision)
  claim number_of(a, precision) != number_of(b, precision)

  if a > 1 { buckets_left_are_whole(a, precision) }
  if b > 1 { buckets_left_are_whole(b, precision) }
  exact_grows(min(a, b), max(a, b))
}
