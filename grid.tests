const smallest = 5e-324

// Returns a bucket's lower edge, midpoint and upper edge.
fn bucket_at(value: F64, precision: Precision) -> (F64, F64, F64) {
  bits = bits_of(value) else panic("the tests only use samples")
  (
    value_of(lower_edge(bits, precision)),
    value_of(midpoint(bits, precision)),
    value_of(upper_edge(bits, precision)),
  )
}

test "a value is in the bucket that ends at or above it" {
  expect bucket_at(0.0, 2) == (0.0, 0.0, 0.0)
  expect bucket_at(-0.0, 2) == (0.0, 0.0, 0.0)
  expect bucket_at(1.0, 2) == (0.875, 0.9375, 1.0)
  expect bucket_at(1.1, 2) == (1.0, 1.125, 1.25)
  expect bucket_at(1.25, 2) == (1.0, 1.125, 1.25)
  expect bucket_at(1000.0, 0) == (512.0, 768.0, 1024.0)
  expect bucket_at(1000.0, 6) == (992.0, 996.0, 1000.0)
  expect bucket_at(smallest, 0) == (0.0, smallest, smallest)
  expect bucket_at(9.0 * smallest, 1) == (8.0 * smallest, 10.0 * smallest, 12.0 * smallest)
}

test "the last bucket ends at infinity, and its midpoint is finite" {
  expect bucket_at(F64.max_value(), 0) == (F64(1).ldexp(1023), F64(1.5).ldexp(1023), F64.infinity())
}

test precision_for {
  0.99          => 0
  0.5           => 0
  0.49          => 1
  0.01          => 6
  0.0078125     => 6
  0.001         => 9
  F64.epsilon() => 51
  1e-300        => 52
  0.0           => 52
  1.0           => none
  -0.01         => none
  F64.nan()     => none
}

test "a negative number or NaN has no place on the grid" {
  expect bits_of(each(-smallest, -1.0, -F64.infinity(), F64.nan())) is none
}

test "the error is half of a bucket's share of its power of two" {
  for precision in 0..52 {
    expect relative_error(precision) == F64(0.5).ldexp(-precision)
  }

  expect relative_error(52) == 0.0
}

test "every power of two is split into equal buckets" {
  for exponent in -1070..=1022 {
    start = F64(1).ldexp(exponent)
    width = start / 8.0
    for step in 0..8 {
      low = start + F64(step) * width
      expect bucket_at(low + width, 3) == (low, low + width / 2.0, low + width)
      expect bucket_at(low.nextafter(F64.infinity()), 3) == bucket_at(low + width, 3)
    }
  }
}

test "the first, last and some middle buckets of every power of two are equal, at every precision" {
  for exponent in -1074..=1023 {
    start = F64(1).ldexp(exponent)
    for precision in 0..=52 {
      width = max(start.ldexp(-precision), smallest)
      count = (start / width).to_int() else panic("a power of two has at most 2^52 buckets")
      for step in [0, count / 3, count / 2, count - 1] {
        low = start + F64(step) * width
        first = low.nextafter(F64.infinity())
        middle = if first == low + width { first } else { low + width / 2.0 }
        expect bucket_at(first, precision) == (low, middle, low + width)
        expect bucket_at(low + width, precision) == (low, middle, low + width)
      }
    }
  }
}

test "the midpoint is within the error at both ends of every power of two, at every precision" {
  for exponent in -1074..=1023 {
    power = F64(1).ldexp(exponent)
    for value in [power.nextafter(0.0), power, power.nextafter(F64.infinity()), F64.max_value()] {
      for precision in 0..=52 {
        (_, middle, _) = bucket_at(value, precision)

        // The difference and the scaling are both exact.
        expect (middle - value).abs().ldexp(precision + 1) <= value
        if precision == 52 { expect middle == value }
      }
    }
  }
}

fn estimates_at(value: F64, precision: Precision) -> (F64, F64) {
  (least, greatest) = estimates(bits_of(value) else panic("the tests only use samples"), precision)
  (value_of(least), value_of(greatest))
}

test "a bucket's estimates are within the error of both of its ends" {
  expect estimates_at(0.0, 1) == (0.0, 0.0)
  expect estimates_at(smallest, 1) == (smallest, smallest)
  expect estimates_at(0.3, 52) == (0.3, 0.3)
  expect estimates_at(1000.0, 1) == (F64(768).nextafter(1e3), F64(960).nextafter(1e3))
  expect estimates_at(70.0, 6) == (70.0 - 70.0 / 128.0, (69.0 + 69.0 / 128.0).nextafter(1e3))
  expect estimates_at(F64.max_value(), 51) == (F64.max_value(), F64.max_value())
}

test "the estimates are just the floats that serve a whole bucket, among the smallest floats" {
  for precision in 0..=6 {
    for bits in 1..=300 {
      (least, greatest) = estimates(bits, precision)
      first = lower_edge(bits, precision) + 1
      last = upper_edge(bits, precision)
      for estimate in first - 1..=last + 1 {
        is_near =
          [first, last].all(sample => (estimate - sample).abs() * (2 << precision) <= sample)
        expect (least <= estimate <= greatest) == (first <= estimate <= last and is_near)
      }
    }
  }
}
