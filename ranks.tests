test of_percent {
  0.0, 1000                                    => 1
  -0.0, 1000                                   => 1
  5e-324, 1000                                 => 1
  0.1, 1000                                    => 1
  0.11, 1000                                   => 2
  7.0, 100                                     => 7
  50.0, 4                                      => 2
  50.0, 5                                      => 3
  99.9, 1000                                   => 999
  99.9, 1001                                   => 1000
  100.0, 1000                                  => 1000
  100.0, 9_223_372_036_854_775_807             => 9_223_372_036_854_775_807
  50.0, 9_223_372_036_854_775_807              => 4_611_686_018_427_387_904
  99.99999999999999, 9_000_000_000_000_000_000 => 8_999_999_999_999_999_100
  0.0, 0                                       => 1
  100.0, 0                                     => 1
  5e-324, 9_223_372_036_854_775_807            => 1
  100.1, 0                                     => none
  101.0, 1000                                  => none
  200.0, 1000                                  => none
  1000.0, 1000                                 => none
  F64.max_value(), 1000                        => none
  F64.infinity(), 1000                         => none
  -5e-324, 1000                                => none
  100.00000000000001, 1000                     => none
  -1.0, 1000                                   => none
  F64.nan(), 1000                              => none
}

type Thousandths = Int where 1 <= it <= 100_000
type Total = Int where it >= 1

test "the rank is the lowest that covers the share" (thousandths: Thousandths, total: Total) {
  rank = of_percent(F64(thousandths) / 1000.0, total) else panic("the percent is in range")
  expect i128(rank - 1) * 100_000 < i128(thousandths) * total <= i128(rank) * 100_000
}

test "every percent with three places is read as it was written" {
  for thousandths in 1..=100_000 {
    expect of_percent(F64(thousandths) / 1000.0, 100_000) == thousandths
  }
}

test "a percent is accepted just when it's from 0 to 100, around every power of two and of ten" {
  twos = List.filled_by(2098, at => F64(1).ldexp(at - 1074))
  tens = List.filled_by(632, at => F64.from_decimal(1, at - 323))
  for power in twos + tens {
    for percent in [-power, power.nextafter(0.0), power, power.nextafter(F64.infinity())] {
      expect (of_percent(percent, 1000) is not none) == (0.0 <= percent <= 100.0)
    }
  }
}

type Fraction = Int where 0 <= it <= 1 << 53

test "a percent that takes all of a float's digits gets the rank that floats estimate" (
  fraction: Fraction,
  total: u32,
) {
  percent = 100.0 - 100.0 * F64(fraction).ldexp(-53)
  rank = of_percent(percent, total) else panic("the percent is in range")

  // Floats are good to 0.00001 of a rank at this size.
  estimate = percent * F64(total) / 100.0
  expect F64(rank - 1) - 1e-5 < estimate < F64(rank) + 1e-5
}
