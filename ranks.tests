test of_percent {
  0.0, 1000                                    => 1
  -0.0, 1000                                   => 1
  5e-324, 1000                                 => 1
  0.1, 1000                                    => 1
  0.11, 1000                                   => 2
  7.0, 100                                     => 7
  50.0, 4                                      => 2
  50.0, 5                                      => 3
  99.9, 1000                                   => 999
  99.9, 1001                                   => 1000
  100.0, 1000                                  => 1000
  100.0, 9_223_372_036_854_775_807             => 9_223_372_036_854_775_807
  50.0, 9_223_372_036_854_775_807              => 4_611_686_018_427_387_904
  99.99999999999999, 9_000_000_000_000_000_000 => 8_999_999_999_999_999_100
  100.00000000000001, 1000                     => none
  -1.0, 1000                                   => none
  F64.nan(), 1000                              => none
}

type Thousandths = Int where 1 <= it <= 100_000
type Total = Int where it >= 1

test "the rank is the lowest that covers the share" (thousandths: Thousandths, total: Total) {
  rank = of_percent(F64(thousandths) / 1000.0, total) else panic("the percent is in range")
  expect i128(rank - 1) * 100_000 < i128(thousandths) * total <= i128(rank) * 100_000
}
