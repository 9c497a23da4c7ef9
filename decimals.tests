fn bits(value: F64) -> Bits { grid.bits_of(value) else panic("the tests only use samples") }

fn roundest_of(least: F64, middle: F64, greatest: F64) -> F64 {
  roundest(bits(least), bits(middle), bits(greatest))
}

test "fewer digits win, however far they are from the middle" {
  expect roundest_of(6849.0, 6880.0, 6901.0) == 6900.0
  expect roundest_of(0.01233, 0.01239, 0.01245) == 0.0124
  expect roundest_of(0.99, 1.19, 1.21) == 1.0
  expect roundest_of(9.91, 9.92, 10.5) == 10.0
}

test "both ends are in the range, and the floats beside them aren't" {
  expect roundest_of(0.3, 0.33, 0.39) == 0.3
  expect roundest_of(0.31, 0.33, 0.4) == 0.4
  expect roundest_of(F64(0.3).nextafter(1.0), 0.33, F64(0.4).nextafter(0.0)) == 0.33
}

test "of equally round numbers, the nearest wins, and then the lower" {
  expect roundest_of(769.0, 896.0, 1024.0) == 900.0
  expect roundest_of(769.0, 951.0, 1024.0) == 1000.0
  expect roundest_of(769.0, 950.0, 1024.0) == 900.0
  expect roundest_of(56.1, 56.25, 56.4) == 56.2
  expect roundest_of(56.6, 56.75, 56.9) == 56.7
}

test "a middle that only prints as if it were halfway isn't a tie" {
  // The float 0.15 is a little less than 0.15, and the float 0.45 is a little more than 0.45.
  expect roundest_of(0.1, 0.15, 0.2) == 0.1
  expect roundest_of(0.4, 0.45, 0.5) == 0.5
  expect roundest_of(1e-323, 1.5e-323, 2e-323) == 1e-323
}

test "the middle is the answer if nothing is rounder" {
  expect roundest_of(0.0, 0.0, 0.0) == 0.0
  expect roundest_of(100.0, 300.0, 1000.0) == 300.0
  expect roundest_of(0.30000000000000004, 0.3000000000000001, 0.30000000000000016)
    == 0.3000000000000001
}

test "a decimal that's too large for a float is passed over" {
  expect roundest_of(1.7e308, 1.79e308, F64.max_value()) == 1.7e308
}
