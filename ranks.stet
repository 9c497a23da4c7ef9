// Turns a percent into a rank, without the rounding of float arithmetic.

// Returns the rank, counted from 1, that a percentile has among `total` samples. It's the lowest
// that covers that share of them. Returns none unless the percent is from 0 to 100.
pub fn of_percent(percent: F64, total: Int) -> Int? {
  require total >= 0

  if not (0.0 <= percent <= 100.0) { return none }

  // The float 99.9 is a little more than 99.9, which would put it at the last of 1,000 samples. So
  // this uses the decimal that the caller wrote.
  (digits, exponent) = percent.decimal_digits() else panic("a percent in range is finite")

  // The rank is digits * total / 10^(2 - exponent). Rounding up after each division by 10 gives the
  // same answer as rounding up once, and needs no power that could overflow.
  var rank = i128(digits) * total
  for _ in exponent..2 { rank = (rank + 9) / 10 }
  max(Int.of(rank) else panic("a rank is at most the total"), 1)
}
