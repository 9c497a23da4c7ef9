// Turns a percent into a rank, without the rounding of float arithmetic.
//
// The float 99.9 is a little more than 99.9, which would put it at the last of 1,000 samples. So a
// percent is read as the decimal that it prints as, which is the one that the caller wrote.

// Returns the rank, counted from 1, that a percentile has among `total` samples. It's the lowest
// that covers that share of them. Returns none unless the percent is from 0 to 100.
pub fn of_percent(percent: F64, total: Int) -> Int? {
  require total >= 0
  claim never panics
  claim (result is not none) == is_percent(percent)
  claim if result is some(rank) { is_nearest_rank(rank, percent, total) }

  // No percentile falls off either end of the samples.
  claim if result is some(rank) { 1 <= rank <= max(total, 1) }

  // The standard library's digits are only tested against the float that they came from.
  tested claim (result is not none) == (0.0 <= percent <= 100.0)

  (digits, exponent) = try percent.decimal_digits()
  if digits < 0 or (digits > 0 and exponent > 2) { return none }

  // The percent's share of the samples is digits / 10^places, which can't be more than the whole.
  places = max(2 - exponent, 0)
  if divide_rounding_up(digits, places) > 1 { return none }
  max(Int(divide_rounding_up(i128(digits) * total, places)), 1)
}

// Divides by 10^places. Rounding up after each division by 10 gives the same answer as rounding up
// once, and needs no power that could overflow.
fn divide_rounding_up(number: i128, places: Int) -> i128 {
  require 0 <= number <= i128.max_value() - 9, places >= 0
  claim 0 <= result <= number
  claim (result - 1) * pow10(places) < number <= result * pow10(places)

  var quotient = number
  for done in 0..places {
    invariant (quotient - 1) * pow10(done) < number <= quotient * pow10(done)

    quotient = (quotient + 9) / 10
  }

  quotient
}

// Whether the decimal that a float prints as is from 0 to 100.
pub spec fn is_percent(percent: F64) -> Bool {
  percent.decimal_digits() is some((digits, _)) and digits >= 0 and covers(100, 100, percent)
}

// Whether this is the lowest rank, counted from 1, that covers the percent.
pub spec fn is_nearest_rank(rank: Int, percent: F64, total: Int) -> Bool {
  rank >= 1 and covers(rank, total, percent) and (rank == 1 or not covers(rank - 1, total, percent))
}

// Whether `count` out of `total` is at least this percent, in exact arithmetic. The percent is
// digits * 10^exponent, and `pow10` is 1 on whichever side has a negative power.
pub spec fn covers(count: Int, total: Int, percent: F64) -> Bool {
  (digits, exponent) = percent.decimal_digits() else return false
  count * 100 * pow10(-exponent) >= total * digits * pow10(exponent)
}

// Whether one percent is at most another, as the decimals that they print as.
pub spec fn is_at_most(lower: F64, higher: F64) -> Bool {
  (low, low_exponent) = lower.decimal_digits() else return false
  (high, high_exponent) = higher.decimal_digits() else return false
  low * pow10(low_exponent) * pow10(-high_exponent)
    <= high * pow10(high_exponent) * pow10(-low_exponent)
}

// A higher percent never has a lower rank.
pub proof fn ranks_are_in_order(lower: F64, low: Int, higher: F64, high: Int, total: Int) {
  require total >= 0, is_at_most(lower, higher)
  require is_nearest_rank(low, lower, total), is_nearest_rank(high, higher, total)
  claim low <= high

  prove covers(high, total, lower)
}
