// Finds round numbers. A float is rounder if the decimal that it prints as has fewer significant
// digits.

import big { Integer }
import ./grid { Bits }

// The most digits that a float prints with.
const max_digits = 17

// A float, and the decimal that it prints as, which is digits * 10^exponent.
data Printed { value: F64, digits: Int, exponent: Exponent }

type Exponent = Int where -400 <= it <= 400

// Returns the roundest float from `least` to `greatest`. Of those that are equally round, it's the
// one whose decimal is nearest to `middle`, and of two that are equally near, the lower.
pub fn roundest(least: Bits, middle: Bits, greatest: Bits) -> F64 {
  claim if least <= middle <= greatest { grid.value_of(least) <= result <= grid.value_of(greatest) }

  low = grid.value_of(least)
  high = grid.value_of(greatest)
  if least == greatest { return low }

  // If any float in the range has so few digits, then so has the middle when it's rounded down or
  // up to that many, and those two are the nearest.
  if grid.value_of(middle).decimal_digits() is some((digits, exponent)) {
    for dropped in reverse 1..max_digits {
      kept = digits / 10.pow(dropped)
      if kept == 0 { continue }

      below = printed_in_range(F64.from_decimal(kept, exponent + dropped), low, high)
      above = printed_in_range(F64.from_decimal(kept + 1, exponent + dropped), low, high)
      match (below, above) {
        (some(lower), some(higher)) => return nearer(lower, higher, middle).value
        (some(only), none) | (none, some(only)) => return only.value
        (none, none) => {}
      }
    }
  }

  grid.value_of(middle)
}

// Several decimals can read as one float, so the one that it was made from may not be the one that
// it prints as.
fn printed_in_range(value: F64, low: F64, high: F64) -> Printed? {
  if not (low <= value <= high) { return none }
  (digits, exponent) = try value.decimal_digits()
  Printed { value, digits, exponent }
}

// Returns whichever has the decimal that's nearer to `middle`, or the lower if neither has. Floats
// can't tell a tie from a near one, so this scales all three to whole numbers.
fn nearer(lower: Printed, higher: Printed, middle: Bits) -> Printed {
  places = max(-min(lower.exponent, higher.exponent), 0)
  sum = times_power_of_ten(lower.digits, lower.exponent + places)
    .add(times_power_of_ten(higher.digits, higher.exponent + places))
  twice_middle =
    times_power_of_ten(2 * grid.significand(middle), places).shl(grid.gap_doublings(middle))

  // `twice_middle` counts in the smallest float, which is 2^-1074.
  if sum.shl(1074).compare(twice_middle) < 0 { higher } else { lower }
}

// `Integer.pow` recurses, so with it a round percentile couldn't be proved never to panic.
fn times_power_of_ten(number: Int, power: Size) -> Integer {
  var product = Integer.from_int(number).mul_int(10.pow(power % 18))
  for _ in 0..power / 18 { product = product.mul_int(10.pow(18)) }
  product
}
