// Checks round percentiles against a slow model. It lists a bucket's floats, counts the digits in
// their text, and compares them as whole numbers of any size.
import big { Integer }
import histogram { Bucket }
import ./samples { Accuracy, FiniteBits, Halvings, Sample, histogram_of }

// Every float, and every decimal that one prints as, is a whole number of 2^-1074 * 10^-400.
const places = 400
const ten_to_places = Integer.from_int(10).pow(places)

fn exact(value: F64) -> Integer {
  (fraction, exponent) = value.frexp()
  whole = Integer.from_float(fraction.ldexp(53)) else panic("the value is finite")
  ten_to_places.mul(whole).shl(exponent + 1074).shr(53)
}

fn power_of_ten(exponent: Int) -> Integer { Integer.from_int(10).pow(exponent + places).shl(1074) }

fn significant_digits(value: F64) -> Int {
  value.without_exponent().replace(".", "").trim_chars("0").size
}

fn printed(value: F64) -> Integer {
  text = value.without_exponent()
  digits = Integer.parse_decimal(text.replace(".", "")) else panic("it's all digits")
  digits.mul(power_of_ten(-(text.cut('.').1 else "").size))
}

// Lists all of a small bucket's floats. In a larger one, it takes the four multiples of each power
// of ten that are nearest to the midpoint. The list is sorted.
fn candidates(first: F64, midpoint: F64, last: F64) -> List<F64> {
  count = Int(last.bits() - first.bits()) + 1
  if count <= 64 {
    return List.filled_by(count, at => F64.from_bits(first.bits() + u64(at)))
  }

  var found: List<F64> = [midpoint]
  magnitude = midpoint.log10().floor().to_int() else panic("the midpoint is finite")
  for exponent in magnitude - 16..=magnitude + 1 {
    division = exact(midpoint).div_rem_floor(power_of_ten(exponent)) else panic("it isn't 0")
    for step in -1..=2 {
      found.push("{division.quotient.add_int(step)}e{exponent}".to_float() else F64.infinity())
    }
  }

  found.filter(value => first <= value <= last).sorted_by(value => value)
}

fn is_near(estimate: F64, sample: F64, error: F64) -> Bool {
  miss = exact(estimate).sub(exact(sample)).abs()
  miss.mul(exact(1.0)).compare(exact(error).mul(exact(sample))) <= 0
}

fn roundest_in(bucket: Bucket, error: F64) -> F64 {
  if bucket.high == 0.0 { return 0.0 }

  first = bucket.low.nextafter(F64.infinity())
  last = min(bucket.high, F64.max_value())
  allowed = candidates(first, bucket.midpoint, last)
    .filter(value => is_near(value, first, error) and is_near(value, last, error))
  fewest = allowed.map(value => significant_digits(value)).min() else panic("the midpoint is near")
  roundest = allowed.filter(value => significant_digits(value) == fewest)

  distance = roundest.map(value => printed(value).sub(exact(bucket.midpoint)).abs())
  var best = 0
  for at in 1..roundest.size {
    if distance[at].compare(distance[best]) < 0 { best = at }
  }

  roundest[best]
}

fn expect_model(sample: F64, error: F64) {
  recorded = histogram_of([sample], error)
  expect recorded.round_percentile(50.0)
    == roundest_in(recorded.buckets()[0], recorded.relative_error())
}

test "a round percentile agrees with the model" (sample: Sample, accuracy: Accuracy) {
  expect_model(sample.value(), accuracy.error())
}

test "it agrees for any float, at any precision" (bits: FiniteBits, halvings: Halvings) {
  expect_model(F64.from_bits(bits), F64(1).ldexp(-halvings))
}

test "it agrees among the smallest floats, where many decimals read as the same one" {
  error = each(0.5, 0.25, 0.125, 0.01)
  for bits in 1..=130 { expect_model(F64.from_bits(u64(bits)), error) }
}

test "it agrees where a bucket has only a few floats, and they need most of their digits" {
  start = each(0.3, 9.5, 1e15, 9.1e15, 1e23, 9.9e-200)
  error = F64(1).ldexp(-each(48..=52))
  for step in 0..12 { expect_model(start + start * error * F64(2 * step), error) }
}

test "it agrees on both sides of a power of two or ten, and at the largest float" {
  edge = each(1.0, 10.0, 1000.0, 1024.0, F64.smallest_normal(), 1e308, F64.max_value())
  for halvings in [1, 2, 3, 7, 10, 30, 50, 52] {
    expect_model(edge, F64(1).ldexp(-halvings))
    expect_model(edge.nextafter(F64.max_value()), F64(1).ldexp(-halvings))
  }
}
