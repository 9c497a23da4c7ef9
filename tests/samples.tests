// Generated samples and errors for the tests. Random floats would almost never share a bucket or
// land on an edge, so most of these are made to.
import histogram { Histogram }

pub type Exponent = Int where -1074 <= it <= 1023
pub type FiniteBits = u64 where it < 0x7ff0_0000_0000_0000

pub type Sample =
  | zero
  | whole(u8)
  | just_above(u8)
  | subnormal(u16)
  | power_of_two(Exponent)
  | largest
  | anything(FiniteBits)

pub fn Sample.value(self) -> F64 {
  match self {
    :zero => 0.0
    :whole(n) => F64(n)
    :just_above(n) => F64(n).nextafter(F64.infinity())
    :subnormal(n) => F64.from_bits(n)
    :power_of_two(exponent) => F64(1).ldexp(exponent)
    :largest => F64.max_value()
    :anything(bits) => F64.from_bits(bits)
  }
}

pub fn values_of(samples: [Sample]) -> List<F64> { samples.map(sample => sample.value()) }

pub type Halvings = Int where 1 <= it <= 54
pub type Accuracy = rough | percent | exact | halved(Halvings)

pub fn Accuracy.error(self) -> F64 {
  match self {
    :rough => 0.3
    :percent => 0.01
    :exact => 0.0
    :halved(times) => F64(1).ldexp(-times)
  }
}

pub fn histogram_of(values: [F64], relative_error: F64) -> Histogram {
  var recorded = Histogram.new(relative_error)
  for value in values { recorded.record(value) }
  recorded
}

// Dividing keeps this honest for subnormal floats, where `truth * error` would round up a lot.
pub fn is_within(estimate: F64?, truth: F64, error: F64) -> Bool {
  value = estimate else return false
  value == truth or (value - truth).abs() / truth <= error
}
