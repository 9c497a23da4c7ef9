import histogram { Bucket, Histogram, Refusal }
import ./samples { Accuracy, Sample, histogram_of, values_of }

test "the error is the one asked for, rounded down to a power of two" {
  expect Histogram.new(0.01).relative_error() == 1.0 / 128.0
  expect Histogram.new(0.25).relative_error() == 0.25
  expect Histogram.new(0.0).relative_error() == 0.0
}

test "an error outside [0, 1) is refused" {
  expect Histogram.new(
    each(-0.1, 1.0, 5.0, F64.infinity(), F64.nan())
  ) fails :invalid_relative_error(_)
}

test "buckets are listed in order, with the zeros apart from the tiniest sample" {
  recorded = histogram_of([6.0, 0.0, 5e-324, 4.5, -0.0, 4.0], 0.25)
  expect recorded.total == 6 and recorded.zero_count() == 2
  expect recorded.buckets() == [
    Bucket { low: 0.0, high: 0.0, midpoint: 0.0, count: 2 },
    Bucket { low: 0.0, high: 5e-324, midpoint: 5e-324, count: 1 },
    Bucket { low: 3.0, high: 4.0, midpoint: 3.5, count: 1 },
    Bucket { low: 4.0, high: 6.0, midpoint: 5.0, count: 2 },
  ]
}

test "each bucket counts the samples between its edges" (
  samples: List<Sample>,
  accuracy: Accuracy,
) {
  values = values_of(samples)
  recorded = histogram_of(values, accuracy.error())
  buckets = recorded.buckets()
  expect recorded.total == values.size and buckets.sum(bucket => bucket.count) == values.size
  expect recorded.zero_count() == values.count(value => value == 0.0)
  for at, bucket in buckets {
    expect bucket.count > 0
    expect at == 0 or buckets[at - 1].high <= bucket.low
    expect bucket.count
      == values.count(value => bucket.low < value < bucket.high or value == bucket.high)
  }
}

test "a sample that's negative or not finite is refused, and changes nothing" {
  var recorded = histogram_of([1.0], 0.01)
  value = each(-1.0, -5e-324, F64.infinity(), -F64.infinity(), F64.nan())
  expect recorded.record(value, times: each(0, 1)) fails :invalid_sample(_)
  expect recorded == histogram_of([1.0], 0.01)
}

test "recording several at once is the same as one by one" (sample: Sample, times: u8) {
  var recorded = Histogram.new(0.01)
  recorded.record(sample.value(), times: times)
  expect recorded == histogram_of(List.filled(times, sample.value()), 0.01)
}

test "a sample that would overflow the total is refused, and changes nothing" {
  var full = Histogram.new(0.01)
  full.record(1.0, times: Int.max_value())
  before = full
  expect full.record(each(1.0, 2.0)) fails :too_many_samples
  expect full == before
}

test "a full histogram gives any other refusal first, and accepts a sample 0 times" {
  var full = Histogram.new(0.01)
  full.record(1.0, times: Int.max_value())
  expect full.record(F64.nan()) fails :invalid_sample(_)
  expect full.record(2.0, times: 0) succeeds

  rough = histogram_of([2.0], 0.25)
  expect full.merge(rough) fails :different_precisions
  expect full.subtract(rough) fails :different_precisions
  expect full.total == Int.max_value()
}

test "the range and the precision limit the buckets, however many samples there are" {
  var recorded = Histogram.new(0.01)
  for n in 1025..=131_072 { recorded.record(F64(n)) }
  expect recorded.buckets().size == 7 * 64

  recorded.record(1e300)
  expect recorded.buckets().size == 7 * 64 + 1
}

test "a refusal's message has the value that was refused" {
  expect "{Refusal.invalid_sample(-2.5)}"
    == "a sample has to be finite and not negative, but got -2.5"
}

test "each other refusal has its own message" {
  expect "{Refusal.invalid_relative_error(5.0)}"
    == "a relative error has to be at least 0 and less than 1, but got 5"
  expect "{Refusal.invalid_percent(100.5)}" == "a percent has to be from 0 to 100, but got 100.5"
  expect "{Refusal.invalid_limit}" == "the limit of a cumulative count can't be NaN"
  expect "{Refusal.too_many_samples}"
    == "a histogram can't count more than 9223372036854775807 samples"
  expect "{Refusal.different_precisions}"
    == "the histograms have different precisions, so coarsen the finer one first"
  expect "{Refusal.negative_count}"
    == "the subtraction would take more samples from a bucket than it has"
  expect "{Refusal.finer_precision}"
    == "a histogram can't be coarsened to a smaller error than it has"
}

// The laws and most of the tests compare with `==`, so they'd say little if it overlooked
// something.
test "histograms are unequal if their precisions, buckets or counts differ" {
  expect Histogram.new(0.25) != Histogram.new(0.5)
  expect histogram_of([1.0], 0.01) != histogram_of([2.0], 0.01)
  expect histogram_of([0.0], 0.01) != histogram_of([5e-324], 0.01)
  expect histogram_of([1.0, 1.0, 2.0], 0.01) != histogram_of([1.0, 2.0, 2.0], 0.01)
}
