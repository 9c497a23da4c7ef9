import histogram { Histogram }
import ./samples { Accuracy, Sample, histogram_of, is_within, values_of }

test "every rank is within the error of the sorted samples" (
  samples: List<Sample>,
  accuracy: Accuracy,
) {
  values = values_of(samples)
  recorded = histogram_of(values, accuracy.error())
  for at, truth in values.sorted_by(value => value) {
    expect is_within(recorded.value_at_rank(at + 1), truth, accuracy.error())
  }

  expect recorded.value_at_rank(0) is none and recorded.value_at_rank(values.size + 1) is none
}

test "every percentile is within the error of the sorted samples" (
  first: Sample,
  rest: List<Sample>,
  accuracy: Accuracy,
) {
  values = values_of([first] + rest)
  recorded = histogram_of(values, accuracy.error())
  sorted = values.sorted_by(value => value)
  for percent in 0..=100 {
    var rank = 1
    while rank * 100 < percent * values.size { rank += 1 }
    expect is_within(recorded.percentile(F64(percent)), sorted[rank - 1], accuracy.error())
  }
}

test "percentile 99.9 of a thousand samples leaves out the one outlier" {
  var recorded = Histogram.new(0.01)
  recorded.record(10.0, times: 999)
  recorded.record(1e9)
  expect is_within(recorded.percentile(99.9), 10.0, 0.01)
  expect is_within(recorded.percentile(99.91), 1e9, 0.01)
}

test "a percent that's worked out from a fraction is the decimal that it prints as" {
  recorded = histogram_of(List.filled_by(100, at => F64(at + 1)), 0.0)
  percent = F64(0.55) * 100.0
  expect "{percent}" == "55.00000000000001"
  expect recorded.percentile(percent) == 56.0 and recorded.percentile(55.0) == 55.0
}

test "one sample in the largest total can be told from the rest" {
  var recorded = Histogram.new(0.01)
  recorded.record(0.0, times: Int.max_value() - 1)
  recorded.record(7.0)
  expect recorded.percentile(99.99999999999999) == 0.0
  expect is_within(recorded.percentile(100.0), 7.0, 0.01)
}

test "an empty histogram has no percentiles" {
  expect Histogram.new(0.01).percentile(each(0.0, 50.0, 100.0)) is none
}

test "a percent outside 0 to 100 is refused, even with no samples" {
  recorded = histogram_of(List.filled(each(0, 1), 1.0), 0.01)
  expect recorded.percentile(each(-0.1, 100.1, F64.infinity(), F64.nan())) fails :invalid_percent(_)
}
