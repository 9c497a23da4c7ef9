import histogram { Histogram }
import histogram/rolling { Window }
import ./samples { Accuracy, Sample, histogram_of, is_within, values_of }
import ./windows { filled }

fn round_median(sample: F64, error: F64) -> F64? {
  histogram_of([sample], error).round_percentile(50.0)
}

fn round_percentiles(recorded: Histogram, percents: [F64]) -> List<F64> {
  var answers = List<F64>()
  for percent in percents {
    answers.push(recorded.round_percentile(percent) else panic("there are samples"))
  }

  answers
}

test "a round percentile drops the digits that mean nothing, and a plain one keeps them" {
  recorded = histogram_of([0.0, 0.0124, 0.437, 6853.0], 0.01)
  expect round_percentiles(recorded, [0.0, 25.0, 50.0, 75.0, 100.0])
    == [0.0, 0.0, 0.0124, 0.436, 6900.0]
  expect recorded.percentile(50.0) == 0.01239013671875
  expect recorded.percentile(100.0) == 6880.0
}

test "of equally round numbers, it's the nearest to the midpoint, and then the lower" {
  recorded = histogram_of([100.0, 250.0, 300.0, 1000.0], 0.25)
  expect round_percentiles(recorded, [25.0, 50.0, 75.0, 100.0]) == [100.0, 200.0, 300.0, 900.0]
  expect round_median(56.4, 0.01) == 56.2
}

test "a coarser histogram has rounder percentiles" {
  fine = histogram_of([6853.0], 0.001)
  expect fine.round_percentile(50.0) == 6850.0
  expect fine.coarsened(0.01).round_percentile(50.0) == 6900.0
}

test "tiny and enormous samples are rounded too, and the answer is finite" {
  samples = [5e-324, 1.24e-300, 6.9e300]
  expect round_percentiles(histogram_of(samples, 0.01), [0.0, 50.0, 100.0]) == samples
  expect round_median(F64.max_value(), 0.5) == 1e308
  expect round_median(F64.max_value(), 0.01) == 1.79e308
}

test "a bucket that can hold only one value gives it" {
  expect round_median(0.30000000000000004, 0.0) == 0.30000000000000004
  expect round_median(F64.max_value(), each(0.0, F64.epsilon())) == F64.max_value()
  expect round_median(1.5e-323, 0.25) == 1.5e-323
}

test "a rounder number is passed over if a sample in its bucket could be too far from it" {
  // These share a bucket, and 70 is 1.4% from 69.01.
  expect round_median(each(69.01, 70.0), 0.01) == 69.5

  // And so do these, where 130 is 1.5% from 128.01, and 129 is within 1% of both.
  expect round_median(each(128.01, 130.0), 0.01) == 129.0

  // 2 is the roundest number in the bucket that starts above 1.
  expect round_median(1.01, 0.5) == 1.5
}

test "histograms that are equal give the same answer, whichever error each was asked for" {
  // 1000 is within 1% of all of this bucket, but isn't within 1/128 of 992.01.
  expect histogram_of([1000.0], 0.01) == histogram_of([992.01], 1.0 / 128.0)
  expect round_median(1000.0, 0.01) == 996.0
  expect round_median(992.01, 1.0 / 128.0) == 996.0
}

test "an empty histogram has no round percentiles" {
  expect Histogram.new(0.01).round_percentile(each(0.0, 50.0, 100.0)) is none
}

test "a percent outside 0 to 100 has no round percentile, even with no samples" {
  recorded = histogram_of(List.filled(each(0, 1), 1.0), 0.01)
  expect recorded.round_percentile(each(-1.0, 100.1, F64.nan())) fails :invalid_percent(_)
}

test "a window's histograms have round percentiles" {
  window = filled(Window.new(0.01, 10, 3), 25, [(0.0124, 5), (6853.0, 25)])
  expect window.histogram().round_percentile(100.0) == 6900.0
  expect window.span(0, 10).round_percentile(100.0) == 0.0124
}

test "round percentiles are within the error, never fall, and ignore the samples' order" (
  first: Sample,
  rest: List<Sample>,
  accuracy: Accuracy,
) {
  values = values_of([first] + rest)
  sorted = values.sorted_by(value => value)
  percents = List.filled_by(101, percent => F64(percent))
  answers = round_percentiles(histogram_of(values, accuracy.error()), percents)
  expect answers == round_percentiles(histogram_of(sorted, accuracy.error()), percents)
  for percent, answer in answers {
    truth = sorted[max((percent * sorted.size).ceil_div(100), 1) - 1]
    expect is_within(answer, truth, accuracy.error())
    expect percent == 0 or answers[percent - 1] <= answer
  }
}
