import ./samples { Accuracy, Sample, histogram_of, is_within, values_of }

test "coarsening matches recording with the wider error" (
  samples: List<Sample>,
  one: Accuracy,
  other: Accuracy,
) {
  values = values_of(samples)
  narrow = min(one.error(), other.error())
  wide = max(one.error(), other.error())
  coarse = histogram_of(values, narrow).coarsened(wide)
  expect coarse == histogram_of(values, wide)
  for at, truth in values.sorted_by(value => value) {
    expect is_within(coarse.value_at_rank(at + 1), truth, wide)
  }
}

test "coarsening can't make a histogram finer, or take an invalid error" {
  recorded = histogram_of([1.0], 0.01)
  expect recorded.coarsened(each(0.0078, 0.0)) fails :finer_precision
  expect recorded.coarsened(each(-0.1, 1.0, F64.nan())) fails :invalid_relative_error(_)
}

test "a finer shard can be merged and subtracted once it's coarsened" {
  var coarse = histogram_of([1.0, 50.0], 0.1)
  shard = histogram_of([0.0, 49.0, 51.0], 0.001).coarsened(coarse.relative_error())
  coarse.merge(shard)
  expect coarse == histogram_of([0.0, 1.0, 49.0, 50.0, 51.0], 0.1)
  coarse.subtract(shard)
  expect coarse == histogram_of([1.0, 50.0], 0.1)
}
