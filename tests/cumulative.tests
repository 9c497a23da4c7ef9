import histogram { Bracket }
import ./samples { Accuracy, Sample, histogram_of, values_of }

fn exact_count(count: Int) -> Bracket { Bracket { low: count, high: count } }

test "a count is exact at an edge, and spans one bucket between edges" {
  recorded = histogram_of([0.0, 4.0, 4.5, 5.5, 6.0, 7.0], 0.25)
  expect recorded.count_at_most(each(0.0, -0.0, 1.0, 3.0)) == exact_count(1)
  expect recorded.count_at_most(4.0) == exact_count(2)
  expect recorded.count_at_most(5.0) == Bracket { low: 2, high: 5 }
  expect recorded.count_at_most(6.0) == exact_count(5)
}

test "any limit but NaN has a count" {
  recorded = histogram_of([0.0, 1.0, F64.max_value()], 0.01)
  expect recorded.count_at_most(each(-5e-324, -F64.infinity())) == exact_count(0)
  expect recorded.count_at_most(F64.infinity()) == exact_count(3)
  expect recorded.count_at_most(F64.nan()) fails :invalid_limit
}

test "the true count is in the bracket, which is no wider than the limit's bucket" (
  samples: List<Sample>,
  other: Sample,
  accuracy: Accuracy,
) {
  values = values_of(samples)
  recorded = histogram_of(values, accuracy.error())
  buckets = recorded.buckets()
  for limit in values_of(samples + [other]) {
    bracket = recorded.count_at_most(limit)
    expect bracket.low <= values.count(value => value <= limit) <= bracket.high

    around = buckets.filter(bucket => bucket.low < limit < bucket.high)
    expect bracket.high - bracket.low == around.sum(bucket => bucket.count)
  }
}

test "the count is exact at both edges of every bucket" (
  samples: List<Sample>,
  accuracy: Accuracy,
) {
  values = values_of(samples)
  recorded = histogram_of(values, accuracy.error())
  for bucket in recorded.buckets() {
    for edge in [bucket.low, bucket.high] {
      expect recorded.count_at_most(edge) == exact_count(values.count(value => value <= edge))
    }
  }
}
