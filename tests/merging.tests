import histogram { Histogram }
import random
import ./samples { Accuracy, Sample, histogram_of, values_of }

test "shards merged in any order give the histogram of all their samples" (
  shards: List<List<Sample>>,
  accuracy: Accuracy,
  seed: u32,
) {
  whole = histogram_of(shards.flat_map(shard => values_of(shard)), accuracy.error())

  // Merging random pairs varies the grouping as well as the order.
  var rng = random.new(seed)
  var parts = shards.map(shard => histogram_of(values_of(shard), accuracy.error()))
  parts.push(Histogram.new(accuracy.error()))
  while parts.size > 1 {
    part = parts.swap_remove(rng.below(parts.size))
    parts[rng.below(parts.size)].merge(part)
  }

  expect parts[0] == whole
  expect parts[0].buckets() == whole.buckets()
}

test "subtracting a shard undoes merging it" (
  kept: List<Sample>,
  shard: List<Sample>,
  accuracy: Accuracy,
) {
  before = histogram_of(values_of(kept), accuracy.error())
  other = histogram_of(values_of(shard), accuracy.error())
  var changed = copy before
  changed.merge(other)
  changed.subtract(other)
  expect changed == before
  expect changed.buckets() == before.buckets()
}

// At the roughest precision, each of these has a bucket to itself.
table Level | value: F64 {
  zero      | 0.0
  low       | 1.0
  high      | 1e9
}

test "a subtraction is refused, changing nothing, just when a count would be negative" (
  have: List<Level>,
  remove: List<Level>,
) {
  before = histogram_of(have.map(level => level.value), 0.5)
  other = histogram_of(remove.map(level => level.value), 0.5)
  var changed = copy before, left = copy have
  for level in remove {
    at = left.find(level) else {
      expect changed.subtract(other) fails :negative_count
      expect changed == before
      return
    }

    _ = left.remove(at)
  }

  changed.subtract(other)
  expect changed == histogram_of(left.map(level => level.value), 0.5)
}

test "a shortage in the last bucket leaves the earlier ones alone" {
  var recorded = histogram_of([1.0, 2.0, 2.0, 3.0], 0.01)
  expect recorded.subtract(histogram_of([1.0, 3.0, 3.0], 0.01)) fails :negative_count
  expect recorded == histogram_of([1.0, 2.0, 2.0, 3.0], 0.01)
}

test "a histogram can be merged with itself, and subtracted from itself" {
  var recorded = histogram_of([0.0, 3.0], 0.01)
  recorded.merge(recorded)
  expect recorded == histogram_of([0.0, 0.0, 3.0, 3.0], 0.01)
  recorded.subtract(recorded)
  expect recorded == Histogram.new(0.01)
}

test "different precisions are refused, and change nothing" {
  var recorded = histogram_of([1.0], 0.01)
  other = histogram_of(List.filled(each(0, 1), 1.0), each(0.1, 0.001))
  expect recorded.merge(other) fails :different_precisions
  expect recorded.subtract(other) fails :different_precisions
  expect recorded == histogram_of([1.0], 0.01)
}

test "errors that round to the same precision can be merged" {
  var recorded = histogram_of([1.0], 0.01)
  recorded.merge(histogram_of([2.0], 0.008))
  expect recorded == histogram_of([1.0, 2.0], 0.01)
}

test "a merge that would overflow the total is refused, and changes nothing" {
  var full = Histogram.new(0.01)
  full.record(1.0, times: Int.max_value() - 1)
  before = full
  expect full.merge(histogram_of([2.0, 3.0], 0.01)) fails :too_many_samples
  expect full == before

  full.merge(histogram_of([2.0], 0.01))
  expect full.total == Int.max_value()
}
