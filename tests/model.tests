// Runs any mix of calls on a histogram and on a sorted list of its samples. The list's buckets are
// worked out in float arithmetic from the spec, and share nothing with grid.stet.
import bytes
import histogram { Bracket, Bucket, Histogram }
import ./samples { Accuracy, Sample, histogram_of, is_within, values_of }

type Times = Int where 0 <= it <= 3
type Shard = List<Sample> where it.size <= 4

type Step =
  | record(Sample, Times)
  | merge(Shard)
  | subtract(Shard)
  | subtract_own(u8)
  | coarsen(Accuracy)
  | send

type Steps = List<Step> where it.size <= 12
type Thousandths = Int where 0 <= it <= 100_000

const smallest = 5e-324

// The error that's kept to is the highest power of two that's allowed, or 0 if that's finer than a
// float.
fn kept_error(asked: F64) -> F64 {
  for halvings in 1..=52 {
    if F64(1).ldexp(-halvings) <= asked { return F64(1).ldexp(-halvings) }
  }

  0.0
}

fn bucket_of(value: F64, error: F64) -> Bucket {
  below = value.nextafter(0.0)
  power = F64(0.5).ldexp(below.frexp().1)
  width = power * (2.0 * error)
  if below == 0.0 or width <= smallest or error == 0.0 {
    return Bucket { low: below, high: value, midpoint: value, count: 1 }
  }

  low = (below / width).floor() * width
  Bucket { low, high: low + width, midpoint: low + width / 2.0, count: 1 }
}

fn buckets_of(sorted: [F64], error: F64) -> List<Bucket> {
  var buckets = List<Bucket>()
  for value in sorted {
    bucket = bucket_of(value, error)
    if buckets.last()?.high == bucket.high {
      buckets[buckets.size - 1].count += 1
    } else {
      buckets.push(bucket)
    }
  }

  buckets
}

// Takes one sample from the bucket of each value. Returns none if a bucket runs out.
fn without(values: [F64], removed: [F64], error: F64) -> List<F64>? {
  var left = copy values
  for value in removed {
    _ = left.remove(try left.find_where(kept => bucket_of(kept, error) == bucket_of(value, error)))
  }

  left
}

test "any mix of calls agrees with a sorted list" (
  accuracy: Accuracy,
  steps: Steps,
  thousandths: Thousandths,
  probe: Sample,
) {
  var recorded = Histogram.new(accuracy.error())
  var values = List<F64>(), error = kept_error(accuracy.error())
  for step in steps {
    match step {
      :record(sample, times) => {
        recorded.record(sample.value(), times: times)
        values.grow_by(times, sample.value())
      }
      :merge(shard) => {
        recorded.merge(histogram_of(values_of(shard), error))
        values.extend(values_of(shard))
      }
      :subtract(shard) => if without(values, values_of(shard), error) is some(left) {
        recorded.subtract(histogram_of(values_of(shard), error))
        values = left
      } else {
        expect recorded.subtract(histogram_of(values_of(shard), error)) fails :negative_count
      }
      :subtract_own(count) =>
        recorded.subtract(histogram_of(values.split_off(Int(count) % (values.size + 1)), error))
      :coarsen(wanted) => if kept_error(wanted.error()) >= error {
        recorded = recorded.coarsened(wanted.error())
        error = kept_error(wanted.error())
      } else {
        expect recorded.coarsened(wanted.error()) fails :finer_precision
      }
      :send => recorded =
        bytes.try_decode<Histogram>(bytes.encode(recorded)) else panic("a histogram reads back")
    }

    values = values.sorted_by(value => value)
    expect recorded.relative_error() == error and recorded.total == values.size
    expect recorded.buckets() == buckets_of(values, error)
    expect recorded == histogram_of(values, error)
    expect_percentile(recorded, values, thousandths)
    expect_count(recorded, values, probe.value())
  }
}

fn expect_percentile(recorded: Histogram, sorted: [F64], thousandths: Thousandths) {
  found = recorded.percentile(F64(thousandths) / 1000.0)
  if sorted.is_empty() {
    expect found is none
    return
  }

  truth = sorted[max((thousandths * sorted.size).ceil_div(100_000), 1) - 1]
  expect found == bucket_of(truth, recorded.relative_error()).midpoint
  expect is_within(found, truth, recorded.relative_error())
}

fn expect_count(recorded: Histogram, values: [F64], limit: F64) {
  around = bucket_of(limit, recorded.relative_error())
  high = values.count(value => value <= around.high)
  low = if limit == around.high { high } else { values.count(value => value <= around.low) }
  expect recorded.count_at_most(limit) == Bracket { low, high }
}
