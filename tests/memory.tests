// proved.stet limits the number of buckets. These show that its limit is reached, and that nothing
// else in a histogram grows with the samples.
import bytes
import histogram { Histogram }
import ./meters { allocated_for, steps_so_far }
import ./samples { Accuracy, Sample, histogram_of, values_of }

// This leaves out spare room, which `allocated_for` counts.
fn memory_of(recorded: Histogram) -> Int {
  bytes.memory_size(recorded) else panic("a histogram holds only numbers")
}

type PerPower = Int where 1 <= it <= 16 << 9

// Records zero, 2^lowest, and evenly spaced samples in each of the three powers of two above that.
fn full_range(error: F64, lowest: Int, per_power: PerPower) -> Histogram {
  var recorded = histogram_of([0.0, F64(1).ldexp(lowest)], error)
  for exponent in lowest..lowest + 3 {
    for step in 1..=per_power {
      recorded.record((1.0 + F64(step) / F64(per_power)).ldexp(exponent))
    }
  }

  recorded
}

test "a full range has just the buckets that the limit allows, and more samples add no memory" {
  precision = each(0..=9)
  lowest = each(-1060, -1024, -1, 40, 1020)
  error = F64(0.5).ldexp(-precision)
  few = full_range(error, lowest, 1 << precision)
  many = full_range(error, lowest, 16 << precision)
  expect few.buckets().size == 3 * (1 << precision) + 2
  expect many.buckets().size == few.buckets().size
  expect memory_of(many) == memory_of(few) > memory_of(Histogram.new(error))
}

test "recording or merging the same samples again adds no memory" (
  samples: List<Sample>,
  accuracy: Accuracy,
) {
  values = values_of(samples)
  once = histogram_of(values, accuracy.error())
  var again = copy once
  for value in values { again.record(value, times: 1000) }
  again.merge(once)
  expect memory_of(again) == memory_of(once)
}

test "a histogram whose samples keep being replaced keeps nothing of the earlier ones" {
  first = histogram_of([1.0, 1.25, 1.5], 0.01)
  var recent = copy first
  for exponent in 1..=1000 {
    earlier = recent
    recent.merge(histogram_of([1.0, 1.25, 1.5].map(value => value.ldexp(exponent)), 0.01))
    recent.subtract(earlier)
  }

  expect memory_of(recent) == memory_of(first)
}

test "the last hour takes the memory of its own buckets, and not of all that came before" {
  snapshot = histogram_of(List.filled_by(2000, at => F64(at)), 0.0001)
  since = [1.5, 2.5, 3.5]
  subtracted = allocated_for(() => {
    var last_hour = copy snapshot
    for value in since { last_hour.record(value) }
    last_hour.subtract(snapshot)
    last_hour
  })

  expect subtracted <= 4 * allocated_for(() => histogram_of(since, 0.0001))
}

// At an error of 0, each number in a run has a bucket to itself.
type Run { first: u8, size: u8 }

fn Run.values(self) -> List<F64> { List.filled_by(@size, at => F64(Int(@first) * 16 + at)) }

type Change =
  | record(Run)
  | merge(Run)
  | subtract_all_but(u8)
  | subtract_one_by_one_all_but(u8)
  | coarsen(Accuracy)
  | send

type Changes = List<Change> where it.size <= 6

// Returns the histogram that these calls leave, and its samples.
fn after(changes: Changes) -> (Histogram, List<F64>) {
  var recorded = Histogram.new(0.0), values = List<F64>()
  for change in changes {
    error = recorded.relative_error()
    match change {
      :record(run) => {
        for value in run.values() { recorded.record(value) }
        values.extend(run.values())
      }
      :merge(run) => {
        recorded.merge(histogram_of(run.values(), error))
        values.extend(run.values())
      }
      :subtract_all_but(kept) =>
        recorded.subtract(histogram_of(values.split_off(min(Int(kept), values.size)), error))
      :subtract_one_by_one_all_but(kept) => for value in values.split_off(
        min(Int(kept), values.size)
      ) {
        recorded.subtract(histogram_of([value], error))
      }
      :coarsen(wanted) => recorded = recorded.coarsened(max(wanted.error(), error))
      :send => recorded =
        bytes.try_decode<Histogram>(bytes.encode(recorded)) else panic("a histogram reads back")
    }
  }

  (recorded, values)
}

test "whatever calls made a histogram, it takes about the memory that recording its samples does" (
  changes: Changes,
) {
  for done in 0..=changes.size {
    (made, values) = after(changes[..done])
    error = made.relative_error()
    expect allocated_for(() => after(changes[..done]).0)
      <= 4 * allocated_for(() => histogram_of(values, error))
  }
}

// The steps that it takes to add a new bucket and subtract the oldest, a hundred times, in a
// histogram of this many buckets.
fn steps_to_slide(size: u16) -> Int {
  var recent = histogram_of(List.filled_by(size, at => F64(at)), 0.0)
  before = steps_so_far()
  for at in 0..100 {
    recent.record(F64(at + Int(size)))
    recent.subtract(histogram_of([F64(at)], 0.0))
  }

  steps_so_far() - before
}

test "giving memory back doesn't make a small subtraction from a large histogram slow" {
  expect steps_to_slide(each(4095, 4096, 5000)) <= 3 * steps_to_slide(100)
}
