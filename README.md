# histogram
A Stet package that summarizes measurements from tiny to enormous, such as latencies or particle sizes. You choose a relative error, and every percentile is within it. Histograms can be merged and subtracted without loss, and coarsened to a wider error.

Add it with `stet add DIR scope/histogram`, where DIR is this folder.

```stet
import scope/histogram { Histogram }

fn main() {
  var latencies = Histogram.new(0.01)  // Percentiles will be within 1%.
  for ms in [0.0, 0.25, 3.0, 40.0, 9000.0] { latencies.record(ms) }
  snapshot = copy latencies

  var shard = Histogram.new(0.01)
  shard.record(500.0, times: 2)
  latencies.merge(shard)

  if latencies.percentile(50.0) is some(median) { Console.print("{median}") }  // 39.75
  Console.print("{latencies.count_at_most(64.0)}")  // Bracket { low: 4, high: 4 }

  latencies.subtract(snapshot)
  Console.print("{latencies == shard}")  // true
}
```

demo/main.stet is a longer example, which combines the latencies of three servers.

| Call | What it does |
|-|-|
| `Histogram.new(error)` | Makes an empty histogram. The error is at least 0 and less than 1. |
| `record(value, times = 1)` | Records any finite F64 that isn't negative. |
| `percentile(percent)` | Estimates the sample at rank ceil(percent × total / 100), for a percent from 0 to 100, where 0 gives the smallest. It's none if there are no samples. |
| `value_at_rank(rank)` | Estimates the sample at a rank from 1 to `total`. It's none for any other rank. |
| `count_at_most(limit)` | Brackets the number of samples that are at most `limit`. At a bucket's edge, `low` equals `high`. |
| `merge(other)` | Adds the samples of another histogram. |
| `subtract(other)` | Takes them away, unless a bucket's count would become negative. |
| `coarsened(error)` | Returns a copy with a wider error, and so fewer buckets. |
| `buckets()` | Lists the edges, midpoint and count of each bucket that has samples. |
| `total`, `zero_count()`, `relative_error()` | The number of samples, the number of zeros, and the error that's kept to. |

A call that's refused fails with a `Refusal`, and changes nothing. That includes one that would take `total` past the largest Int. To send a histogram to another machine, write it with `json.encode` or `bytes.encode`. Neither has a checksum, so damage that leaves a valid histogram, such as a changed count, isn't noticed.

## Precision
Your error is rounded down to a power of two, so 0.01 becomes 1/128, which splits each power of two into 64 equal buckets. A bucket includes its upper edge, and its samples are estimated by its midpoint. Zero is counted apart, and stays exact. An error of 0 keeps every float apart.

`merge` and `subtract` refuse a histogram of another precision, so that accuracy is never lost silently. Coarsen the finer one first, as in `coarse.merge(fine.coarsened(coarse.relative_error()))`.

## Memory and speed
Only the buckets that have samples are stored, in a hash map. So the range and the precision limit the memory, however many samples there are, and a far outlier costs one bucket. Subtracting gives memory back, once half of the buckets are gone. These times are from bench/main.stet, for ten million samples between 1 and 1,000,000:

| Error | Buckets | `record` | `percentile` | `merge` |
|-|-:|-:|-:|-:|
| 0.01 | 1,275 | 8 ns | 8 µs | 6 µs |
| 0.001 | 10,193 | 10 ns | 0.1 ms | 0.1 ms |
| 0.00001 | 1,303,211 | 130 ns | 20 ms | 60 ms |

## What's proved
These hold for every sample, from the smallest subnormal float to the largest finite one, and at every precision. The laws are in proved.stet, and those about where the edges are in proofs/spacing.stet.
- **Percentiles.** Every percentile is finite, and within the error that you chose of the sample that sorting puts at its rank. That rank is exactly the one in the table above, for any total. The value at each rank is within the error too.
- **Merging** shards of equal precision, in any order, gives exactly the histogram of all their samples.
- **Subtracting** a shard undoes merging it, and subtracting an earlier snapshot leaves the samples since. A subtraction is refused just when the precisions differ or a count would be negative.
- **Coarsening** to any wider error gives exactly what recording with that error does.
- **A cumulative count** is exact at a bucket's edge. Between edges, its bracket is the true counts at the edges on either side. Zeros are counted exactly, and the count below zero is exactly 0.
- **The edges** split each power of two into equal buckets, with each midpoint halfway. Where a power of two has no more floats than it would have buckets, each float has its own.
- **`buckets()`** lists them lowest first, with no overlap, and leaves out no sample. Each has samples, counts just those between its edges, and has a midpoint that's within your error of them all.
- **Memory.** If your samples are zero or from 2^a to 2^b, and each power of two has n buckets, at most (b − a) × n + 2 buckets are stored. There are never more than there are samples, and one `record` adds at most one.
- **The written form,** which is the error and a list of midpoints and counts, reads back as the same histogram. A list is accepted just when its error and midpoints are ones that a histogram would write and its total fits in an Int. It may be in any order, and a bucket that's listed twice is added up.
- **Refusals.** A `record`, `merge` or `subtract` that's refused changes nothing. No call panics, unless memory runs out. A negative `times` never gets that far: it isn't a `Count`, so a guard in your own code panics.

## Where the proofs stop
- They read a float's bits as IEEE 754 defines them (`exact` in grid.stet), and use exact arithmetic.
- They take a percent to be the decimal that the standard library's `decimal_digits` gives for it, and show that it's refused just when it has none from 0 to 100. That this is the decimal you wrote, and so that just the floats from 0 to 100 are accepted, is only tested.
- They limit the number of buckets, and not bytes. It's only tested that nothing else in a histogram grows with the samples, and that after any mix of calls it takes at most four times the bytes that recording its samples would.
- They end at the written form. Turning it into JSON or bytes and back is only tested, as is refusing input that's cut short or damaged.

Which `Refusal` a call fails with, and its message, are only tested too. tests/model.tests also runs mixes of calls against a sorted list, with buckets that are worked out another way.
