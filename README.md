# histogram
This Stet package summarizes measurements that range from tiny to enormous, such as latencies or particle sizes, and tells you their percentiles without keeping every sample. You choose a relative error, and every percentile is within it. Histograms can be merged and subtracted without loss, and coarsened to a wider error. A rolling window does the same for just the recent samples, from one machine or from many.

## Getting started
Add the package with `stet add DIR scope/histogram`, where DIR is this folder. This program records some latencies, merges in those of another machine, and asks for the median. It then subtracts an earlier snapshot, which leaves just the samples that came after it.

```stet
import scope/histogram { Histogram }

fn main() {
  var latencies = Histogram.new(0.01)  // Percentiles will be within 1%.
  for ms in [0.0, 0.25, 3.0, 40.0, 9000.0] { latencies.record(ms) }
  snapshot = copy latencies

  var shard = Histogram.new(0.01)
  shard.record(500.0, times: 2)
  latencies.merge(shard)

  if latencies.percentile(50.0) is some(median) { Console.print("{median}") }  // 39.75
  Console.print("{latencies.count_at_most(64.0)}")  // Bracket { low: 4, high: 4 }

  latencies.subtract(snapshot)
  Console.print("{latencies == shard}")  // true
}
```

demo/main.stet is a longer example, which combines the latencies of three servers. A histogram has these calls.

| Call | What it does |
|-|-|
| `Histogram.new(error)` | Makes an empty histogram. The error is at least 0 and less than 1. |
| `record(value, times = 1)` | Records any finite F64 that isn't negative. |
| `percentile(percent)` | Estimates the sample at rank ceil(percent × total / 100), for a percent from 0 to 100, where 0 gives the smallest. It's none if there are no samples. |
| `round_percentile(percent)` | Estimates the same sample in round numbers, such as 0.0124 in place of 0.01239013671875. |
| `value_at_rank(rank)` | Estimates the sample at a rank from 1 to `total`. It's none for any other rank. |
| `count_at_most(limit)` | Brackets the number of samples that are at most `limit`. At a bucket's edge, `low` equals `high`. |
| `merge(other)` | Adds the samples of another histogram. |
| `subtract(other)` | Takes them away, unless a bucket's count would become negative. |
| `coarsened(error)` | Returns a copy with a wider error, and so fewer buckets. |
| `buckets()` | Lists the edges, midpoint and count of each bucket that has samples. |
| `total`, `zero_count()`, `relative_error()` | Give the number of samples, the number of zeros, and the error that's kept to. |

A percent is read as the decimal that it prints as, so percentile 99.9 of 1,000 samples is rank 999. But one that you work out can land a rank higher than you meant: 0.55 × 100 prints as 55.00000000000001, so it's rank 56 of 100.

A call that's refused fails with a `Refusal`, and changes nothing. That includes one that would take `total` past the largest Int.

To send a histogram to another machine, write it with `json.encode` or `bytes.encode`. Neither has a checksum, so damage that leaves a valid histogram, such as a changed count, isn't noticed.

## Round numbers
`percentile` gives a bucket's midpoint, most of whose digits mean nothing. For a report or an alert, `round_percentile` gives a round number from the same bucket. It's an ordinary F64.

```stet
import scope/histogram { Histogram }

fn main() {
  var seconds = Histogram.new(0.01)
  for sample in [0.0, 0.0124, 0.437, 6853.0] { seconds.record(sample) }

  if seconds.percentile(50.0) is some(plain) { Console.print("{plain}") }  // 0.01239013671875
  if seconds.round_percentile(50.0) is some(round) { Console.print("{round}") }  // 0.0124
  if seconds.round_percentile(100.0) is some(round) { Console.print("{round}") }  // 6900
}
```

It's the number that prints with the fewest significant digits, of those in the bucket that are within `relative_error()` of every sample that the bucket could hold. Zeros at either end don't count. Of several, it's the one whose decimal is nearest to the midpoint, and then the lower. Zero stays 0, and a bucket that can hold only one value gives that value.

So a round percentile is within your error too, and a round sample doesn't always come back as itself. At 1%, a sample of 70 gives 69.5, because its bucket could also hold 69.01, and 70 is 1.4% from that.

## A rolling window
A `Window` keeps a histogram for each recent slot of time, and drops the older ones as you move it on. This one keeps the last five minutes, with times in seconds.

```stet
import scope/histogram/rolling { Window }

fn main() {
  var recent = Window.new(0.01, slot_width: 10, slot_count: 30)
  recent.move_to(1000)
  recent.record(20.0, time: 1000, times: 98)
  recent.record(900.0, time: 750, times: 2)  // A late sample goes in its own slot.

  if recent.histogram().percentile(99.0) is some(p99) { Console.print("{p99}") }  // 900
  Console.print("{recent.span(950, 1010).total} in the last minute")  // 98 in the last minute

  recent.move_to(1050)  // This drops the slot of the two slow samples.
  Console.print("{recent.total} since {recent.oldest_start()}")  // 98 since 760
}
```

Times are whole numbers from 0 up, in your own unit, and no clock is read. Slot k runs from k × `slot_width` up to, but not including, the start of the next. A window keeps its newest slot and those just before it, up to `slot_count`. Only `move_to` moves it.

Move only by your own clock. A window can't tell a wrong move from a long silence, so a move that's far ahead drops every sample, and current ones are then refused as too old. A move can't be undone, and after a wrong one you need a new window.

| Call | What it does |
|-|-|
| `Window.new(error, slot_width, slot_count)` | Makes an empty window, whose newest slot is slot 0. The width and the count are at least 1. |
| `move_to(time)` | If the time is in a later slot, makes that the newest and drops those that are too old. Any other time changes nothing. |
| `record(value, time, times = 1)` | Records a sample in its time's slot. It's refused as too old or too new if that slot isn't kept. |
| `histogram()` | Returns a `Histogram` of all the samples that are kept. |
| `span(from, to)` | Returns one of the samples from `from` up to, but not including, `to`. Both are starts of slots, and `from` is from `oldest_start()` to `to`. Slots after the newest count as empty. |
| `merge(other)` | Adds another window's samples, slot by slot, leaving out its slots that are too old for this one. It has to have the same settings, and its newest slot can't be later than this one's. |
| `subtract(other)` | Takes them away on the same terms, unless a count in any slot would become negative. |
| `replace(last, next)` | Subtracts a machine's last report and merges its next, in one step. It's refused just when one of those would be, in that order, and with that refusal. |
| `coarsened(error, slot_width, slot_count)` | Returns a copy with the same or a wider error, and a width that's a whole multiple of this one's. It's refused if it would keep a time before `oldest_start()`. |
| `total`, `oldest_start()`, `newest_start()` | Give the number of samples, and when the oldest and the newest kept slots start. |
| `relative_error()`, `slot_width`, `slot_count` | Give the settings. |

A call that's refused changes nothing. It fails with a `histogram.Refusal` where a histogram would have, as for a NaN or a `total` past the largest Int, and otherwise with a `rolling.Refusal`. A window is sent as a histogram is, by `json.encode` or `bytes.encode`.

## Collecting reports from several machines
Each machine records in a window of its own, and now and then sends a copy of it, which is its report. The collector has a window with the same settings. It merges each machine's first report, and from then on replaces that machine's last report with its next.

```stet
import scope/histogram/rolling { Window }

fn main() {
  var fleet = Window.new(0.01, slot_width: 10, slot_count: 30)
  var a = copy fleet, b = copy fleet

  a.move_to(1000)
  a.record(20.0, time: 1000, times: 98)
  b.move_to(1000)
  b.record(900.0, time: 1000, times: 2)

  fleet.move_to(1000)  // This is the collector's own time.
  fleet.merge(a)
  fleet.merge(b)
  last_report = copy a
  if fleet.histogram().percentile(99.0) is some(p99) { Console.print("{p99}") }  // 900

  // Later, a's next report replaces its last one.
  a.move_to(1050)
  a.record(30.0, time: 1050)
  fleet.move_to(1050)
  fleet.replace(last_report, a)
  Console.print("{fleet.total}")  // 101
}
```

- **Never move to a report's time.** Merging a report doesn't move your window, so as long as you move by your own clock, another machine's wrong clock can't wipe out everyone's samples.
- **Replace a report with `replace`,** and not with `subtract` and then `merge`. If it's refused, as when the machine's clock has reached a slot that yours hasn't, nothing changes and you can try again.
- **Keep each machine's last report until another is accepted.** The last report is the last one that was accepted. A window can't tell whose samples are whose, so giving it any other could take away another machine's.
- **When a machine restarts, `merge` its next report,** and don't replace the last one from before the restart, because the new report no longer has the earlier samples. Those will then stay until their slots are dropped.

## Precision
Your error is rounded down to a power of two, so 0.01 becomes 1/128, which splits each power of two into 64 equal buckets. A bucket includes its upper edge, and its samples are estimated by its midpoint. Zero is counted apart, and stays exact. An error of 0 keeps every float apart.

`merge` and `subtract` refuse a histogram of another precision, so that accuracy is never lost silently. Coarsen the finer one first, as in `coarse.merge(fine.coarsened(coarse.relative_error()))`.

## Memory and speed
Only the buckets that have samples are stored, in a hash map. So the range and the precision limit the memory, however many samples there are, and a far outlier costs one bucket. Subtracting gives memory back, once half of the buckets are gone. These times are from bench/main.stet, for ten million samples between 1 and 1,000,000:

| Error | Buckets | `record` | `percentile` | `merge` |
|-|-:|-:|-:|-:|
| 0.01 | 1,275 | 8 ns | 8 µs | 6 µs |
| 0.001 | 10,193 | 10 ns | 0.1 ms | 0.1 ms |
| 0.00001 | 1,303,211 | 130 ns | 20 ms | 60 ms |

`round_percentile` takes about 0.2 µs more than `percentile`, or about 1 µs for tiny or enormous samples at a very small error.

A window stores only the slots that have samples, in a sorted map, which gives its spare room back once more than half of them are gone. So a move costs only what it drops, however far it goes. The cost of `merge`, `subtract` and `replace` follows the size of the reports, and not of your window. These times are from bench/window.stet, with a sample in every slot:

| Slots | `move_to` and `record` | `histogram` | `merge` |
|-:|-:|-:|-:|
| 300 | 100 ns | 10 µs | 10 µs |
| 86,400 | 140 ns | 2 ms | 13 ms |
| 1,000,000 | 170 ns | 20 ms | 150 ms |

Memory may come back only in part when the slots that are left are scattered. If 86,400 slots of width 1 each have one sample, and you subtract all but every 1,000th, the 87 that are left hold about 840 KB, where recording just those takes 18 KB.

## What's proved
These hold for every sample, from the smallest subnormal float to the largest finite one, and at every precision. The laws are in proved.stet, and those about where the edges are in proofs/spacing.stet.
- **Percentiles.** Every percentile is finite, and within the error that you chose of the sample that sorting puts at its rank. That rank is exactly ceil(percent × total / 100), or 1 for a percent of 0, however large the total is. `value_at_rank` is within the error too.
- **Round percentiles** are finite, in the same bucket as that sample, and within your error of it. A higher percent never gives a lower one, and equal histograms give the same one. They're refused, or none, just when a plain percentile is.
- **Merging** shards of equal precision, in any order, gives exactly the histogram of all their samples.
- **Subtracting** a shard undoes merging it, and subtracting an earlier snapshot leaves the samples since. A subtraction is refused just when the precisions differ or a count would be negative.
- **Coarsening** to any wider error gives exactly what recording with that error does.
- **A cumulative count** is exact at a bucket's edge. Between edges, its bracket is the true counts at the edges on either side. Zeros are counted exactly, and the count below zero is exactly 0.
- **The edges** split each power of two into equal buckets, with each midpoint halfway. Where a power of two has no more floats than it would have buckets, each float has its own.
- **`buckets()`** lists the buckets lowest first, with no overlap, and leaves out no sample. Each has samples, counts just those between its edges, and has a midpoint that's within your error of them all.
- **Memory.** If your samples are zero or from 2^a to 2^b, and each power of two has n buckets, at most (b − a) × n + 2 buckets are stored. There are never more than there are samples, and one `record` adds at most one.
- **The written form,** which is the error and a list of midpoints and counts, reads back as the same histogram. A list is accepted just when its error and midpoints are ones that a histogram would write and its total fits in an Int. It may be in any order, and a bucket that's listed twice is added up.
- **Refusals.** A `record`, `merge` or `subtract` that's refused changes nothing. No call panics, unless memory runs out. A negative `times` never gets that far: it isn't a `Count`, so a guard in your own code panics.

These hold for every window, at any time up to the largest Int. The laws are in proved_rolling.stet.
- **A window, or a span of it,** gives exactly the histogram of the samples whose times are in it, after any moves, records and merges, in any order.
- **Only a move moves it,** and then to just the slot of the time that you gave, if that's later.
- **Subtracting** a window that you merged is never refused and undoes the merge, even if yours has since moved, recorded or merged others. The one that you subtract has to be as it was when you merged it.
- **Replacing** a report gives exactly what subtracting the last and then merging the next would, and is refused just when one of those would be. Replacing one that you merged never takes away another machine's samples, however often it was refused first. The last report has to be as it was when it was accepted.
- **Coarsening** gives exactly the window that the new settings would have given, for the same moves and the samples that this one accepted. A sample that was refused as too new stays out, even if the wider slot covers its time.
- **The written form** reads back as an equal window, and two are equal just when their settings, newest slots and counts in every slot are. It's accepted just when it has a window's settings, slots that such a window keeps, buckets that a histogram would write, and a total that fits.
- **No empty or dropped slot is stored.**
- **Refusals.** Each call is refused in just the cases under "A rolling window", and then changes nothing in any slot. Nothing in the window's own code panics.

## What's only tested
The proofs stop in these places.
- They read a float's bits as IEEE 754 defines them (`exact` in grid.stet), and use exact arithmetic.
- They rely on the standard library's `decimal_digits` to turn a percent into a decimal. It's only tested that this gives the decimal that you wrote. Three rules depend on it: which rank a percent has, that just the percents from 0 to 100 are accepted, and that a higher one never gives a lower answer.
- They don't say that a round percentile is round. That it has the fewest digits, and which of several it is, are only tested, against a slow model in tests/round_model.tests.
- They limit the number of buckets, and not bytes. It's only tested that nothing else in a histogram grows with the samples, and that after any mix of calls it takes at most four times the bytes that recording its samples would. A window's bytes after it drops or empties a run of slots, and its speed, are only tested too.
- They end at the written form. Turning it into JSON or bytes and back is only tested, as is refusing input that's cut short or malformed. Damage that leaves a valid histogram or window isn't noticed.
- They don't rule out a panic in the standard library's sorted map, which holds a window's slots. It would panic at 2^48 slots that have samples, which is more than memory holds.

Which `Refusal` a call fails with, and its message, are only tested too. tests/model.tests also runs mixes of calls against a sorted list, with buckets that are worked out another way, and tests/window_model.tests does the same for a window, against a list of samples and their times.

## Upgrading
This only matters if your program has run `stet accept` on a saved histogram or window. If it did so since this package has had `replace`, there's nothing to accept again.

If it accepted a saved window before then, `stet check` reports `old-bytes` when you upgrade. The written form is the same, so don't give up your data with `:lost`. Run one `stet accept` with each `:same` that the errors offer, for `Window` and for your own types that hold one.

## Changing the package
- histogram.stet has the histogram, and sending.stet its written form. They rely on grid.stet for the buckets, ranks.stet for a percent's rank, and decimals.stet for round numbers.
- rolling.stet has the window, and the files whose names begin with rolling_ are its parts.
- proved.stet and proved_rolling.stet have the laws, and proofs/ has the lemmas behind them.

A user's record of saved types copies the claims on `Histogram` and `Window`, and all the code that reads or writes one. You can move those between a module's parts, but an edit to them can give your users `old-bytes` errors. If `stet check` reports one here, say under "Upgrading" what they should do.
