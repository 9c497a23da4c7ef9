// A histogram for measurements that range from tiny to enormous. It splits each power of two into
// equal buckets, so every percentile is within a relative error that you choose.

pub module

part sending, proofs/histogram

must not panic

import bytes { Bytes }
import json { Json }
import ./decimals
import ./grid { Bits, Precision }
import ./ranks

// A number of samples.
pub type Count = Int where it >= 0

pub type Histogram {
  internal readonly precision: Precision,
  counts: Map<Bits, Count>,  // The key is a bucket's upper edge. An empty bucket has no entry.
  pub readonly total: Count,
  room: Size = 0,  // The most buckets that `subtract` has found since it last shrank the map.
}
  claim every edge, count in @counts { count > 0 and grid.is_edge(edge, @precision) }
  // This is `grid.can_hold_sample` for each bucket, written out. A user's record of a saved
  // histogram copies these claims, so rewording one would make them accept it again.
  claim @precision < 52 or not @counts.has(grid.infinity)
  claim @total == @counts.entry_list().sum(entry => entry.value)

// Two histograms are equal if they have the same precision and the same count in every bucket.
pub Histogram is Equal {
  fn equals(self, other: Histogram) -> Bool {
    // The laws compare with `==`, so they'd say little if it overlooked a difference.
    claim if result {
      @precision == other.precision and every edge: Bits { @count_in(edge) == other.count_in(edge) }
    }

    @precision == other.precision and @total == other.total and @counts == other.counts
  }
}

// The samples that are above `low` and at most `high`. For the zeros, all three floats are 0.
pub data Bucket { low: F64, high: F64, midpoint: F64, count: Count }

// A count that's known to be from `low` to `high`, inclusive. It's exact if they're equal.
pub data Bracket { low: Count, high: Count }

// Why a call was refused. A call that's refused changes nothing.
pub type Refusal =
  | invalid_relative_error(F64)
  | invalid_sample(F64)
  | invalid_percent(F64)
  | invalid_limit
  | too_many_samples
  | different_precisions
  | negative_count
  | finer_precision

pub Refusal is Shown {
  fn text(self) -> Text {
    match self {
      :invalid_relative_error(error) =>
        "a relative error has to be at least 0 and less than 1, but got {error}"
      :invalid_sample(value) => "a sample has to be finite and not negative, but got {value}"
      :invalid_percent(percent) => "a percent has to be from 0 to 100, but got {percent}"
      :invalid_limit => "the limit of a cumulative count can't be NaN"
      :too_many_samples => "a histogram can't count more than {Int.max_value()} samples"
      :different_precisions =>
        "the histograms have different precisions, so coarsen the finer one first"
      :negative_count => "the subtraction would take more samples from a bucket than it has"
      :finer_precision => "a histogram can't be coarsened to a smaller error than it has"
    }
  }
}

// Makes an empty histogram. For percentiles that are within 1%, pass 0.01.
pub fn Histogram.new(relative_error: F64) -> Histogram fails Refusal {
  claim succeeds == (0.0 <= relative_error < 1.0)
  claim if succeeds {
    result.total == 0 and result.counts.is_empty() and result.relative_error() <= relative_error
  }

  claim if succeeds { grid.precision_for(relative_error) == result.precision }

  Histogram { precision: precision_for(relative_error), counts: Map(), total: 0 }
}

internal fn Histogram.empty(precision: Precision) -> Histogram {
  Histogram { precision, counts: Map(), total: 0 }
}

fn precision_for(relative_error: F64) -> Precision fails Refusal {
  grid.precision_for(relative_error) else fail :invalid_relative_error(relative_error)
}

// The error that this histogram keeps to: the one that was asked for, rounded down to a power of
// two, or 0 if that's finer than a float.
pub fn Histogram.relative_error(self) -> F64 {
  // Asking for this error gives this precision again.
  claim grid.precision_for(result) == @precision

  grid.relative_error(@precision)
}

// Records a sample, which has to be finite and not negative.
pub fn Histogram.record(edit self, value: F64, times: Count = 1) fails Refusal {
  claim succeeds == (0.0 <= value <= F64.max_value() and old @total + times <= Int.max_value())
  claim if fails { identical(self, old self) }
  claim @precision == old @precision
  claim @stored() <= (old self).stored() + 1
  claim if succeeds { @total == old @total + times }
  claim if succeeds {
    every edge: Bits {
      if grid.is_edge(edge, @precision) {
        @through(edge)
          == (old self).through(edge) + if value <= grid.value_of(edge) { times } else { 0 }
      }
    }
  }

  bits = grid.bits_of(value) else fail :invalid_sample(value)
  if bits == grid.infinity { fail :invalid_sample(value) }
  if times == 0 { return }

  @total = @total.checked_add(times) else fail :too_many_samples
  proof grid.edges_compare_alike(bits, @precision)
  proof grid.buckets_nest(bits, @precision, @precision)
  @counts.get_or_insert(grid.upper_edge(bits, @precision), 0) += times
}

// Adds all of the samples of `other`, which has to have the same precision.
pub fn Histogram.merge(edit self, other: Histogram) fails Refusal {
  claim succeeds == (other.precision == @precision and old @total + other.total <= Int.max_value())
  claim if fails { identical(self, old self) }
  claim @precision == old @precision
  claim if succeeds { @total == old @total + other.total }
  claim if succeeds {
    every edge: Bits {
      @count_in(edge) == (old self).count_in(edge) + other.count_in(edge)
    }
  }

  if other.precision != @precision { fail :different_precisions }

  @total = @total.checked_add(other.total) else fail :too_many_samples
  for edge, count in other.counts {
    invariant @counts.entry_list().sum(entry => entry.value)
        + _rest.entry_list().sum(entry => entry.value)
      == @total
    invariant every key: Bits {
      (@counts.get(key) else 0)
        == (old self).count_in(key) + if _rest.has(key) { 0 } else { other.count_in(key) }
    }

    invariant every key, held in @counts { held > 0 and grid.is_edge(key, @precision) }

    @counts.get_or_insert(edge, 0) += count
  }
}

// Takes away all of the samples of `other`, which has to have the same precision. It's refused if
// any bucket has fewer samples here than it has there.
pub fn Histogram.subtract(edit self, other: Histogram) fails Refusal {
  claim succeeds
    == (other.precision == @precision
      and every edge, count in other.counts { count <= (old self).count_in(edge) })
  claim if fails { identical(self, old self) }
  claim @precision == old @precision
  claim if succeeds { @total == old @total - other.total }
  claim if succeeds {
    every edge: Bits {
      @count_in(edge) == (old self).count_in(edge) - other.count_in(edge)
    }
  }

  if other.precision != @precision { fail :different_precisions }
  if not @has_all(other) { fail :negative_count }

  @room = max(@room, @counts.size)
  for edge, count in other.counts {
    invariant @counts.entry_list().sum(entry => entry.value)
        - _rest.entry_list().sum(entry => entry.value)
      == @total - other.total
    invariant every key: Bits {
      (@counts.get(key) else 0)
        == (old self).count_in(key) - if _rest.has(key) { 0 } else { other.count_in(key) }
    }

    invariant every key, held in @counts { held > 0 and grid.is_edge(key, @precision) }

    left = @counts[edge] - count
    if left == 0 { @counts.swap_remove(edge) } else { @counts[edge] = left }
  }

  @total -= other.total

  // A map keeps the room of the entries that it loses. Shrinking it visits all the rest, so that
  // waits until half are gone.
  if @counts.size <= @room / 2 {
    @counts.shrink_to_fit()
    @room = @counts.size
  }
}

// Whether each bucket has at least as many samples here as it has in `other`.
internal fn Histogram.has_all(self, other: Histogram) -> Bool {
  claim result == has_all(self, other)

  other.counts.all((edge, count) => count <= @count_in(edge))
}

// Returns the histogram that recording the same samples with this error would have given. It's
// refused if that takes a finer precision than this one has.
pub fn Histogram.coarsened(self, relative_error: F64) -> Histogram fails Refusal {
  claim succeeds == (grid.precision_for(relative_error) is some(wanted) and wanted <= @precision)
  claim if succeeds { grid.precision_for(relative_error) == result.precision }
  claim if succeeds { result.total == @total }
  claim if succeeds {
    every edge: Bits {
      if grid.is_edge(edge, result.precision) { result.through(edge) == @through(edge) }
    }
  }

  precision = precision_for(relative_error)
  if precision > @precision { fail :finer_precision }

  var counts = Map<Bits, Count>()
  for edge, count in @counts {
    invariant every limit: Bits {
      if grid.is_edge(limit, precision) {
        sum_through(counts.entry_list(), limit) + sum_through(_rest.entry_list(), limit)
          == @through(limit)
      }
    }

    invariant counts.entry_list().sum(entry => entry.value)
        + _rest.entry_list().sum(entry => entry.value)
      == @total

    proof grid.edges_compare_alike(edge, precision)
    proof grid.buckets_nest(edge, precision, precision)
    counts.get_or_insert(grid.upper_edge(edge, precision), 0) += count
  }

  Histogram { precision, counts, total: @total }
}

// The number of samples that are exactly zero.
pub fn Histogram.zero_count(self) -> Count { @count_in(0) }

internal fn Histogram.count_in(self, edge: Bits) -> Count { @counts.get(edge) else 0 }

// Returns the sample at a percentile from 0 to 100, to within the relative error, or none if there
// are no samples. That's the first sample in sorted order that covers this percent of them.
pub fn Histogram.percentile(self, percent: F64) -> F64? fails Refusal {
  claim never panics
  claim succeeds == ranks.is_percent(percent)
  claim if succeeds { (result is none) == (@total == 0) }
  claim if succeeds {
    any rank: Int {
      ranks.is_nearest_rank(rank, percent, @total) and identical(result, @value_at_rank(rank))
    }
  }

  rank = ranks.of_percent(percent, @total) else fail :invalid_percent(percent)
  @value_at_rank(rank)
}

// Returns a percentile in round numbers, such as 0.0124 where `percentile` gives 0.01239013671875.
// It's the number in the same bucket that has the fewest significant digits, of those that are
// within the relative error of every sample that the bucket could hold. Of several, it's the one
// that's nearest to the midpoint, and then the lower.
pub fn Histogram.round_percentile(self, percent: F64) -> F64? fails Refusal {
  claim never panics
  claim succeeds == ranks.is_percent(percent)
  claim if succeeds { (result is none) == (@total == 0) }
  claim if succeeds and result is some(value) {
    any rank: Int {
      ranks.is_nearest_rank(rank, percent, @total)
        and @edge_at_rank(rank) is some(edge)
        and identical(value, round_estimate(edge, @precision))
    }
  }

  rank = ranks.of_percent(percent, @total) else fail :invalid_percent(percent)
  round_estimate(try @edge_at_rank(rank), @precision)
}

// Returns the round number that stands for the bucket that ends at `edge`.
internal fn round_estimate(edge: Bits, precision: Precision) -> F64 {
  proved require grid.can_hold_sample(edge, precision)
  claim grid.bits_of(result) is some(estimate) and grid.is_estimate(estimate, edge, precision)

  proof grid.midpoint_is_an_estimate(edge, precision)
  (least, greatest) = grid.estimates(edge, precision)
  decimals.roundest(least, grid.midpoint(edge, precision), greatest)
}

// Returns the sample at a rank, to within the relative error. The smallest sample has rank 1, and
// the largest has rank `total`. Any other rank gives none.
pub fn Histogram.value_at_rank(self, rank: Int) -> F64? {
  claim (result is not none) == (1 <= rank <= @total)
  claim if result is some(value) {
    any edge, _ in @counts {
      @through(edge - 1) < rank <= @through(edge)
        and identical(value, grid.value_of(grid.midpoint(edge, @precision)))
    }
  }

  grid.value_of(grid.midpoint(try @edge_at_rank(rank), @precision))
}

// Returns the upper edge of the bucket that has the sample at this rank.
internal fn Histogram.edge_at_rank(self, rank: Int) -> Bits? {
  claim (result is not none) == (1 <= rank <= @total)
  claim if result is some(edge) {
    @counts.has(edge) and @through(edge - 1) < rank <= @through(edge)
  }

  claim if result is some(edge) {
    grid.is_edge(edge, @precision) and grid.can_hold_sample(edge, @precision)
  }

  if rank < 1 { return none }

  entries = @sorted_counts()
  var seen = 0
  for at, entry in entries {
    invariant seen == entries[..at].sum(each => each.value) and seen < rank

    proof sums_around(entries, at)

    seen += entry.value
    if seen >= rank { return entry.key }
  }

  none
}

// Counts the samples that are at most `limit`. The count is exact if the limit is a bucket's edge.
// Otherwise `low` leaves out the bucket that the limit is in, and `high` includes it.
pub fn Histogram.count_at_most(self, limit: F64) -> Bracket fails Refusal {
  claim fails == limit.is_nan()
  claim if limit < 0.0 { succeeds and result == Bracket { low: 0, high: 0 } }
  claim never panics

  if limit.is_nan() { fail :invalid_limit }
  bits = grid.bits_of(limit) else return Bracket { low: 0, high: 0 }

  Bracket { low: @count_through(bits), high: @count_through(grid.upper_edge(bits, @precision)) }
}

// Adds up the buckets that end at or below `limit`.
fn Histogram.count_through(self, limit: Bits) -> Count {
  claim result == @through(limit)

  var sum = 0
  for edge, count in @counts {
    if edge <= limit { sum += count }
  }

  sum
}

// Returns the buckets that have samples, lowest first.
pub fn Histogram.buckets(self) -> List<Bucket> {
  claim result.size == @stored()
  claim result.sum(bucket => bucket.count) == @total
  claim every limit: Bits {
    result.sum(bucket => if bucket.high <= grid.value_of(limit) { bucket.count } else { 0 })
      == @through(limit)
  }

  claim every bucket in result {
    any edge, _ in @counts { @describes(bucket, edge) }
  }

  claim every edge, _ in @counts {
    any bucket in result { @describes(bucket, edge) }
  }

  claim every j in 0..result.size {
    every i in 0..j { result[i].high < result[j].high }
  }

  @sorted_counts().map(entry => Bucket {
    low: grid.value_of(grid.lower_edge(entry.key, @precision)),
    high: grid.value_of(entry.key),
    midpoint: grid.value_of(grid.midpoint(entry.key, @precision)),
    count: entry.value,
  })
}

fn Histogram.sorted_counts(self) -> List<MapEntry<Bits, Count>> {
  claim is_permutation(result, @counts.entry_list())
  claim is_ascending(result)

  var entries = @counts.entry_list()
  entries.sort_by_int(entry => entry.key)
  entries
}

// Whether each bucket of `whole` has the samples that it has in `a` and in `b`.
internal spec fn is_sum(whole: Histogram, a: Histogram, b: Histogram) -> Bool {
  every edge: Bits { whole.count_in(edge) == a.count_in(edge) + b.count_in(edge) }
}

// Whether each bucket of `whole` has at least the samples that it has in `part`. This is the
// rule that `Histogram.has_all` checks, and is written apart from it so that one slip can't change
// both.
internal spec fn has_all(whole: Histogram, part: Histogram) -> Bool {
  every edge: Bits { part.count_in(edge) <= whole.count_in(edge) }
}

// `sorted.is_ascending`, for the entries of a Map, which are of another type.
spec fn is_ascending(entries: [MapEntry<Bits, Count>]) -> Bool {
  every j in 0..entries.size {
    every i in 0..j { entries[i].key < entries[j].key }
  }
}

// The number of buckets that take up memory.
internal spec fn Histogram.stored(self) -> Int { @counts.size }

// Whether this is the bucket that ends at `edge`.
internal spec fn Histogram.describes(self, bucket: Bucket, edge: Bits) -> Bool {
  identical(bucket.low, grid.value_of(grid.lower_edge(edge, @precision)))
    and identical(bucket.high, grid.value_of(edge))
    and identical(bucket.midpoint, grid.value_of(grid.midpoint(edge, @precision)))
    and bucket.count == @count_in(edge)
}

// The number of samples in the buckets that end at or below `limit`.
internal spec fn Histogram.through(self, limit: Int) -> Int {
  sum_through(@counts.entry_list(), limit)
}

spec fn sum_through(entries: [MapEntry<Bits, Count>], limit: Int) -> Int {
  entries.sum(entry => if entry.key <= limit { entry.value } else { 0 })
}
