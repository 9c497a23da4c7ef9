// How a histogram is written as JSON or bytes, so that it can be merged on another machine.

part of histogram

// Each bucket is written as its midpoint and its count, lowest first.
pub data Written { relative_error: F64, buckets: List<(F64, Count)> }

pub Histogram is Json, Bytes

pub Histogram is StandIn {
  rejection = "must have a histogram's relative error, and buckets that fit it"

  fn stand_in(self) -> Written {
    claim grid.precision_for(result.relative_error) == @precision and is_readable(result)
    claim result.relative_error == @relative_error()
    claim lists(result.buckets, self)

    spec listed = @buckets()
    prove every bucket in listed { is_midpoint(bucket.midpoint, @precision) } by {
      listed_midpoint(self, bucket)
    }

    prove every edge: Bits {
      if grid.is_edge(edge, @precision) {
        listed.sum(bucket => if bucket.midpoint <= grid.value_of(edge) { bucket.count } else { 0 })
          == @through(edge)
      }
    } by {
      if grid.is_edge(edge, @precision) {
        prove every bucket in listed {
          (bucket.midpoint <= grid.value_of(edge)) == (bucket.high <= grid.value_of(edge))
        } by {
          listed_midpoint(self, bucket)
        }
      }
    }

    Written {
      relative_error: @relative_error(),
      buckets: @buckets().map(bucket => (bucket.midpoint, bucket.count)),
    }
  }

  fn from_stand_in(take written: Written) -> Histogram? {
    claim (result is not none) == is_readable(written)
    claim if result is some(h) {
      h.relative_error() == written.relative_error and lists(written.buckets, h)
    }

    var h = Histogram.new(written.relative_error) catch _ { return none }
    if h.relative_error() != written.relative_error { return none }

    for at, (midpoint, count) in written.buckets {
      // The histogram keeps the written precision.
      invariant grid.precision_for(written.relative_error) == h.precision

      // It has just the counts that have been read so far.
      invariant lists(written.buckets[..at], h)
      invariant h.total == written.buckets[..at].sum(bucket => bucket.1)
      invariant every bucket in written.buckets[..at] { is_midpoint(bucket.0, h.precision) }

      // Any other value came from a different set of buckets, and its error would add to ours.
      bits = try grid.bits_of(midpoint)
      if grid.midpoint(bits, h.precision) != bits { return none }
      h.record(midpoint, times: count) catch _ { return none }
    }

    h
  }
}

// Whether this has an error and midpoints that a histogram would write, and a total that fits.
internal spec fn is_readable(written: Written) -> Bool {
  grid.precision_for(written.relative_error) is some(precision)
    and grid.relative_error(precision) == written.relative_error
    and written.buckets.sum(bucket => bucket.1) <= Int.max_value()
    and every bucket in written.buckets { is_midpoint(bucket.0, precision) }
}

spec fn is_midpoint(value: F64, precision: Precision) -> Bool {
  grid.bits_of(value) is some(bits)
    and bits < grid.infinity
    and grid.midpoint(bits, precision) == bits
}

// Whether these are a histogram's counts. They may be in any order, and a bucket that's listed more
// than once is added up.
internal spec fn lists(buckets: [(F64, Count)], h: Histogram) -> Bool {
  every edge: Bits {
    if grid.is_edge(edge, h.precision) {
      h.through(edge)
        == buckets.sum(bucket => if bucket.0 <= grid.value_of(edge) { bucket.1 } else { 0 })
    }
  }
}
