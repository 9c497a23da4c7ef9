// How a histogram is written as JSON or bytes, so that it can be merged on another machine.

part of histogram

// Each bucket is written as its midpoint and its count, lowest first.
pub data Written { relative_error: F64, buckets: List<(F64, Count)> }

pub Histogram is Json, Bytes

pub Histogram is StandIn {
  rejection = "must have a histogram's relative error, and buckets that fit it"

  fn stand_in(self) -> Written {
    Written {
      relative_error: @relative_error(),
      buckets: @buckets().map(bucket => (bucket.midpoint, bucket.count)),
    }
  }

  fn from_stand_in(take written: Written) -> Histogram? {
    var h = Histogram.new(written.relative_error) catch _ { return none }
    if h.relative_error() != written.relative_error { return none }

    for (midpoint, count) in written.buckets {
      // Any other value came from a different set of buckets, and its error would add to ours.
      bits = try grid.bits_of(midpoint)
      if grid.midpoint(bits, h.precision) != bits { return none }
      h.record(midpoint, times: count) catch _ { return none }
    }

    h
  }
}
