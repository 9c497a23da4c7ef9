// Times each call on ten million samples that span six orders of magnitude.
import histogram { Histogram }
import random
import ./timing { timed }

fn main() {
  var rng = random.new(1)
  samples = List.filled_by(10_000_000, _ => F64(10).pow(6.0 * rng.float()))
  for error in [0.01, 0.001, 0.00001, 0.0] {
    Console.print("relative error {error}")
    var all = Histogram.new(error)
    timed("record", () => {
      for sample in samples { all.record(sample) }
      "{all.total} samples"
    })

    shard = copy all
    timed("buckets", () => "{all.buckets().size}")
    timed("percentile", () => "{all.percentile(99.0) else panic("there are samples")}")
    timed("round_percentile", () => "{all.round_percentile(99.0) else panic("there are samples")}")
    timed("count_at_most", () => "{all.count_at_most(1000.0)}")
    timed("coarsened", () => "{all.coarsened(0.1).total}")
    timed("merge", () => {
      all.merge(shard)
      "{all.total}"
    })

    timed("subtract", () => {
      all.subtract(shard)
      "{all.total}"
    })
  }
}
