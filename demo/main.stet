// A program that uses the package. Three servers report their latencies, and a monitor combines
// them, and then subtracts its earlier snapshot to see just the last hour.
import histogram { Histogram }
import json
import random

// Records an hour of made-up latencies in milliseconds. One request in 50 is slow.
fn serve_for_an_hour(edit latencies: Histogram, edit rng: random.Rng, slow_ms: F64) {
  for _ in 0..10_000 {
    typical_ms = if rng.below(50) == 0 { slow_ms } else { 8.0 }
    latencies.record(typical_ms * (0.5 + rng.float()))
  }
}

// Each server's histogram travels as JSON, as it would over a network.
fn collect(servers: [Histogram]) -> Histogram {
  var fleet = Histogram.new(0.01)
  for server in servers { fleet.merge(json.decode<Histogram>(json.encode(server))) }
  fleet
}

fn report(title: Str, latencies: Histogram) {
  Console.print("{title}: {latencies.total} requests in {latencies.buckets().size} buckets")
  for percent in [50.0, 99.0, 99.9] {
    if latencies.percentile(percent) is some(ms) {
      Console.print("  p{percent} is {ms.to_fixed(1)} ms")
    }
  }

  fast = latencies.count_at_most(10.0)
  count = if fast.low == fast.high { "exactly {fast.low}" } else { "{fast.low} to {fast.high}" }
  Console.print("  {count} took at most 10 ms")
}

fn main() {
  var rng = random.new(1), servers = List.filled(3, Histogram.new(0.01))
  for edit server in servers { serve_for_an_hour(edit server, edit rng, 100.0) }
  snapshot = collect(servers)
  report("First hour", snapshot)

  for edit server in servers { serve_for_an_hour(edit server, edit rng, 2000.0) }
  var last_hour = collect(servers)
  last_hour.subtract(snapshot)
  report("Last hour", last_hour)
  report("Last hour, to within 25%", last_hour.coarsened(0.25))
}
