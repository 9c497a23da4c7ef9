// Times each call on a window that has a sample in each of its slots.
import bytes
import json
import random
import histogram/rolling { Window }
import ./timing { timed }

fn main() {
  for count in [300, 86_400, 1_000_000] {
    Console.print("{count} slots")
    var window = Window.new(0.01, 1, count)
    now = 2_000_000
    timed("move_to and record, two million times", () => {
      for time in 1..=now {
        window.move_to(time)
        window.record(3.0, time)
      }

      "{window.total} samples"
    })

    var rng = random.new(1), late = Window.new(0.01, 1, count)
    late.move_to(now)
    timed("record in any slot, two million times", () => {
      for _ in 0..now { late.record(3.0, now - rng.below(count)) }
      "{late.total} samples"
    })

    timed("histogram", () => "{window.histogram().total}")
    timed("span of 60", () => "{window.span(now - 60, now).total}")
    timed("coarsened", () => "{window.coarsened(0.1, 60, count / 60 - 1).total}")
    timed("JSON and back", () => "{json.decode<Window>(json.encode(window)) == window}")
    timed("bytes and back", () => "{bytes.try_decode<Window>(bytes.encode(window)) == window}")
    timed("merge", () => {
      window.merge(late)
      "{window.total}"
    })

    timed("replace", () => {
      window.replace(late, late)
      "{window.total}"
    })

    timed("subtract", () => {
      window.subtract(late)
      "{window.total}"
    })

    timed("jump past them all", () => {
      window.move_to(Int.max_value())
      "{window.total}"
    })
  }
}
