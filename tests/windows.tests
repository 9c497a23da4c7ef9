// Windows for the tests to work on.
import histogram { Histogram }
import histogram/rolling { Window }
import ./samples { histogram_of }

// Moves a window to `now`, and then records each value at its time.
pub fn filled(take empty: Window, now: Int, samples: [(F64, Int)]) -> Window {
  var window = empty
  window.move_to(now)
  for (value, time) in samples { window.record(value, time) }
  window
}

// A window with an error of 0 and three slots of width 10.
pub fn window_at(now: Int, samples: [(F64, Int)]) -> Window {
  filled(Window.new(0.0, 10, 3), now, samples)
}

pub fn exactly(values: [F64]) -> Histogram { histogram_of(values, 0.0) }

// The message that a call is refused with, or none if it's accepted. Each refusal has its own.
pub fn message_of(call: fn() fails rolling.Refusal | histogram.Refusal) -> Text? {
  call() catch refusal { return "{refusal}" }
  none
}
