// Prints how long some work took, and its answer.
pub fn timed<E>(title: Str, work: fn() -> Text fails E) fails E {
  start = Clock.monotonic()
  answer = work()
  Console.print("  {title}: {Clock.monotonic() - start} ({answer})")
}
