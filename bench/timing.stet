// Times the parts of a benchmark.

// Logs how long the work took, and returns its answer.
pub fn timed<T: Owned, E>(label: Str, work: fn() -> T fails E) -> T fails E {
  start = Clock.monotonic()
  answer = work()
  Log.line("{label}: {((Clock.monotonic() - start).float_seconds() * 1e3).to_fixed(1)} ms")
  answer
}
