// The stopwatch of the demo and the benchmark.

pub fn time_of<E>(work: fn() fails E) -> Duration fails E {
  start = Clock.monotonic()
  work()
  Clock.monotonic() - start
}
