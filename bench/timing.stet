// Times the benchmarks' work.

pub fn time<E>(work: fn() fails E) -> Duration fails E {
  start = Clock.monotonic()
  work()
  Clock.monotonic() - start
}

pub fn median(times: [Duration]) -> Duration { times.sorted()[times.size / 2] }

pub fn summary(times: [Duration]) -> Text {
  "median {median(times)}, slowest {times.max() else 0s}"
}
