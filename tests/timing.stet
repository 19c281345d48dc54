// Times work on a machine that may be busy with other tests.

pub fn time_of<E>(work: fn() fails E) -> Duration fails E {
  start = Clock.monotonic()
  work()
  Clock.monotonic() - start
}

// Whether the work takes at most `times` as long as the baseline, in one of three tries.
pub fn keeps_up<E>(title: Str, times: Int, baseline: fn() fails E, work: fn() fails E) -> Bool
    fails E {
  for _ in 0..3 {
    (allowed, taken) = (time_of(baseline), time_of(work))
    Console.print("{title}: {taken}, against {allowed}")
    if taken <= allowed * times { return true }
  }

  false
}
