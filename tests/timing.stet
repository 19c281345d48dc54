// Times work for the programs in test/, on a machine that may be busy with other tests.
import ./faults { Fault, ensure }

fn time_of<T, E>(work: fn() -> T fails E) -> (T, Duration) fails E {
  start = Clock.monotonic()
  answer = work()
  (answer, Clock.monotonic() - start)
}

// Returns the work's answer, and prints its time, which has to be within any limit.
pub fn timed<T, E>(title: Str, work: fn() -> T fails E, limit: Duration? = none) -> T {
  (answer, taken) = time_of(work)
  Console.print("{title}: {taken}")
  if limit is some(allowed) { ensure(taken <= allowed, "{title} is too slow") }
  answer
}

// The work has to take at most `times` as long as the baseline, in one of its tries.
pub fn ensure_keeps_up<E>(
  title: Str,
  times: Int,
  baseline: fn() fails E,
  work: fn() fails E,
  tries: Int = 3,
) {
  for _ in 0..tries {
    (allowed, taken) = (time_of(baseline).1, time_of(work).1)
    Console.print("{title}: {taken}, against {allowed}")
    if taken <= allowed * times { return }
  }

  fail Fault { what: "{title} is too slow" }
}
